# Notes

## Rules that must always hold
These are in the owner's words. A swap is a lone request or one of a package's.

1. No swap is approved for a date outside its planting season, or more than five years from the day
   of its approval.
2. No swap is approved whose plants will outgrow their space.
3. My project never has fewer of a required native than its minimum, whatever is decided or deleted
   at the same moment.
4. A request or a package is decided once, and no plant is replaced twice, whatever else is decided
   at the same moment.
5. A package is decided whole, and a rescheduling is saved whole. Nobody ever sees part of either,
   even after a crash or a race.
6. My warranty follows each replacement through any chain of swaps, and still says what was there
   originally. The replaced plant stops being covered, and no swap shortens my cover.
7. My cover depends only on the term, the swaps and the planting dates as they now stand, and never
   on dates that were since corrected.
8. Rescheduling changes no count of plants, and no request or package.
9. Deleting a planting never loses a request or breaks a chain of swaps, even when a request on it
   is made or decided at the same moment.
10. Only a project's designers decide its requests, and nobody outside it sees or changes it.
11. A token that was replaced never works again, even after a restore by README.md's steps. Nothing
    more is saved with it, even by a write that was already under way.
12. No write succeeds while ignoring something that I sent in its body.

## Other rules

### Accounts and projects
- An account's role never changes. The admin can't be a project's member, but is trusted with every
  project, since they can issue anyone's token.
- A read that's under way when its token is replaced may still be answered.
- A project may have several members in each role. A designer can't remove themselves, and a removed
  contractor's pending requests and packages can still be decided.

### Species, beds and quotas
- A plant fits if its mature spread is at most its bed's spacing. A season includes both of its
  ends. Neither limits a designer's own plantings.
- Species belong to one project. Their names are unique there, whatever the case. Names that only
  look alike, such as "Red oak" with two spaces, are separate species.
- A correction of a species or a bed shows everywhere, the owner's history included, and undoes no
  approval. A renamed species keeps its quota, and a new spread may leave approved plants too wide.
- A species is a required native if it has a quota. That counts the approved design in all of the
  project's beds, whatever its dates, and even plants whose warranty has ended.
- A quota can't be set above its count, so a designer enters the plantings first.

### Plantings and warranties
- Cover starts at entry or approval, even if the planting date is later. It runs through the same
  day of the month, `warranty_months` after planting, or that month's last day if it's shorter. A
  swap restarts it even if it had ended.
- A designer's date may be as old as 1900. One that's more than five years ahead gets 400
  `date_too_far`, in a new planting or a rescheduling.
- Days are UTC's, and five years from February 29 is February 28.
- A saved planting or approval stands, however far off its date is. A swap of those plants keeps
  their cover.
- A planting is rescheduled as a whole, as often as needed, and even if it has no plants left. It
  may leave the owner's list or come back to it, and no other planting's date changes.
- A replacement's new date is judged by its species' season as that is now, so a true date that's
  out of season can't be recorded. A blocked move gets 409 `out_of_season` or `date_too_far`. It may
  always keep its date, unless that gets the 400 above.
- A deleted planting leaves the warranties and its quota's count. Deleting gets 409 `in_use` if a
  pending or approved request names it or an approval made it, and 409 if a quota needs it. Its
  rejected and withdrawn requests keep their `planting_id`.
- `?species_id=` also lists plantings that have no plants left, and nothing for an unknown species.

### Requests
- A swap is one for one, in the same bed. It may replace part of a planting, and has to name another
  species. It's saved even if it has obstacles, and a blocked approval leaves it pending.
- A replacement may be dated in the past, or before the plants that it replaces. Its season is
  judged by that date.
- An approval's day is that of its `decided_at`, which is taken once it has its project's lock. So
  is the time of a package's other decisions, but a lone request's rejection or withdrawal has the
  time from before that wait.
- Another contractor's withdrawal of a decided request or package gets 409 `already_decided`. While
  it's pending they get 404, and only its author is told `in_package`.

### Packages
- If a swap would be refused as a lone request, nothing is saved, and the refusal's `field` says
  which, counting from 0: `swaps[1]`, or `swaps[1].quantity`.
- Each of its requests has its `package_id` and takes its decision, and deciding one alone gets 409
  `in_package`. A package can't be edited, so its author withdraws it and sends another.
- If its swaps take more than a planting has left, each request on it has `already_replaced`. If
  they leave too few of a native, each that takes it has `below_quota`. A blocked approval lists
  every obstacle with its `request_id`.
- A package's quotas are judged on today's count, less all that it takes, plus all that it adds.
  Every swap counts as asked, even one with an obstacle, so a quota's `after` may be negative.
- A package can only take plants that are there already, and not those that it adds. While it's
  pending it reserves nothing, and its gains help no other request or package.
- A package's `note` isn't copied to its requests, and a swap can't have its own.
- A list shows just each package's `id`, `status`, `note`, `requested_by`, `requested_at`,
  `decided_by`, `decided_at` and `rejection_reason`. Any other reply also has its `requests` in the
  order sent, with the names `bed`, `species` and `replaced_species`, or only `species` if the
  planting has been deleted.
- While it's pending, each request shows the `obstacles` that it does when fetched alone. The
  package shows `quotas`, with `species_id`, `minimum`, `before` and `after` for each native that it
  takes or adds.

### Resent writes
- A repeat under an `Idempotency-Key` gets its first reply. It gets 409 `already_done` instead if
  its row has since been deleted, its caller has left the project, or that reply was over 1 MiB.
- If the quota, the member or the caller has been put back, a repeat gets its first reply again, and
  so does a resent deletion.
- A write that was refused saved nothing, so it's judged afresh under the same key. A different
  write under a key that has succeeded gets 409 `key_reused`. A call for a new token ignores the
  key.

### Limits
- A body with a field that its route doesn't take gets 400. So does any body but an empty one or
  `{}`, for a write that takes none. A body over 64 KiB gets 413. An outsider's 404 and the wrong
  role's 403 come first.
- A name has up to 200 characters, and a note or a reason 2,000. One with a NUL character gets 400,
  with its `field`.
- Quantities and minimums go up to 1,000,000, widths to 100,000 cm, and warranties to 1,200 months.
- A planting date outside 1900 to 2999 gets 400 for its `planted_on`, in a request too.
- A project's load has no cap, and nor has what it stores. If something outside the service holds a
  project's rows, its waiting writes can take a server's connections, and other projects wait too.
- Ids are numbered across projects, so a gap in one project's shows how many were added elsewhere.
- `/healthz` says that the server is running. It's 200 even while the database is down.
