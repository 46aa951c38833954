# Notes

## Open questions about the spec
None.

## Rules that must always hold
1. No replacement is approved for a date outside its planting season.
2. No replacement is approved that will outgrow its space.
3. My project never has fewer of a required native than its minimum, even when two requests are
   decided at once.
4. A request is decided once, and no plant is replaced twice.
5. My warranty follows each replacement through any chain of swaps, and still says what was there
   originally. The replaced plant stops being covered, and no swap shortens my cover.
6. Only a project's designers decide its requests, and nobody outside it sees or changes it.
7. Once the admin has replaced my token, nothing more is saved with the old one, even by a write that
   was already under way.
8. No replacement is approved for a date more than five years from the day of its approval.
9. Deleting a planting never loses a request, breaks a chain of swaps or leaves a quota unmet, even
   when a request on it is made or decided at the same moment.
10. A package is decided once, and whole. Nobody ever sees part of one approved, even after a crash
    or a race.
11. No package leaves a native below its minimum or replaces a plant twice, whatever else is decided
    at the same moment.
12. Each of a package's replacements is in season, fits its bed, is within five years and keeps my
    cover.
13. Rescheduling is saved whole or not at all, even after a crash or a race.
14. Rescheduling changes no count of plants, and no request or package.
15. My cover depends only on the term, the swaps and the planting dates as they now stand, and never
    on dates that were since corrected.
16. No write succeeds while ignoring something that I sent in its body.
17. A token that was replaced never works again, even after a restore by README.md's steps.

## Rules that the owner has settled
- A quota counts the approved design, whatever its dates, and can't be set above the count. So a
  designer enters the plantings first, and then the quotas.
- A replacement may be dated in the past, or before the plants that it replaces. Its season is judged
  by that date. Cover starts at entry or approval, even if the planting date is later.
- A request dated outside 1900 to 2999 gets 400 for its `planted_on`, and isn't saved.
- Swaps are one for one, in the same bed.
- A package's quotas are judged on today's count, less all that it takes, plus all that it adds. Every
  swap counts as asked, even one with an obstacle. A pending package reserves nothing, and its gains
  help no other request or package.
- Another contractor's withdrawal of a decided request or package gets 409 `already_decided`. While
  it's pending they get 404, and only its author is told `in_package`.
- A repeat whose first reply was over 1 MiB gets 409 `already_done`, and nothing is done twice.
- A designer may reschedule a whole planting, as often as needed, and its term then runs from the new
  date. Requests and packages keep the dates that were asked for, and a pending one stays pending.
- A replacement can't be moved out of its season, or over five years from the day of its approval. So
  if it really went in out of season, that date can't be recorded.
- A replacement that's moved earlier keeps the cover of the planting that it replaced.
- A correction of a species or a bed shows everywhere, the owner's history included, and undoes no
  approval. A renamed species keeps its quota, and a new spread may leave approved plants too wide.
- Names that only look alike, such as "Red oak" with two spaces, are separate species.
- Ids are numbered across projects, so a gap in mine tells me how many were added elsewhere.
- The admin is trusted with every project, since they can issue anyone's token.
- A project's load has no cap, and nor has what it stores. If something outside the service holds a
  project's rows, its waiting writes can take a server's connections, and other projects wait too.

## Other rules
- A plant fits if its mature spread is at most its bed's spacing. A season includes both of its ends.
- Species belong to one project. Their names are unique there, whatever the case.
- A species is a required native if it has a quota, which counts it in all of the project's beds.
  Plants whose warranty has ended still count.
- A request may replace part of a planting, and has to name another species. It's saved even if it
  has obstacles, and a blocked approval leaves it pending.
- A package's `note` isn't copied to its requests, and a swap can't have its own.
- A package can only take plants that are there already, and not those that it adds. A quota's `after`
  may be negative, if the package takes more than there are.
- `?species_id=` also lists plantings that have no plants left, and nothing for an unknown species.
- Season and spacing are checked when a replacement is approved. If its date changes, the season is
  checked again, as the species has it then. Neither limits a designer's own plantings.
- A planting with no plants left can be rescheduled too.
- An approval's day is that of its `decided_at`, which is taken once it has its project's lock.
- A saved planting or approval stands, however far off its date is. A swap of those plants keeps
  their cover.
- A warranty runs through the same day of the month, `warranty_months` after planting, or that
  month's last day if it's shorter. Days are UTC's. A swap restarts it even if it had ended.
- A project may have several members in each role. A designer can't remove themselves, and a removed
  contractor's pending requests can still be decided.
- An account's role never changes. The admin manages accounts, and can't be a project's member.
- A read that's under way when its token is replaced may still be answered.
- `/healthz` says that the server is running. It's 200 even while the database is down.
- A name, a note or a reason with a NUL character gets 400, with its `field`.
- Limits: names of 200 characters, notes and reasons of 2,000, quantities and minimums of 1,000,000,
  widths of 100,000 cm, warranties of 1,200 months, planting dates from 1900 to 2999, and packages of
  200 swaps.
