# Reviews

## 2027-01-06, at 0d20873

I found one minor bug, and none in approvals, packages, quotas' counts, warranties or access.

### Bug
**A quota that's resent after it was deleted gets 200, as if it were in force** (minor).
- Input: a project has 10 asters. A designer sends `PUT …/quotas/:aster` with `{"minimum": 5}` and
  `Idempotency-Key: q`, then `DELETE …/quotas/:aster`, and then the first call again under its key.
- Right answer: 409 `already_done`, which README.md promises "if the row has since been deleted". A
  rescheduling that's resent after its planting was deleted does get that.
- What it did: 200, with `minimum` 5 and `plants` 10. Nothing was done twice, so `GET …/quotas` stayed
  empty, and a swap of all 10 asters was then approved.

### For the owner to decide
These are the open questions in NOTES.md. The program does as it says there, but each could hurt a
user. Each case starts with 10 asters planted on 2027-04-01 and a term of 12 months. Four of them were
swapped for sedges on 2027-04-15.
1. **Correcting a mistyped year leaves the wrong cover on replacements, with no warning.** Reschedule
   the asters to 2031-04-01 and back. The sedges stay covered through 2032-04-01, and not 2028-04-15,
   so the contractor seems to owe nearly four more years. Likewise, sedges from 2023 whose cover had
   ended came back to the owner's list, and stayed. Rescheduling each replacement to its own date
   mends it, but only oldest first: out of order, the call gets 200 and changes nothing. So sending a
   replacement the date that it already has can also shorten its cover. Should moving a planting back
   undo what moving it did?
2. **Work that slips out of a replacement's season can't be recorded.** If the sedges' season ends in
   February, March 1 gets 409 `out_of_season`. The owner then loses the days of cover that the ticket
   set out to save, and the ticket says "any planting". Should the season limit a rescheduling?
3. **A replacement that's moved earlier gets more than its term.** The sedges, moved to 2027-03-01,
   are covered through 2028-04-01. The ticket's words give 2028-03-01. Which is wanted?

Two gaps that the owner has already settled are as NOTES.md says. A corrected species can leave
approved plants too wide, as with 900 cm in a 60 cm bed. And while psql held one planting's row for
12 s, with 100 writes waiting, another project's read took 10 s.

### What I tried
All on the built program and Postgres, with scripts that aren't committed.
- **Rules that meet:** 4,000 random steps on two servers, against my own model, with dates at the
  edges of seasons, months and the five years. They had 936 attempts to approve a request or a
  package, and 1,357 to reschedule. Every obstacle and every owner's list matched.
- **Input:** README.md's example, bad and extreme dates and ids, repeated and unknown fields, odd
  names of 200 characters, bad cursors, and paging through 208 members with tied names.
- **Strangers and repeats:** rescheduling by each other role, an outsider, the admin and a removed
  designer. Keys resent after a later change, a refusal, a deletion and leaving the project.
- **Races:** 60 rounds on two servers of a package and a request that compete for a quota, while both
  sides of an earlier swap are rescheduled. Two designers also removed each other, and one stayed.
- **Crashes:** 24 `kill -9`s around approvals of 200 swaps and reschedulings. Each was saved whole or
  not at all, and was done just once after a retry under its key.
- **Size:** with 5,000 replacements, approving 200 swaps took about 1 s, and rescheduling 0.6 s. In a
  project that had just outgrown 300 small ones, five such approvals in a row went from 1.2 to 3.3 s.

## 2027-01-06, at 467b96a

A second review of the same code, where the first didn't look. I found two more minor bugs of the kind
above. In neither is anything done twice or lost.

### Bugs
1. **Adding a member, resent after they were removed, gets 204 as if they were a member** (minor).
   - Input: a designer sends `PUT …/members/:carl` with `Idempotency-Key: m`, then
     `DELETE …/members/:carl`, and then the first call again under its key.
   - Right answer: 409 `already_done`, which README.md promises "if the row has since been deleted".
   - What it did: 204. Carl still got 404 for the project.
2. **Creating a project, resent after its creator was removed, gets 201 and the project** (minor).
   - Input: Dana sends `POST /projects` with `Idempotency-Key: p`, and adds another designer, who
     removes her. She sends the first call again under its key.
   - Right answer: 409 `already_done`, which README.md promises if "the caller has left the project".
     Every other route that writes to a project does answer so.
   - What it did: 201, with her first reply. That told her nothing new, but the project got 404 when
     she fetched it, and wasn't in her list.

### For the owner to decide
1. **Restoring a backup brings a replaced token back.** I took a `pg_dump`, replaced a designer's
   token, and restored the dump. The old token then approved a package, and the new one got 401. So a
   token that was replaced because it was stolen works again, and README.md doesn't warn of it. The
   step that ends sessions after a restore (`stet doc SQL-OPERATIONS.backups`) doesn't apply here,
   since there's no `st_origin` table. Should a restore end every token, to keep NOTES.md's rule 7?
2. **An approval ignores its body.** Approving a request for 4 plants with `{"quantity": 2}` gets 200
   and replaces all 4, for good. README.md gives that route no body. Should one get 400?

### What I tried
All on the built program and Postgres, with scripts that aren't committed.
- **Upgrades:** data saved by the first version (f58c9eb), with approvals for 1927 and 2072, a species
  that was corrected afterward, a pending request and a key. It read the same after the migrations,
  and could be decided, rescheduled and deleted. Three versions then shared the database. The oldest
  couldn't decide a package's request alone: it got 500, and changed nothing.
- **A failing database link:** 364 cut connections while 200 packages were sent and approved under a
  quota with room for 150. The calls got 503, or 500 seven times. After retries under their keys, each
  package was saved once, and exactly 150 were approved. When one server froze during an approval,
  another finished the retry in 4.5 s, and it was done once.
- **Backups and time zones:** a restored project read the same, and still refused a quota above its
  count. With the server and the database's role at UTC+14, days were still UTC's.
- **Members and repeats:** 25 removals of a designer among 40 of their writes, none of which was saved
  afterward. Every write resent after leaving the project, and keys resent after rejoining, with a new
  token and in another project.
- **Input:** encoded ids, odd seasons, numbers and keys, names such as Straße and STRASSE, an indented
  package of 200 swaps with the longest note, and paging through 231 projects and 440 accounts.
- **Size:** with 10,000 plantings of one native, approving 200 swaps took 0.8 s. Rescheduling the start
  of a chain of 1,500 swaps took 0.2 to 6 s. **One bed's warranties can be slow in a new, large
  project.** Beside 90 projects of 1,000 plantings, in a new one with 100 beds, `?bed_id=` took 0.7 s
  at 2,000 plantings, nearly 3 s at 4,000, and either 9 s or 0.01 s at 8,000. In another database it
  kept taking 3 s or more at 2,800, until `analyze` brought it to 0.01 s. I don't count seconds as a bug.
