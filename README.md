# Plant Substitution Approvals

An HTTP service on Postgres. When a nursery runs out of a plant, the contractor asks for another
species, and a designer approves or rejects it. An approval has to be in season, fit the bed's
spacing and keep the project's native quotas. The warranty then moves to the replacement, and the
owner can see what's covered and what it replaced. Several swaps can be sent as a package, which is
decided as one. If the work slips, a designer reschedules the planting, and its warranty moves with
it. NOTES.md has the finer rules.

## Running it

Postgres 14 or later has to be installed. This starts a development database, and serves
http://127.0.0.1:8080:

    export ADMIN_TOKEN=$(openssl rand -hex 16)
    stet run

`stet release` builds the program into out/. It reads `DATABASE_URL`, `ADMIN_TOKEN`, `HOST`, `PORT`
and `HOSTS` (the names that it answers to). Several copies can share one database.

In another shell with the same `ADMIN_TOKEN`, this takes a new database through one swap, a
package and a change of date:

```sh
api() { curl -s -X "$2" "127.0.0.1:8080$3" -H "Authorization: Bearer $1" ${4:+--json "$4"}; echo; }
field() { python3 -c "import json, sys; print(json.load(sys.stdin)['$1'])"; }
account() { api $ADMIN_TOKEN POST /accounts "{\"name\": \"$1\", \"role\": \"$2\"}" | field id; }
token() { api $ADMIN_TOKEN POST /accounts/$1/token | field token; }
year=$(($(date -u +%Y) + 1))

dana=$(account Dana designer); carl=$(account Carl contractor); olga=$(account Olga owner)
designer=$(token $dana); contractor=$(token $carl); owner=$(token $olga)

p=/projects/$(api $designer POST /projects '{"name": "Elm Street", "warranty_months": 12}' | field id)
api $designer PUT $p/members/$carl
api $designer PUT $p/members/$olga
api $designer POST $p/beds '{"name": "Border", "spacing_cm": 60}'
api $designer POST $p/species '{"name": "Aster", "season_start": "03-01", "season_end": "05-31", "spread_cm": 50}'
api $designer POST $p/species '{"name": "Sedge", "season_start": "10-01", "season_end": "04-30", "spread_cm": 40}'
api $designer POST $p/plantings '{"bed_id": 1, "species_id": 1, "quantity": 10, "planted_on": "'$year'-04-01"}'
api $designer PUT $p/quotas/1 '{"minimum": 6}'

api $contractor POST $p/requests '{"planting_id": 1, "species_id": 2, "quantity": 4, "planted_on": "'$year'-04-15"}'
api $designer POST $p/requests/1/approve
api $owner GET $p/warranties    # 6 asters, and 4 sedges that replaced asters

api $contractor POST $p/requests '{"planting_id": 1, "species_id": 2, "quantity": 1, "planted_on": "'$year'-07-01"}'
api $designer POST $p/requests/2/approve    # 409: out of season, and below the quota

# The asters are at their minimum, so the first of these swaps would be blocked alone.
api $contractor GET "$p/plantings?species_id=1"
api $contractor POST $p/packages '{"note": "Trade places", "swaps": [
  {"planting_id": 1, "species_id": 2, "quantity": 3, "planted_on": "'$year'-04-20"},
  {"planting_id": 2, "species_id": 1, "quantity": 3, "planted_on": "'$year'-04-20"}]}'
api $designer GET $p/packages/1    # no obstacles, and 6 asters before and after
api $designer POST $p/packages/1/approve

api $designer POST $p/plantings/2/reschedule '{"planted_on": "'$year'-04-18"}'
api $owner GET $p/warranties    # planting 2's sedge is covered for a year from April 18
```

To upgrade, stop the older copies first. The first start puts right any cover that an older version
left behind after a corrected date, and fails if one of those saves more meanwhile.

## Backups

These steps are for a database that the service has to itself, with its tables in the schema `public`.
To back it up, even while the service is running:

```sh
pg_dump --format=custom --file=backup.dump "${DATABASE_URL:?}"
```

To restore a backup, stop every copy of the service, and run this as a role that owns the database
and that schema. It replaces all that's there, or changes nothing if it fails. To keep the current
data, point `DATABASE_URL` at a new, empty database first.

```sh
pg_restore --no-owner --no-privileges --file=backup.sql backup.dump &&
psql --no-psqlrc --quiet --single-transaction --set=ON_ERROR_STOP=1 \
  --command='drop schema public cascade; create schema public' \
  --file=backup.sql \
  --command='update public.account set token_hash = null' \
  "${DATABASE_URL:?}"
```

Then start the service, which brings an older version's backup up to date. The projects read as they
did at the backup. Every account's earlier token gets 401, since the backup can't tell which were
replaced later, so the admin issues new ones. The admin's own still works. An ordinary restart or
upgrade ends no token.

- **A restore that skips these steps isn't noticed,** and brings back the tokens of its time, even a
  stolen one. After any other kind, such as from a snapshot, run that `update` before the service
  starts.
- **Members who were removed since the backup come back.** Have a designer remove them again before
  they're issued a token.
- Ids that were given out since the backup will be given out again, to other rows.

## Routes

Send a token as `Authorization: Bearer …`. A project's members can read all of it, and others get
404. `…` stands for `/projects/:project`.

| Route | Who | Body or query |
|-|-|-|
| `GET`, `POST /accounts` | admin | `name`, `role` (`designer`, `contractor` or `owner`) |
| `POST /accounts/:id/token` | admin | Shows a new token once, and ends the last one |
| `GET /projects` | anyone signed in | Lists their own |
| `POST /projects` | designer | `name`, `warranty_months` |
| `GET …`, `…/members`, `…/species`, `…/beds`, `…/quotas` | member | |
| `GET …/plantings`, `…/plantings/:id` | member | `?species_id=` |
| `PUT`, `DELETE …/members/:account_id` | designer | |
| `POST …/species`, `PUT …/species/:id` | designer | `name`, `season_start` and `season_end` (MM-DD), `spread_cm` |
| `POST …/beds`, `PUT …/beds/:id` | designer | `name`, `spacing_cm` |
| `POST …/plantings`, `DELETE …/plantings/:id` | designer | `bed_id`, `species_id`, `quantity`, `planted_on` |
| `POST …/plantings/:id/reschedule` | designer | `planted_on` |
| `PUT`, `DELETE …/quotas/:species_id` | designer | `minimum` |
| `POST …/requests` | contractor | `planting_id`, `species_id`, `quantity`, `planted_on`, and an optional `note` |
| `GET …/requests`, `…/requests/:id` | member | `?status=` `pending`, `approved`, `rejected` or `withdrawn` |
| `POST …/requests/:id/approve` | designer | |
| `POST …/requests/:id/reject` | designer | `reason` |
| `POST …/requests/:id/withdraw` | its author | |
| `POST …/packages` | contractor | 1 to 200 `swaps`, each with `planting_id`, `species_id`, `quantity` and `planted_on`, and an optional `note` |
| `GET …/packages`, `…/packages/:id` | member | `?status=`, as for requests |
| `POST …/packages/:id/approve`, `/reject`, `/withdraw` | as for a request | |
| `GET …/warranties` | member | `?bed_id=`. Each item has its `bed`, `species`, `plants` and `ends_on`, and a replacement has `replaced_species` and `original_species` |
| `GET /healthz` | anyone | |

A body with a field that its route doesn't take gets 400, and changes nothing. So does any body but an
empty one or `{}`, for a write that takes none. A body over 64 KiB gets 413. An outsider gets 404
first, and the wrong role 403.

A list has up to 100 `items`. If it has a `next`, pass that as `?after=`.

A write that succeeded isn't done again if it's resent within a day with the same `Idempotency-Key`
header. It gets its first reply, or 409 `already_done` if the row has since been deleted or the caller
has left the project, or if that reply was over 1 MiB. If the quota, the member or the caller has been
put back, it gets its first reply again, and so does a resent deletion. A write that was refused saved
nothing, so it's judged afresh: a blocked approval can succeed under the same key once its obstacle
has gone. A different write under a key that has succeeded gets 409 `key_reused`. A call for a new
token ignores the key.

An approval that the rules block gets 409, with `obstacles`. Each has a `message` with the numbers,
and a `code`: `out_of_season`, `too_wide`, `below_quota`, `already_replaced` or `date_too_far`. A
pending request shows the same list when it's made, and when it's fetched by its id.

A replacement's `planted_on` may be up to five years before or after the day of its approval. Days are
UTC's, and five years from February 29 is February 28. A designer's own planting may be as old as
1900, but one that's more than five years ahead gets 400, with the `code` `date_too_far`.

Deleting a planting takes it out of the warranties and its quota's count. It gets 409 `in_use` if a
pending or approved request names the planting, or an approval made it, and 409 if a quota needs it.
Its rejected and withdrawn requests stay as they were, with the same `planting_id`.

### Rescheduling

A designer can give any planting another date, as often as needed, and gets the planting back. Its
warranty then runs for the project's term from that date, so it may leave the owner's list or come
back to it. Counts stay as they are, and requests and packages keep the dates that were asked for. A
date that would be refused for a new planting gets the same 400.

The rules for swaps still hold:
- A replacement can't be moved out of its season, or over five years from the day of its approval.
  That gets 409, with the `code` `out_of_season` or `date_too_far`. It may always keep its date, unless
  that gets the 400.
- A replacement's cover ends a full term after its own date, or when the cover of the planting that it
  replaced now ends, whichever is later. That holds all down a chain, whichever way a planting moves,
  so moving one back undoes what moving it did. Other plantings keep their dates.

### Packages

Each swap becomes a request with a `package_id`. If one would be refused as a lone request, nothing is
saved, and the refusal's `field` says which, counting from 0: `swaps[1]`, or `swaps[1].quantity`.

A package has a request's `id`, `status`, `note`, `requested_by`, `requested_at`, `decided_by`,
`decided_at` and `rejection_reason`, and a list shows just those. Sending, fetching or deciding one
also shows its `requests` in the order sent. Each has the names `bed`, `species` and
`replaced_species`, or only `species` if its planting has been deleted. While the package is pending,
each request has its `obstacles`, the same as when it's fetched alone. The package then has `quotas`
too, with `species_id`, `minimum`, `before` and `after` for each required native that it takes or adds.

Season, spacing and the five years are judged for each request. If together they take more than a
planting has left, each request on it has `already_replaced`. If a native's `after` is below its
minimum, each request that takes it has `below_quota`. Any obstacle blocks the whole approval, and the
409 lists every one with its `request_id`.

Every request takes its package's decision, and deciding one alone gets 409 `in_package`. A package
can't be edited, so its author withdraws it and sends another.

## How the rules are checked

### Proved
The rules below are proved for the facts that they're given. Two gaps apply to all of them:
- **The proofs stop at SQL.** That the right rows are read and written isn't proved. That includes
  counting a quota's plants, and saving a swap, a date or a warranty on the right planting.
- **A route may still end in an error.** That a call which the rules allow goes through is only
  tested. So are each reply's status and wording.

**A lone request** (src/swaps.stet):
- A swap is allowed exactly when its date is in season and within five years of today, its spread is
  within the spacing, the planting has enough plants left, and the replaced species stays at or above
  its minimum. Each of those that fails is listed as an obstacle. Seasons may run over New Year.
- The plants left in place and their replacements add up to what was there.
- The replacement's warranty ends a full term after its planting date, or when the old one would
  have, whichever is later. So a swap adds no cover past the month that's five years and a term away.

**Approving it** (src/requests.stet and src/approvals.stet):
- A request is judged at the time of its approval, by its own quantity and date. The other facts are
  those looked up for the new species, the project's term, and the replaced planting with its bed,
  quota and warranty.
- Only a request that was read as pending, and in no package, is carried out.
- With no obstacle, it's carried out once, and one warranty is recorded with the end given above.
  Otherwise it isn't carried out, and the refusal has the code of each obstacle, and no other.

**A package** (src/package_rules.stet and src/approvals.stet):
- Each request has exactly the obstacles that "Packages" describes above, and the package is allowed
  exactly when none has any.
- An allowed package takes no native below its minimum. The plants left in each planting and all that
  replace them add up to what was there. Each replacement is in season, fits its bed, is within five
  years, and is covered for a full term or as long as the old plants, whichever ends later.
- Only a package that was read as pending is carried out. If there's an obstacle, none of its requests
  is, and otherwise each is carried out once.
- It's judged at the time of its approval, and by the project's term.

Finding a package's requests, their other facts and the quotas is only tested. So is showing its
obstacles and its `quotas`.

**Rescheduling** (src/reschedule_rules.stet and src/reschedules.stet):
- A move is blocked exactly when it gives a replacement another date, and that date is out of season
  or over five years from its approval.
- No blocked move is passed on to be saved, and nor is any date or planting but the one that was sent.
- The new cover is worked out as a full term from the new date. A replacement's ends with that of the
  planting it replaced, if that's later.

The rest is only tested: that a 200 means the date and that cover were saved, that the cover follows
down a chain of swaps, and that counts don't change. So are finding the term, the season, the day of
approval and the replaced planting's cover, choosing a refusal's `code`, and the 400 for a date over
five years ahead. That no request or package changes is tested too, and the compiler checks that
rescheduling doesn't use a designer's access to write to them.

**Who writes** (src/access.stet and src/main.stet):
- The check for a designer only admits a member in that role, and so does the one for a contractor.
- Before any route writes to a project, it has asked for a project's lock or created a project, in
  the same transaction.
- That transaction has also read a stored token, and found it to be the one that the caller signed
  in with.

Finding a caller's membership and role is only tested, as is that each route uses the right check. So
is that the lock is the right project's and makes writes take turns, and that the token can't be
replaced until the write is saved. The claims about writes cover the two kinds of table that a project
has today, `OfTenant` and `OfAuthor`. Another kind would need its own.

### Checked by the database at every commit
These hold whichever route writes (src/database.stet). A test sends a write that breaks each.
- Each quota is met.
- A replacement fits its bed and has its request's date when it's added. Then, and whenever its date
  changes, it's in season and within five years of its request's `decided_at`.
- Each replacement has an approved request, and each approved request has a replacement with its
  species and quantity, in place of the planting that it named.
- A replacement has the bed and the original of the planting that it replaced, and cover that's no
  shorter.
- Each planting has a warranty, and has lost exactly the plants of its approved requests.
- Each warranty ends a full term after its planting's date, or with the replaced planting's if that's
  later.
- A pending or approved request's planting is in its project, and neither side of a swap is deleted.
- A decided request or package is never updated.
- Each of a package's requests has its status, decider, time of decision and reason.

### Only tested
- **Races.** An approval meets another, a raised quota, a correction of its species or its bed, a
  rejection, a withdrawal and a new token, and a planting's deletion meets a new request, each
  decision and an approval under the same quota, each in a sample of simulated orders. Approvals,
  rejections, withdrawals, deletions and a new token also race on two real servers.
- **Packages in races.** An approval meets a lone request's, another package's, its own repeat, a
  raised quota, a rejection, a withdrawal and a reader, and sending one meets a deletion. Packages and
  lone requests also race for a quota on two real servers, which time the largest package too.
- **Rescheduling in races.** It meets another, a request's or a package's approval, a deletion and a
  reader. It races itself and approvals on two real servers, which also time a planting with 1,000
  replacements.
- **Inputs:** the limit on a designer's planting date, a NUL in each text field of each route, and
  a body that's too large, or has more than it takes, for each write.
- **Upgrades:** putting right the cover that an older version left behind.
- **Backups:** a script runs the commands above on the built server, and tries every token that it
  has ever issued. Its backups are all this version's.
- **Faults and repeats:** crashes and lost replies during a request's or a package's approval or a
  rescheduling, and idempotency keys. Each write is resent after its row or its caller has gone.
- **What members are shown:** the owner's list, quotas' counts and requests' statuses and plantings,
  against a plant-by-plant model. Its steps approve, reject and withdraw requests and packages, add,
  reschedule and delete plantings, set and lift quotas, correct species and beds, and let warranties end.
- **Sign-in, and who may see and change what.** An outsider gets the same replies whichever of two
  sets of data a project holds. Both have as many rows, since ids do show that (see NOTES.md).
