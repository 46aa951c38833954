# Plant Substitution Approvals

When a nursery runs out of a plant that a landscape design calls for, the contractor needs the
designer's approval to use another. This HTTP service handles those requests, and moves the warranty
to each replacement. It keeps its data in Postgres.

- The **admin** creates accounts, and gives each person a token.
- A **designer** starts a project and adds its members. They enter its beds, species and plantings,
  and a quota, or minimum count, for each required native species. They approve or reject swaps, and
  reschedule a planting if the work slips.
- A **contractor** asks to swap some of a planting for another species, as a lone request or with
  other swaps in a package.
- An **owner** sees which plants are under warranty, in which beds, and what each one replaced.

NOTES.md has the rules that must always hold, and the finer ones that this page leaves out.
AGENTS.md says how to work on the code.

## Trying it

You need Postgres 14 or later, curl and Python 3. This starts a development database, and serves
http://127.0.0.1:8080:

    export ADMIN_TOKEN=$(openssl rand -hex 16)
    echo "export ADMIN_TOKEN=$ADMIN_TOKEN"
    stet run

In another shell, run the line that `echo` printed, and then this. It swaps four of ten asters for
sedges.

```sh
api() {
  curl -sS -X "$2" "127.0.0.1:${PORT:-8080}$3" -H "Authorization: Bearer $1" \
    -H 'Content-Type: application/json' -d "${4:-}"
}
field() { python3 -c "import json, sys; print(json.load(sys.stdin)['$1'])"; }
add() { api "$1" POST "$2" "$3" | field id; }
token() { api "$ADMIN_TOKEN" POST "/accounts/$1/token" | field token; }
year=$(($(date -u +%Y) + 1))

# The admin adds three people.
dana=$(add "$ADMIN_TOKEN" /accounts '{"name": "Dana", "role": "designer"}')
carl=$(add "$ADMIN_TOKEN" /accounts '{"name": "Carl", "role": "contractor"}')
olga=$(add "$ADMIN_TOKEN" /accounts '{"name": "Olga", "role": "owner"}')
designer=$(token $dana); contractor=$(token $carl); owner=$(token $olga)

# The designer starts a project, with ten asters for next April.
p=/projects/$(add $designer /projects '{"name": "Elm Street", "warranty_months": 12}')
api $designer PUT $p/members/$carl
api $designer PUT $p/members/$olga
bed=$(add $designer $p/beds '{"name": "Border", "spacing_cm": 60}')
spring='"season_start": "03-01", "season_end": "05-31"'
aster=$(add $designer $p/species '{"name": "Aster", "spread_cm": 50, '"$spring"'}')
sedge=$(add $designer $p/species '{"name": "Sedge", "spread_cm": 40, '"$spring"'}')
asters=$(add $designer $p/plantings \
  '{"bed_id": '$bed', "species_id": '$aster', "quantity": 10, "planted_on": "'$year'-04-01"}')

# The contractor asks for four sedges instead, and the designer approves.
request=$(add $contractor $p/requests \
  '{"planting_id": '$asters', "species_id": '$sedge', "quantity": 4, "planted_on": "'$year'-04-15"}')
api $designer POST $p/requests/$request/approve | field status

# The owner asks what's covered.
api $owner GET $p/warranties | python3 -m json.tool --indent 2
```

On a new database in 2027, it prints `approved` and then the owner's list. Six asters keep their
warranty, and the four sedges have their own.

```json
{
  "items": [
    {
      "planting_id": 1,
      "bed_id": 1,
      "bed": "Border",
      "species_id": 1,
      "species": "Aster",
      "plants": 6,
      "planted_on": "2028-04-01",
      "ends_on": "2029-04-01"
    },
    {
      "planting_id": 2,
      "bed_id": 1,
      "bed": "Border",
      "species_id": 2,
      "species": "Sedge",
      "plants": 4,
      "planted_on": "2028-04-15",
      "ends_on": "2029-04-15",
      "replaced_id": 1,
      "replaced_species": "Aster",
      "original_id": 1,
      "original_species": "Aster"
    }
  ]
}
```

## How swaps work

**An approval** is blocked by any of these obstacles. It then gets 409, with a `code` and a
`message` for each. A pending request shows the same list when it's made, or fetched by its id.

| Obstacle | What it means |
|-|-|
| `out_of_season` | The date is outside the replacement's planting season. |
| `too_wide` | The replacement's mature spread is more than the bed's spacing. |
| `below_quota` | The project would have fewer of a required native than its minimum. |
| `already_replaced` | The planting doesn't have that many plants left. |
| `date_too_far` | The date is more than five years before or after the day of approval. |

**A warranty** runs for the project's term from the planting date. A replacement is covered for a
full term, or for as long as the planting that it replaced, whichever ends later.

**A package** is several swaps that are decided as one. Each becomes a request, and an obstacle to
any of them blocks them all. Plants and quotas are counted for the package as a whole, so two
natives at their minimums can trade beds, although neither swap would pass alone.

**Rescheduling** gives any planting another date. Its warranty moves too, and so does the cover of
whatever has replaced its plants, so moving it back undoes the move. A replacement can't be moved
out of its season, or more than five years from the day of its approval.

## Routes

Send a token as `Authorization: Bearer …`. A project's members can read all of it. Anyone else gets
404, and a member in the wrong role gets 403. In the table, `…` stands for `/projects/:project`.

| Route | Who | Body or query |
|-|-|-|
| `GET`, `POST /accounts` | admin | `name`, `role` (`designer`, `contractor` or `owner`) |
| `POST /accounts/:id/token` | admin | Shows a new token once, and ends the last one |
| `GET /projects` | anyone signed in | Lists their own |
| `POST /projects` | designer | `name`, `warranty_months` |
| `GET …`, `…/members`, `…/species`, `…/beds`, `…/quotas` | member | |
| `GET …/plantings`, `…/plantings/:id` | member | `?species_id=` |
| `PUT`, `DELETE …/members/:account_id` | designer | |
| `POST …/species`, `PUT …/species/:id` | designer | `name`, `season_start` and `season_end` (MM-DD), `spread_cm` |
| `POST …/beds`, `PUT …/beds/:id` | designer | `name`, `spacing_cm` |
| `POST …/plantings`, `DELETE …/plantings/:id` | designer | `bed_id`, `species_id`, `quantity`, `planted_on` |
| `POST …/plantings/:id/reschedule` | designer | `planted_on` |
| `PUT`, `DELETE …/quotas/:species_id` | designer | `minimum` |
| `POST …/requests` | contractor | `planting_id`, `species_id`, `quantity`, `planted_on`, and an optional `note` |
| `GET …/requests`, `…/requests/:id` | member | `?status=` `pending`, `approved`, `rejected` or `withdrawn` |
| `POST …/requests/:id/approve` | designer | |
| `POST …/requests/:id/reject` | designer | `reason` |
| `POST …/requests/:id/withdraw` | its author | |
| `POST …/packages` | contractor | 1 to 200 `swaps`, each with `planting_id`, `species_id`, `quantity` and `planted_on`, and an optional `note` |
| `GET …/packages`, `…/packages/:id` | member | `?status=`, as for requests |
| `POST …/packages/:id/approve`, `/reject`, `/withdraw` | as for a request | |
| `GET …/warranties` | member | `?bed_id=` |
| `GET /healthz` | anyone | |

A list has up to 100 `items`. If it has a `next`, pass that as `?after=`. To retry a write safely,
send it with an `Idempotency-Key` header. One that has succeeded isn't done again if it's resent
within a day under the same key.

## Deploying and upgrading

`stet release` builds the program into out/. It reads `DATABASE_URL`, `ADMIN_TOKEN`, `HOST`, `PORT`
and `HOSTS`, which lists the names that it answers to. Several copies can share one database.

To upgrade, stop the older copies first. The new version brings the database up to date as it
starts. That puts right any cover that an older version left behind after a corrected date, and
fails if an older copy saves more of it meanwhile.

## Backups

These steps are for a database that the service has to itself, with its tables in the schema
`public`. To back it up, even while the service is running:

```sh
pg_dump --format=custom --file=backup.dump "${DATABASE_URL:?}"
```

To restore a backup, stop every copy of the service, and run this as a role that owns the database
and that schema. It replaces all that's there, or changes nothing if it fails. To keep the current
data, point `DATABASE_URL` at a new, empty database first.

```sh
pg_restore --no-owner --no-privileges --file=backup.sql backup.dump &&
psql --no-psqlrc --quiet --single-transaction --set=ON_ERROR_STOP=1 \
  --command='drop schema public cascade; create schema public' \
  --file=backup.sql \
  --command='update public.account set token_hash = null' \
  "${DATABASE_URL:?}"
```

Then start the service, which brings an older version's backup up to date. The projects read as they
did at the backup. Every account's earlier token gets 401, since the backup can't tell which were
replaced later, so the admin issues new ones. The admin's own still works. An ordinary restart or
upgrade ends no token.

- **A restore that skips these steps isn't noticed,** and brings back the tokens of its time, even a
  stolen one. After any other kind, such as from a snapshot, run that `update` before the service
  starts.
- **Members who were removed since the backup come back.** Have a designer remove them again before
  they're issued a token.
- Ids that were given out since the backup will be given out again, to other rows.

## What is proved, and what is only tested

### Proved
The compiler proves these for every input. But the proofs stop at SQL, so they don't show that the
right rows are read or written. Nor do they rule out an error in a call that the rules allow.

- **A swap is allowed exactly when it has none of the five obstacles,** and a package exactly when
  none of its requests has one. What's allowed takes no native below its minimum, and the plants
  left in place and their replacements add up to what was there.
- **An approval carries out only what it read as pending,** and never a package's request alone. It
  carries out each swap once if there's no obstacle, and none otherwise. It judges by the time of
  the approval and the project's term. A lone request is judged by the rows looked up for its own
  species and planting, and its refusal has the code of each obstacle and no other.
- **Cover is worked out as "How swaps work" says,** for an approval and for a rescheduling, and down
  any chain of swaps that's given oldest first. An approval adds no cover past the month that's five
  years and a term away.
- **A rescheduling is blocked exactly when** it gives a replacement another date that's out of
  season, or over five years from its approval. Only the date and the planting that were sent are
  passed on to be saved, and never a blocked move.
- **The checks for a designer and a contractor admit only a member in that role.** Before a route
  writes to any of today's kinds of project table, its transaction has asked for a project's lock or
  created a project, and has found the caller's token to be the stored one.

### Checked by the database
Whichever route writes, the database refuses a commit that leaves a quota unmet, replaces a plant
twice, breaks a chain of swaps, or saves any cover but what the dates give. It refuses to change a
decided request or package, or to decide part of a package. It also checks a replacement's season,
spacing and five years when that's added, and its season and five years when it moves. The top of
src/database.stet lists these rules, and a test sends a write that breaks each.

### Only tested
- **Finding the facts and saving the results** are only tested. That includes counting a quota's
  plants, finding a package's requests or a chain's replacements, and the owner's list. Generated
  runs of changes are compared with a separate model that tracks each single plant.
- **Each reply's status and wording** are only tested, and so are the limits on input, a designer's
  dates, and what a package shows. So is that rescheduling changes no count, request or package,
  though the compiler checks that it doesn't use a designer's access to write to the last two.
- **The rest of sign-in and access** is only tested. That covers finding a caller's role, each
  route's choice of check, and that a token can't be replaced while its write is being saved. An
  outsider gets the same replies whichever of two equally large sets of data a project holds.
- **That a project's writes take turns** is tested by racing approvals, rejections, withdrawals,
  reschedulings, deletions, corrections, quotas and new tokens, in a sample of simulated orders.
  Most of them also race on two real servers, which are sent the largest inputs too.
- **Crashes and lost replies** are simulated during an approval and a rescheduling. Each write that
  takes a key is also resent after its row or its caller has gone.
- **The example and the backup steps** on this page are run by scripts, which only restore this
  version's backups. Another test upgrades a database with an older version's wrong cover.
