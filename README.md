# Plant Substitution Approvals

An HTTP service on Postgres. When a nursery runs out of a plant, the contractor asks for another
species, and a designer approves or rejects it. An approval has to be in season, fit the bed's
spacing and keep the project's native quotas. The warranty then moves to the replacement, and the
owner can see what's covered and what it replaced. NOTES.md has the finer rules.

## Running it

Postgres 14 or later has to be installed. This starts a development database, and serves
http://127.0.0.1:8080:

    export ADMIN_TOKEN=$(openssl rand -hex 16)
    stet run

`stet release` builds the program into out/. It reads `DATABASE_URL`, `ADMIN_TOKEN`, `HOST`, `PORT`
and `HOSTS` (the names that it answers to). Several copies can share one database.

In another shell with the same `ADMIN_TOKEN`, this takes a new database through one swap:

```sh
api() { curl -s -X "$2" "127.0.0.1:8080$3" -H "Authorization: Bearer $1" ${4:+--json "$4"}; echo; }
field() { python3 -c "import json, sys; print(json.load(sys.stdin)['$1'])"; }
account() { api $ADMIN_TOKEN POST /accounts "{\"name\": \"$1\", \"role\": \"$2\"}" | field id; }
token() { api $ADMIN_TOKEN POST /accounts/$1/token | field token; }

dana=$(account Dana designer); carl=$(account Carl contractor); olga=$(account Olga owner)
designer=$(token $dana); contractor=$(token $carl); owner=$(token $olga)

p=/projects/$(api $designer POST /projects '{"name": "Elm Street", "warranty_months": 12}' | field id)
api $designer PUT $p/members/$carl
api $designer PUT $p/members/$olga
api $designer POST $p/beds '{"name": "Border", "spacing_cm": 60}'
api $designer POST $p/species '{"name": "Aster", "season_start": "03-01", "season_end": "05-31", "spread_cm": 50}'
api $designer POST $p/species '{"name": "Sedge", "season_start": "10-01", "season_end": "04-30", "spread_cm": 40}'
api $designer POST $p/plantings '{"bed_id": 1, "species_id": 1, "quantity": 10, "planted_on": "2030-04-01"}'
api $designer PUT $p/quotas/1 '{"minimum": 6}'

api $contractor POST $p/requests '{"planting_id": 1, "species_id": 2, "quantity": 4, "planted_on": "2030-04-15"}'
api $designer POST $p/requests/1/approve
api $owner GET $p/warranties    # 6 asters, and 4 sedges that replaced asters

api $contractor POST $p/requests '{"planting_id": 1, "species_id": 2, "quantity": 1, "planted_on": "2030-07-01"}'
api $designer POST $p/requests/2/approve    # 409: out of season, and below the quota
```

## Routes

Send a token as `Authorization: Bearer …`. A project's members can read all of it, and others get
404. `…` stands for `/projects/:project`.

| Route | Who | Body or query |
|-|-|-|
| `GET`, `POST /accounts` | admin | `name`, `role` (`designer`, `contractor` or `owner`) |
| `POST /accounts/:id/token` | admin | Shows a new token once, and ends the last one |
| `GET /projects` | anyone signed in | Lists their own |
| `POST /projects` | designer | `name`, `warranty_months` |
| `GET …`, `…/members`, `…/species`, `…/beds`, `…/quotas`, `…/plantings`, `…/plantings/:id` | member | |
| `PUT`, `DELETE …/members/:account_id` | designer | |
| `POST …/species`, `PUT …/species/:id` | designer | `name`, `season_start` and `season_end` (MM-DD), `spread_cm` |
| `POST …/beds`, `PUT …/beds/:id` | designer | `name`, `spacing_cm` |
| `POST …/plantings`, `DELETE …/plantings/:id` | designer | `bed_id`, `species_id`, `quantity`, `planted_on` |
| `PUT`, `DELETE …/quotas/:species_id` | designer | `minimum` |
| `POST …/requests` | contractor | `planting_id`, `species_id`, `quantity`, `planted_on`, and an optional `note` |
| `GET …/requests`, `…/requests/:id` | member | `?status=` `pending`, `approved`, `rejected` or `withdrawn` |
| `POST …/requests/:id/approve` | designer | |
| `POST …/requests/:id/reject` | designer | `reason` |
| `POST …/requests/:id/withdraw` | its author | |
| `GET …/warranties` | member | `?bed_id=`. Each item has its `bed`, `species`, `plants` and `ends_on`, and a replacement has `replaced_species` and `original_species` |
| `GET /healthz` | anyone | |

A list has up to 100 `items`. If it has a `next`, pass that as `?after=`.

A write that succeeded isn't done again if it's resent within a day with the same `Idempotency-Key`
header. It gets its first reply, or 409 `already_done` if the row has since been deleted or the
caller has left the project. A write that was refused saved nothing, so it's judged afresh: a blocked
approval can succeed under the same key once its obstacle has gone. A different write under a key
that has succeeded gets 409 `key_reused`. A call for a new token ignores the key.

An approval that the rules block gets 409, with `obstacles`. Each has a `message` with the numbers,
and a `code`: `out_of_season`, `too_wide`, `below_quota` or `already_replaced`. A pending request
shows the same list when it's made, and when it's fetched by its id.

## How the rules are checked

**Proved,** for the facts that an approval is given (src/swaps.stet):
- A swap is allowed exactly when its date is in season, its spread is within the spacing, the
  planting has enough plants left, and the replaced species stays at or above its minimum. Each of
  those that fails is listed as an obstacle. Seasons that run over New Year are included.
- The plants left in place and their replacements add up to what was there.
- The replacement's warranty ends a full term after its planting date, or when the old one would
  have, whichever is later.

Reading those facts from the database, and saving the swap, are only tested.

**Checked by the database at every commit:** each quota is met, each planting has a warranty and has
lost exactly the plants of its approved requests, and a decided request is never updated.

**Only tested:** decisions made at once (in simulated orders, and on two real servers), crashes and
lost replies during an approval, the owner's list through chains of swaps (against a plant-by-plant
model), sign-in, and who may see and change what.
