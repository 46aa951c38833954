// The species that a project may use. Each project has its own, since a planting season depends on
// where the site is.
import error
import json { Json }
import sql { Row }
import unicode
import server/db { Page, Tx }
import server/http { Created }
import server/owned
import server/row
import server/row_ids { Id }
import server/verbs { Verbs }
import ./access { Designer, Identity, Member, SpeciesTable }
import ./seasons { MonthDay, Season }
import ./texts { Name }
import ./units { Centimeters }

pub fn add_routes(edit router: http.Router<Identity>) {
  router.query("GET /projects/:project/species", list_species)
  router.change("POST /projects/:project/species", add_species)
  router.change("PUT /projects/:project/species/:id", correct_species)
}

data NewSpecies is Json {
  name: Name,
  season_start: MonthDay,
  season_end: MonthDay,
  spread_cm: Centimeters,
}

pub data Species is Json, Row {
  id: Id<SpeciesTable>,
  name: Text,
  season_start: MonthDay,
  season_end: MonthDay,
  spread_cm: Centimeters,
}

pub fn Species.season(self) -> Season { Season { start: @season_start, end: @season_end } }

fn list_species(member: Member, edit tx: Tx, paging: owned.Wanted<100>) -> Page<Species> {
  tx.page<Species>(member.species(), "id", paging.page())
}

// The name's key is unique, so that a name in another case isn't counted as another species.
fn add_species(designer: Designer, edit tx: Tx, new: NewSpecies) -> Created<Species> {
  Created(row.required(tx.execute_one<Species>("""
    insert into {designer.species()} (name, name_key, season_start, season_end, spread_cm)
    values ({new.name}, {unicode.name_key(new.name)}, {new.season_start}, {new.season_end},
      {new.spread_cm})
    returning *
    """)))
}

fn correct_species(designer: Designer, edit tx: Tx, id: Int, new: NewSpecies) -> Species {
  error.found(tx.execute_one<Species>("""
    update {designer.species()}
    set name = {new.name}, name_key = {unicode.name_key(new.name)},
      season_start = {new.season_start}, season_end = {new.season_end}, spread_cm = {new.spread_cm}
    where id = {id} returning *
    """))
}
