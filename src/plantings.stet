// A planting is a number of plants of one species, in one bed, on one date.
import error
import json { Json }
import sql { Row }
import time { Date }
import server/db { Page, Tx }
import server/http { Created }
import server/owned
import server/row
import server/row_ids { Id }
import server/verbs { Verbs }
import ./access { Designer, Identity, Member, Plantings }
import ./beds
import ./bodies { NoBody }
import ./cover
import ./dates { PlantingDate }
import ./projects
import ./species
import ./units { Quantity }
import ./warranties

pub fn add_routes(edit router: http.Router<Identity>) {
  router.query("GET /projects/:project/plantings", list_plantings)
  router.change("POST /projects/:project/plantings", add_planting)
  router.query("GET /projects/:project/plantings/:id", show_planting)
  router.change("DELETE /projects/:project/plantings/:id", remove_planting)
}

pub data Planting is Json, Row {
  id: Id<Plantings>,
  bed_id: Int,
  species_id: Int,
  planted_on: PlantingDate,
  quantity: Quantity,
  remaining: Size,  // how many of those haven't been replaced

  // For a replacement, the planting that it took over from, and the first in that chain of swaps.
  replaced_id: Int?,
  original_id: Int?,
}

pub fn find(member: Member, edit tx: Tx, id: Int) -> Planting {
  error.found(tx.find<Planting>(member.plantings(), id))
}

data Filter is http.Query { species_id: Int? = none }

fn list_plantings(
  member: Member,
  edit tx: Tx,
  filter: Filter,
  paging: owned.Wanted<100>,
) -> Page<Planting> {
  var rows = member.plantings()
  if filter.species_id is some(species_id) { rows = rows.where("species_id = {species_id}") }
  tx.page<Planting>(rows, "id", paging.page())
}

fn show_planting(member: Member, edit tx: Tx, id: Int) -> Planting { find(member, edit tx, id) }

data NewPlanting is Json { bed_id: Int, species_id: Int, planted_on: Date, quantity: Quantity }

fn add_planting(designer: Designer, edit tx: Tx, new: NewPlanting) -> Created<Planting> {
  planted_on = dates.check_designers_date(new.planted_on, Clock.now())
  member = designer.member
  _ = tx.find<beds.Bed>(member.beds(), new.bed_id) else fail error.not_found("there's no such bed")
  _ = tx.find<species.Species>(member.species(), new.species_id)
    else fail error.not_found("there's no such species")

  planting = row.required(tx.execute_one<Planting>("""
    insert into {designer.plantings()} (bed_id, species_id, planted_on, quantity, remaining)
    values ({new.bed_id}, {new.species_id}, {planted_on}, {new.quantity}, {new.quantity})
    returning *
    """))
  months = projects.term(member, edit tx)
  warranties.record(designer, edit tx, planting.id, cover.end_of_term(planted_on, months))
  Created(planting)
}

// This is for one that was entered by mistake. Its warranty goes with it, and its rejected and
// withdrawn requests stay. The database refuses if a quota needs it.
fn remove_planting(designer: Designer, edit tx: Tx, id: Int, _: NoBody) {
  request = tx.one<Int>("""
    select id from {designer.member.requests()}
    where (planting_id = {id} and status in ('pending', 'approved')) or replacement_id = {id}
    order by id limit 1
    """)
  if request is some(request_id) {
    fail error.conflict("request {request_id} refers to that planting", code: "in_use")
  }

  tx.must_change("delete from {designer.plantings()} where id = {id}")
}
