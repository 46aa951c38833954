// Each planting has a warranty, which covers those of its plants that haven't been replaced.
import json { Json }
import sql { Row }
import time { Date }
import server/db { Page, Tx }
import server/http
import server/owned
import server/row
import server/row_ids { Id }
import server/verbs { Verbs }
import ./access { Designer, Identity, Member, Plantings }
import ./units { Months, PlantingDate }

pub fn add_routes(edit router: http.Router<Identity>) {
  router.query("GET /projects/:project/warranties", list_covered)
}

// Returns the last day of cover.
pub fn end_of(planted_on: PlantingDate, months: Months) -> Date {
  claim never panics
  claim (result.year - planted_on.year) * 12 + result.month - planted_on.month == months
  claim result.day == min(planted_on.day, time.days_in_month(result.year, result.month))

  planted_on.plus_months(months) else panic("the types' ranges keep this in the calendar")
}

pub fn record(designer: Designer, edit tx: Tx, planting_id: Id<Plantings>, ends_on: Date) {
  tx.execute(
    "insert into {designer.warranties()} (planting_id, ends_on) values ({planting_id}, {ends_on})"
  )
}

data Link is Row { id: Int, replaced_id: Int, planted_on: PlantingDate }
data Warranty is Row { planting_id: Int, ends_on: Date }

// Whatever has replaced some of these plants, through any chain of swaps, has its cover worked out
// afresh. It ends a full term after its own date, or with that of the plants before it if that's
// later.
pub fn move_end(designer: Designer, edit tx: Tx, planting_id: Int, ends_on: Date, months: Months) {
  // A replacement's id is higher than that of the planting that it replaced, so it comes after it.
  plantings = designer.member.plantings()
  relatives = tx.all<Link>("""
    select id, replaced_id, planted_on from {plantings}
    where id > {planting_id} and replaced_id is not null and original_id = (
      select coalesce(moved.original_id, moved.id) from {plantings} moved
      where moved.id = {planting_id})
    order by id
    """)

  var ends = Map.of_pairs([(planting_id, ends_on)])
  for link in relatives {
    replaced_cover = ends.get(link.replaced_id) else continue  // It's on another branch.
    ends[link.id] = max(end_of(link.planted_on, months), replaced_cover)
  }

  _ = tx.insert_all(
    designer.warranties(),
    ends.map((id, last_day) => Warranty { planting_id: id, ends_on: last_day }),
    on_conflict: """
      (project_id, planting_id) do update set ends_on = excluded.ends_on
      where warranty.ends_on <> excluded.ends_on
      """,
  )
}

pub fn last_day(member: Member, edit tx: Tx, planting_id: Int) -> Date {
  row.required(
    tx.one<Date>("select ends_on from {member.warranties()} where planting_id = {planting_id}")
  )
}

data Covered is Json, Row {
  planting_id: Int,
  bed_id: Int,
  bed: Text,
  species_id: Int,
  species: Text,
  plants: Int,
  planted_on: Date,
  ends_on: Date,

  // For a replacement, what it took over from, and what stood there before any swap.
  replaced_id: Int?,
  replaced_species: Text?,
  original_id: Int?,
  original_species: Text?,
}

data Filter is http.Query { bed_id: Int? = none }

fn list_covered(
  member: Member,
  edit tx: Tx,
  filter: Filter,
  paging: owned.Wanted<100>,
) -> Page<Covered> {
  today = time.date(Clock.now())
  var rows: sql.Rows<Covered> = """
    select warranty.planting_id, planting.bed_id, bed.name as bed, planting.species_id,
      species.name as species, planting.remaining as plants, planting.planted_on, warranty.ends_on,
      planting.replaced_id, replaced_species.name as replaced_species,
      planting.original_id, original_species.name as original_species
    from {member.warranties()}
    join {member.plantings()} on planting.id = warranty.planting_id
    join {member.beds()} on bed.id = planting.bed_id
    join {member.species()} on species.id = planting.species_id
    left join {member.plantings()} replaced on replaced.id = planting.replaced_id
    left join {member.species()} replaced_species on replaced_species.id = replaced.species_id
    left join {member.plantings()} original on original.id = planting.original_id
    left join {member.species()} original_species on original_species.id = original.species_id
    where planting.remaining > 0 and warranty.ends_on >= {today}
    """
  if filter.bed_id is some(bed_id) { rows = rows.where("bed_id = {bed_id}") }
  tx.page<Covered>(rows, "planting_id", paging.page())
}
