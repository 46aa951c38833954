// Each planting has a warranty, which covers those of its plants that haven't been replaced.
import json { Json }
import sql { Row }
import time { Date }
import server/db { Page, Tx }
import server/http
import server/owned
import server/row
import server/row_ids { Id }
import server/verbs { Verbs }
import ./access { Designer, Identity, Member, Plantings }
import ./cover { Link }
import ./units { Months }

pub fn add_routes(edit router: http.Router<Identity>) {
  router.query("GET /projects/:project/warranties", list_covered)
}

pub fn record(designer: Designer, edit tx: Tx, planting_id: Id<Plantings>, ends_on: Date) {
  tx.execute(
    "insert into {designer.warranties()} (planting_id, ends_on) values ({planting_id}, {ends_on})"
  )
}

// Gives a planting's cover a new end, and works out afresh the cover of whatever has replaced some
// of its plants, through any chain of swaps.
pub fn update_chain(
  designer: Designer,
  edit tx: Tx,
  planting_id: Int,
  ends_on: Date,
  months: Months,
) {
  // It saves once, and just the ends that the rules gave for the replacements that it found.
  claim before save_ends(_, _, saved) {
    last find_later_links(_, _, planting_id) returned links
      and last cover.ends_down_chain(planting_id, ends_on, links, months) returned ends
      and identical(saved, ends)
  }

  claim if succeeds { save_ends.calls.size == 1 }

  links = find_later_links(designer.member, edit tx, planting_id)
  save_ends(designer, edit tx, cover.ends_down_chain(planting_id, ends_on, links, months))
}

// Returns the later replacements that have the same original as this planting, oldest first. That
// takes one look at an index, however long the chains are, but may include other branches.
fn find_later_links(member: Member, edit tx: Tx, planting_id: Int) -> List<Link> {
  plantings = member.plantings()
  tx.all<Link>("""
    select id, replaced_id, planted_on from {plantings}
    where id > {planting_id} and replaced_id is not null and original_id = (
      select coalesce(moved.original_id, moved.id) from {plantings} moved
      where moved.id = {planting_id})
    order by id
    """)
}

data Warranty is Row { planting_id: Int, ends_on: Date }

// Each of these warranties is there already, so this only ever updates. It's written as an insert
// since that can give thousands of rows their own values at once, whereas an update of a project's
// rows can't join a list. Those that don't change are skipped, so the database doesn't check its
// rules on them again.
fn save_ends(designer: Designer, edit tx: Tx, ends: Map<Int, Date>) {
  _ = tx.insert_all(
    designer.warranties(),
    ends.map((planting_id, ends_on) => Warranty { planting_id, ends_on }),
    on_conflict: """
      (project_id, planting_id) do update set ends_on = excluded.ends_on
      where warranty.ends_on <> excluded.ends_on
      """,
  )
}

pub fn last_day(member: Member, edit tx: Tx, planting_id: Int) -> Date {
  row.required(
    tx.one<Date>("select ends_on from {member.warranties()} where planting_id = {planting_id}")
  )
}

data Covered is Json, Row {
  planting_id: Int,
  bed_id: Int,
  bed: Text,
  species_id: Int,
  species: Text,
  plants: Int,
  planted_on: Date,
  ends_on: Date,

  // For a replacement, what it took over from, and what stood there before any swap.
  replaced_id: Int?,
  replaced_species: Text?,
  original_id: Int?,
  original_species: Text?,
}

data Filter is http.Query { bed_id: Int? = none }

fn list_covered(
  member: Member,
  edit tx: Tx,
  filter: Filter,
  paging: owned.Wanted<100>,
) -> Page<Covered> {
  today = time.date(Clock.now())
  var rows: sql.Rows<Covered> = """
    select warranty.planting_id, planting.bed_id, bed.name as bed, planting.species_id,
      species.name as species, planting.remaining as plants, planting.planted_on, warranty.ends_on,
      planting.replaced_id, replaced_species.name as replaced_species,
      planting.original_id, original_species.name as original_species
    from {member.warranties()}
    join {member.plantings()} on planting.id = warranty.planting_id
    join {member.beds()} on bed.id = planting.bed_id
    join {member.species()} on species.id = planting.species_id
    left join {member.plantings()} replaced on replaced.id = planting.replaced_id
    left join {member.species()} replaced_species on replaced_species.id = replaced.species_id
    left join {member.plantings()} original on original.id = planting.original_id
    left join {member.species()} original_species on original_species.id = original.species_id
    where planting.remaining > 0 and warranty.ends_on >= {today}
    """
  if filter.bed_id is some(bed_id) { rows = rows.where("bed_id = {bed_id}") }
  tx.page<Covered>(rows, "planting_id", paging.page())
}
