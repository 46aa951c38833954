// Runs generated steps on the server and on a plain model, which is written from SPEC.md and keeps
// a record for each single plant. The model calls none of the server's code.
import json
import server/scenarios
import ./scenes { Site, new_site, species_body, with_server }

with scenarios

table Kind | spread_cm: Int | start: Str | end: Str | months: [Int] {
  aster    | 30             | "03-01"    | "11-30"  | [3, 4, 5, 6, 7, 8, 9, 10, 11]
  sedge    | 40             | "10-01"    | "04-30"  | [10, 11, 12, 1, 2, 3, 4]
  holly    | 60             | "01-01"    | "12-31"  | [1, 2, 3, 4, 5, 6, 7, 8, 9, 10, 11, 12]
}

table Plot | spacing_cm: Int {
  narrow   | 40
  wide     | 60
}

table When | month: Int | date: Str    | a_year_on: Str {
  spring   | 4          | "2027-04-30" | "2028-04-30"
  summer   | 7          | "2027-07-15" | "2028-07-15"
  winter   | 12         | "2027-12-01" | "2028-12-01"
}

type Few = Int where 1 <= it <= 4

// A pick chooses among the plantings or the requests that there are so far.
data Ask { pick: u8, kind: Kind, count: Few, when: When }
type Step = ask(Ask) | ask_and_approve(Ask) | approve(pick: u8) | set_quota(Kind, Few)
type Steps = List<Step> where it.size <= 24

data Plant { planting: Int, plot: Plot, kind: Kind, original: Kind?, covered_to: Text }
data Asked { path: Text, planting: Int, ask: Ask, is_approved: Bool = false }

data World {
  site: Site,
  species_ids: List<Int>,
  plants: List<Plant> = [],
  plantings: List<(Int, Kind)> = [],
  requests: List<Asked> = [],
  quotas: Map<Kind, Int> = Map(),
}

fn new_world() -> World {
  site = new_site()
  species_ids = Kind.all.map(kind => {
    body = species_body(kind.name, kind.spread_cm, kind.start, kind.end)
    site.designer.post("{site.path}/species", body).int_at("id")
  })

  var world = World { site, species_ids }
  for plot in Plot.all {
    bed = site.add_bed(plot.name, plot.spacing_cm)
    planting = site.plant(bed, species_ids[Int(Kind.aster)], 4, When.summer.date)
    plant = Plant {
      planting,
      plot,
      kind: :aster,
      original: none,
      covered_to: When.summer.a_year_on,
    }

    world.plants.grow_by(4, plant)
    world.plantings.push((planting, :aster))
  }

  world.set_quota(:aster, 3)
  world
}

fn World.set_quota(edit self, kind: Kind, minimum: Int) {
  is_met = @plants.count(plant => plant.kind == kind) >= minimum
  expect @site.set_quota(@species_ids[Int(kind)], minimum).status()
    == if is_met { 200 } else { 409 }
  if is_met { @quotas[kind] = minimum }
}

// Asking for the species that's there already is refused, so this asks for the next one.
fn World.ask(edit self, wanted: Ask) {
  (planting, current) = @plantings[Int(wanted.pick) % @plantings.size]
  kind = if wanted.kind == current { Kind.all[(Int(current) + 1) % 3] } else { wanted.kind }
  path = @site.ask(planting, @species_ids[Int(kind)], wanted.count, wanted.when.date)
  @requests.push(Asked { path, planting, ask: Ask { ..wanted, kind } })
}

// Tries the swap plant by plant, and then looks at the whole garden.
fn World.approve(edit self, index: Int) {
  asked = copy @requests[index]
  (ask, reply) = (asked.ask, @site.approve(asked.path))
  new_id = if reply.status() == 200 { reply.int_at("replacement_id") } else { 0 }
  var after = copy @plants, swapped = 0, all_fit = true
  for edit plant in after {
    if plant.planting != asked.planting or swapped == ask.count { continue }
    swapped += 1
    if ask.kind.spread_cm > plant.plot.spacing_cm { all_fit = false }
    if plant.original is none { plant.original = plant.kind }
    if ask.when.a_year_on > plant.covered_to { plant.covered_to = ask.when.a_year_on }
    plant.kind = ask.kind
    plant.planting = new_id
  }

  is_allowed = not asked.is_approved
    and swapped == ask.count
    and all_fit
    and ask.kind.months.has(ask.when.month)
    and @quotas.all((kind, minimum) => after.count(plant => plant.kind == kind) >= minimum)
  expect reply.status() == if is_allowed { 200 } else { 409 }
  if is_allowed {
    @plants = after
    @plantings.push((new_id, ask.kind))
    @requests[index].is_approved = true
  }
}

data Listed is json.Json { items: List<Line> }

data Line is json.Json {
  planting_id: Int,
  bed: Text,
  species: Text,
  plants: Int,
  ends_on: Text,
  original_species: Text?,
}

fn World.expect_same_warranties(self) {
  listed = json.decode<Listed>(@site.owner.get("{@site.path}/warranties").body)
  shown = listed.items.flat_map(line => {
    was = line.original_species else "none"
    List.filled(line.plants, "{line.planting_id} {line.species} {line.bed} {line.ends_on} {was}")
  })

  expected = @plants.map(plant => {
    was = plant.original?.name else "none"
    "{plant.planting} {plant.kind} {plant.plot} {plant.covered_to} {was}"
  })

  expect shown.sorted() == expected.sorted()
}

test "the server agrees with a plain list of plants" (steps: Steps) {
  set_time_limit(5m)
  with_server(() => {
    var world = new_world()
    for step in steps {
      match step {
        :ask(ask) => world.ask(ask)
        :ask_and_approve(ask) => {
          world.ask(ask)
          world.approve(world.requests.size - 1)
        }
        :approve(pick) => if not world.requests.is_empty() {
          world.approve(Int(pick) % world.requests.size)
        }
        :set_quota(kind, minimum) => world.set_quota(kind, minimum)
      }

      world.expect_same_warranties()
    }
  })
}
