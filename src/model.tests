// Runs generated steps on the server and on a plain model, which is written from SPEC.md and keeps
// a record for each single plant. The model calls none of the server's code.
import json
import time { Date }
import server/scenarios { day, move_clock }
import ./scenes {
  Ending, Site, bed_body, items, new_site, new_swap, planting_body, species_body, with_server,
}

with scenarios

table Season | start: Str | end: Str | months: [Int] {
  warm       | "03-01"    | "11-30"  | [3, 4, 5, 6, 7, 8, 9, 10, 11]
  cold       | "10-01"    | "04-30"  | [10, 11, 12, 1, 2, 3, 4]
  all_year   | "01-01"    | "12-31"  | [1, 2, 3, 4, 5, 6, 7, 8, 9, 10, 11, 12]
}

table Width | cm: Int {
  small     | 30
  medium    | 40
  large     | 60
}

// These two give the design as it's first entered.
table Kind | spread: Width | season: Season {
  aster    | :small        | :warm
  sedge    | :medium       | :cold
  holly    | :large        | :all_year
}

table Plot | spacing: Width {
  border   | :medium
  lawn     | :large
}

table When    | month: Int | date: Str    | a_year_on: Str {
  spring      | 4          | "2027-04-30" | "2028-04-30"
  summer      | 7          | "2027-07-15" | "2028-07-15"
  winter      | 12         | "2027-12-01" | "2028-12-01"
  long_ago    | 10         | "2025-10-01" | "2026-10-01"
  next_autumn | 11         | "2028-11-30" | "2029-11-30"

  // At the start, the first is just too old and the last is just too far ahead.
  too_old     | 2          | "2022-02-28" | "2023-02-28"
  oldest      | 3          | "2022-03-01" | "2023-03-01"
  furthest    | 3          | "2032-03-01" | "2033-03-01"
  too_far     | 3          | "2032-03-02" | "2033-03-02"
}

type Few = Int where 1 <= it <= 4

// A pick chooses among the plantings or the requests that there are so far, from the newest back.
data Ask { pick: u8, kind: Kind, count: Few, when: When }
type Asks = [Ask?; 3]

// All that can happen while a request waits for its approval.
type Change =
  | end(pick: u8, ending: Ending)
  | plant(Plot, Kind, Few, When)
  | delete_planting(pick: u8)
  | reschedule(pick: u8, when: When)
  | set_quota(Kind, Few)
  | lift_quota(Kind)
  | correct_species(Kind, Width, Season)
  | correct_bed(Plot, Width)
  | wait_for_end_of_cover(When, is_day_after: Bool)

type Step =
  | ask(Ask)
  | ask_and_approve(Ask)
  | ask_change_and_approve(Ask, Change)
  | ask_end_and_delete(Ask, Ending)
  | send(Asks)
  | send_and_approve(Asks)
  | send_change_and_approve(Asks, Change)
  | approve(pick: u8)
  | change(Change)

type Steps = List<Step> where it.size <= 24

data Plant {
  planting: Int,
  plot: Plot,
  kind: Kind,
  replaced: Kind? = none,
  original: Kind? = none,
  past: List<Int> = [],  // the planting of each plant that stood in its place
}

data Asked {
  path: Text,  // where it's decided, which is its package's if it has one
  planting: Int,
  ask: Ask,
  is_packaged: Bool = false,
  status: Text = "pending",
  replacement: Int? = none,
  years_allowed: (Text, Text) = ("", ""),  // the first and last dates, on the day of its approval
}

data World {
  site: Site,
  species_ids: List<Int>,
  bed_ids: List<Int>,
  spreads: List<Width> = Kind.all.map(kind => kind.spread),
  seasons: List<Season> = Kind.all.map(kind => kind.season),
  spacings: List<Width> = Plot.all.map(plot => plot.spacing),
  plants: List<Plant> = [],
  plantings: List<(Int, Kind)> = [],
  planted_on: Map<Int, When> = Map(),
  requests: List<Asked> = [],
  quotas: Map<Kind, Int> = Map(),
}

fn picked(pick: u8, count: Int) -> Int? {
  if count == 0 { none } else { count - 1 - Int(pick) % count }
}

fn new_world() -> World {
  site = new_site()
  species_ids = Kind.all.map(kind => {
    body = species_body(kind.name, kind.spread.cm, kind.season.start, kind.season.end)
    site.designer.post("{site.path}/species", body).int_at("id")
  })

  bed_ids = Plot.all.map(plot => site.add_bed(plot.name, plot.spacing.cm))
  var world = World { site, species_ids, bed_ids }
  for plot in Plot.all { world.plant(plot, :aster, 4, :summer) }
  world.set_quota(:aster, 3)
  world
}

fn World.meets_quotas(self, plants: [Plant]) -> Bool {
  @quotas.all((kind, minimum) => plants.count(plant => plant.kind == kind) >= minimum)
}

// Today's date in another year, as text. The clock never stops on February 29.
fn years_from_today(years: Int) -> Text {
  today = time.date(Clock.now())
  "{today.year + years}-{today.month.zero_pad(2)}-{today.day.zero_pad(2)}"
}

// ## Changes

fn World.change(edit self, change: Change) {
  match change {
    :end(pick, ending) => @end(picked(pick, @requests.size) else return, ending)
    :plant(plot, kind, count, when) => @plant(plot, kind, count, when)
    :delete_planting(pick) => @delete_planting(picked(pick, @plantings.size) else return)
    :reschedule(pick, when) => @reschedule(picked(pick, @plantings.size) else return, when)
    :set_quota(kind, minimum) => @set_quota(kind, minimum)
    :lift_quota(kind) => @lift_quota(kind)
    :correct_species(kind, spread, season) => @correct_species(kind, spread, season)
    :correct_bed(plot, spacing) => @correct_bed(plot, spacing)
    :wait_for_end_of_cover(when, is_day_after) => @wait_for_end_of_cover(when, is_day_after)
  }
}

fn World.end(edit self, index: Int, ending: Ending) {
  is_pending = @requests[index].status == "pending"
  expect @site.end(@requests[index].path, ending).status() == if is_pending { 200 } else { 409 }
  if not is_pending { return }
  for i in @decided_with(index) { @requests[i].status = ending.name }
}

fn World.plant(edit self, plot: Plot, kind: Kind, count: Int, when: When) {
  body = planting_body(@bed_ids[Int(plot)], @species_ids[Int(kind)], count, when.date)
  reply = @site.designer.post("{@site.path}/plantings", body)
  is_allowed = when.date <= years_from_today(5)
  expect reply.status() == if is_allowed { 201 } else { 400 }
  if not is_allowed { return }

  planting = reply.int_at("id")
  @plants.grow_by(count, Plant { planting, plot, kind })
  @plantings.push((planting, kind))
  @planted_on[planting] = when
}

fn World.reschedule(edit self, index: Int, when: When) {
  (id, kind) = @plantings[index]
  is_blocked = @planted_on.get(id) != some(when) and @requests.any(asked => {
    (first, last) = asked.years_allowed
    asked.replacement == id
      and not (@seasons[Int(kind)].months.has(when.month) and first <= when.date <= last)
  })

  status = if when.date > years_from_today(5) { 400 } else if is_blocked { 409 } else { 200 }
  expect @site.reschedule(id, when.date).status() == status
  if status == 200 { @planted_on[id] = when }
}

fn World.delete_planting(edit self, index: Int) {
  id = @plantings[index].0
  after = @plants.filter(plant => plant.planting != id)
  is_in_use = @requests.any(asked => {
    has_ended = asked.status == "rejected" or asked.status == "withdrawn"
    (asked.planting == id and not has_ended) or asked.replacement == id
  })

  is_allowed = not is_in_use and @meets_quotas(after)
  reply = @site.designer.delete("{@site.path}/plantings/{id}")
  expect reply.status() == if is_allowed { 204 } else { 409 }
  expect reply.contains("in_use") == is_in_use
  if is_allowed {
    @plants = after
    _ = @plantings.remove(index)
  }
}

fn World.set_quota(edit self, kind: Kind, minimum: Int) {
  is_met = @plants.count(plant => plant.kind == kind) >= minimum
  expect @site.set_quota(@species_ids[Int(kind)], minimum).status()
    == if is_met { 200 } else { 409 }
  if is_met { @quotas[kind] = minimum }
}

fn World.lift_quota(edit self, kind: Kind) {
  expect @site.designer.delete("{@site.path}/quotas/{@species_ids[Int(kind)]}").status()
    == if @quotas.has(kind) { 204 } else { 404 }
  _ = @quotas.swap_remove(kind)
}

fn World.correct_species(edit self, kind: Kind, spread: Width, season: Season) {
  body = species_body(kind.name, spread.cm, season.start, season.end)
  expect @site.designer.put("{@site.path}/species/{@species_ids[Int(kind)]}", body).status() == 200
  @spreads[Int(kind)] = spread
  @seasons[Int(kind)] = season
}

fn World.correct_bed(edit self, plot: Plot, spacing: Width) {
  body = bed_body(plot.name, spacing.cm)
  expect @site.designer.put("{@site.path}/beds/{@bed_ids[Int(plot)]}", body).status() == 200
  @spacings[Int(plot)] = spacing
}

// Goes to the last day of cover for what's planted `when`, or the day after, unless that has
// passed.
fn World.wait_for_end_of_cover(edit self, when: When, is_day_after: Bool) {
  last_day = Date.parse(when.a_year_on) else panic("a bad date")
  days = last_day.day_number()
    - time.date(Clock.now()).day_number()
    + if is_day_after { 1 } else { 0 }
  if days > 0 { move_clock(day * days) }
}

// ## Requests

// Asking for the species that's there already is refused, so this asks for the next one. Returns
// none if there's nothing to replace.
fn World.choose(self, wanted: Ask) -> (Int, Ask)? {
  (planting, current) = @plantings[try picked(wanted.pick, @plantings.size)]
  kind = if wanted.kind == current { Kind.all[(Int(current) + 1) % 3] } else { wanted.kind }
  (planting, Ask { ..wanted, kind })
}

// Returns the request's index.
fn World.ask(edit self, wanted: Ask) -> Int? {
  (planting, ask) = try @choose(wanted)
  path = @site.ask(planting, @species_ids[Int(ask.kind)], ask.count, ask.when.date)
  @requests.push(Asked { path, planting, ask })
  @requests.size - 1
}

// Returns the index of the package's first request.
fn World.ask_together(edit self, wanted: Asks) -> Int? {
  chosen = wanted.filter_map(one => @choose(try one))
  if chosen.is_empty() { return none }
  path = @site.ask_together(chosen.map(((planting, ask)) => {
    new_swap(planting, @species_ids[Int(ask.kind)], ask.count, ask.when.date)
  }))

  for (planting, ask) in chosen {
    @requests.push(Asked { path, planting, ask, is_packaged: true })
  }

  @requests.size - chosen.size
}

// The indexes of this request, and of those that are decided with it.
fn World.decided_with(self, index: Int) -> List<Int> {
  List.filled_by(@requests.size, i => i).filter(i => @requests[i].path == @requests[index].path)
}

// Makes one swap in `plants`, plant by plant. Returns whether it's allowed, apart from the quotas.
fn World.try_swap(self, edit plants: List<Plant>, asked: Asked, new_id: Int) -> Bool {
  ask = asked.ask
  var swapped = 0, all_fit = true
  for edit plant in plants {
    if plant.planting != asked.planting or swapped == ask.count { continue }
    swapped += 1
    if @spreads[Int(ask.kind)].cm > @spacings[Int(plant.plot)].cm { all_fit = false }
    plant.past.push(plant.planting)
    if plant.original is none { plant.original = plant.kind }
    plant.replaced = plant.kind
    plant.kind = ask.kind
    plant.planting = new_id
  }

  swapped == ask.count
    and all_fit
    and @seasons[Int(ask.kind)].months.has(ask.when.month)
    and years_from_today(-5) <= ask.when.date <= years_from_today(5)
}

// Tries the request's swap, or all of its package's, and then looks at the whole garden.
fn World.approve(edit self, index: Int) {
  asked = copy @requests[index]
  (together, reply) = (@decided_with(index), @site.approve(asked.path))
  new_ids = List.filled_by(together.size, place => {
    field = if asked.is_packaged { "requests.{place}.replacement_id" } else { "replacement_id" }
    if reply.status() == 200 { reply.int_at(field) } else { 0 }
  })

  var after = copy @plants, each_is_allowed = true
  for place, i in together {
    if not @try_swap(edit after, @requests[i], new_ids[place]) { each_is_allowed = false }
  }

  is_allowed = asked.status == "pending" and each_is_allowed and @meets_quotas(after)
  expect reply.status() == if is_allowed { 200 } else { 409 }
  if is_allowed {
    @plants = after
    for place, i in together {
      @plantings.push((new_ids[place], @requests[i].ask.kind))
      @requests[i].status = "approved"
      @requests[i].replacement = new_ids[place]
      @requests[i].years_allowed = (years_from_today(-5), years_from_today(5))
      @planted_on[new_ids[place]] = @requests[i].ask.when
    }
  } else {
    // The server has to refuse it itself, and not leave that to a rule of the database's.
    expect reply.text_at("code")
      == if asked.status == "pending" { "blocked" } else { "already_decided" }
  }
}

// ## What the owner sees

data Listed is json.Json { items: List<Line> }

data Line is json.Json {
  planting_id: Int,
  bed: Text,
  species: Text,
  plants: Int,
  planted_on: Text,
  ends_on: Text,
  replaced_species: Text?,
  original_species: Text?,
}

// The model keeps no cover, so it can't depend on a date that was since corrected. It's a year from
// the latest date of any plant that has stood in this place.
fn World.covered_to(self, plant: Plant) -> Text {
  ends = (plant.past + [plant.planting]).map(planting => {
    copy (@planted_on.get(planting) else panic("each planting has a date")).a_year_on
  })

  ends.max() else panic("it has its own")
}

fn World.expect_same_warranties(self) {
  listed = json.decode<Listed>(@site.owner.get("{@site.path}/warranties").body)
  shown = listed.items.flat_map(line => {
    was = [line.replaced_species else "none", line.original_species else "none"]
    List.filled(line.plants, "{line.planting_id} {line.species} {line.bed} {line.ends_on} {was}")
  })

  today = "{time.date(Clock.now())}"
  expected = @plants.filter(plant => @covered_to(plant) >= today).map(plant => {
    was = [plant.replaced?.name else "none", plant.original?.name else "none"]
    "{plant.planting} {plant.kind} {plant.plot} {@covered_to(plant)} {was}"
  })

  expect shown.sorted() == expected.sorted()
  for line in listed.items {
    expect @planted_on.get(line.planting_id)?.date == some(line.planted_on)
  }
}

fn World.expect_same_quotas(self) {
  shown = items(@site.owner.get("{@site.path}/quotas")).map(quota => {
    ["species_id", "minimum", "plants"].map(field => quota.int_at(field))
  })

  expected: List<List<Int>> = @quotas.map((kind, minimum) => {
    [@species_ids[Int(kind)], minimum, @plants.count(plant => plant.kind == kind)]
  })

  expect shown == expected.sorted()
}

fn World.expect_same_requests(self) {
  shown = items(@site.owner.get("{@site.path}/requests"))
    .map(request => { (request.text_at("status"), request.int_at("planting_id")) })

  expect shown == @requests.map(asked => (copy asked.status, asked.planting))
}

fn World.take_step(edit self, step: Step) {
  match step {
    :ask(ask) => _ = @ask(ask)
    :ask_and_approve(ask) => @approve(@ask(ask) else return)
    :ask_change_and_approve(ask, change) => {
      index = @ask(ask) else return
      @change(change)
      @approve(index)
    }
    :ask_end_and_delete(ask, ending) => {
      @end(@ask(ask) else return, ending)
      @change(:delete_planting(ask.pick))
    }
    :send(asks) => _ = @ask_together(asks)
    :send_and_approve(asks) => @approve(@ask_together(asks) else return)
    :send_change_and_approve(asks, change) => {
      index = @ask_together(asks) else return
      @change(change)
      @approve(index)
    }
    :approve(pick) => @approve(picked(pick, @requests.size) else return)
    :change(change) => @change(change)
  }
}

test "the server agrees with a plain list of plants" (steps: Steps) {
  set_time_limit(5m)
  with_server(() => {
    var world = new_world()
    for step in steps {
      world.take_step(step)
      world.expect_same_warranties()
      world.expect_same_quotas()
      world.expect_same_requests()
    }
  })
}

// Among all of those steps, few packages have no obstacle. Here every species fits and is in
// season, and two are natives, so the counts decide.
test "packages agree with a plain list of plants where only the counts matter" (
  packages: Packages,
) {
  set_time_limit(5m)
  with_server(() => {
    var world = new_world()
    for kind in Kind.all { world.correct_species(kind, :small, :all_year) }
    for plot in Plot.all { world.plant(plot, :sedge, 4, :spring) }
    world.set_quota(:aster, 7)
    world.set_quota(:sedge, 7)
    for asks in packages {
      var in_winter = copy asks
      for edit one in in_winter {
        if edit one is some(ask) { ask.when = :winter }
      }

      world.take_step(:send_and_approve(in_winter))
      world.expect_same_warranties()
      world.expect_same_quotas()
      world.expect_same_requests()
    }
  })
}

type Packages = List<Asks> where it.size <= 12

// Few of those steps reschedule a planting that's part of a chain of swaps. Here each swap fits and
// is in season when it's approved, and is followed by a move and its correction.
test "rescheduling agrees with a plain list of plants through chains of swaps" (rounds: Rounds) {
  set_time_limit(5m)
  with_server(() => {
    var world = new_world()
    world.lift_quota(:aster)
    for round in rounds {
      for kind in Kind.all { world.correct_species(kind, :small, :all_year) }
      world.take_step(:ask_and_approve(round.ask))
      world.correct_species(round.ask.kind, :small, round.season)
      for when in [round.mistyped, round.when] {
        world.change(:reschedule(round.pick, when))
        world.expect_same_warranties()
      }

      world.expect_same_requests()
    }
  })
}

data Round { ask: Ask, season: Season, pick: u8, mistyped: When, when: When }
type Rounds = List<Round> where it.size <= 10
