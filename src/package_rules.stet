// The rules for a package. Each of its swaps is judged as in swaps.stet, but on what the whole
// package takes and adds. These use no database either.
import sql { Row }
import time { Date }
import ./cover
import ./dates
import ./requests { Request }
import ./seasons { MonthDay, Season }
import ./swaps { NativeCount, Obstacle, Proposal, Swap, Totals }
import ./units { Centimeters, Months }

// One of a package's requests, and the facts that are its own.
pub data Part is Row {
  request: Request,

  // The replacement, and its bed
  season_start: MonthDay,
  season_end: MonthDay,
  spread_cm: Centimeters,
  spacing_cm: Centimeters,

  // The planting that gives way
  replaced_species_id: Int,
  remaining: Size,
  covered_through: Date,
}

pub data Facts {
  parts: List<Part>,               // in the order sent
  natives: Map<Int, NativeCount>,  // those that it takes or adds, in order of their species' ids
  warranty_months: Months,
  now: Moment,
}

// Every swap counts as asked, even one that has an obstacle.
pub fn Facts.lost(self, species_id: Int) -> Int {
  claim result == taken_of_species(@parts, species_id) - added_of_species(@parts, species_id)

  taken = @plants_where(part => part.replaced_species_id == species_id)
  added = @plants_where(part => part.request.species_id == species_id)
  taken - added
}

fn Facts.plants_where(self, counts: fn(Part) -> Bool) -> Int {
  @parts.sum(part => if counts(part) { part.request.quantity } else { 0 })
}

pub fn Facts.proposal(self, part: Part) -> Proposal {
  claim every obstacle: Obstacle {
    if result.obstacles() returns found { found.has(obstacle) == @has_obstacle(part, obstacle) }
  }

  Proposal {
    quantity: part.request.quantity,
    planted_on: part.request.planted_on,
    warranty_months: @warranty_months,
    now: @now,
    season: Season { start: part.season_start, end: part.season_end },
    spread_cm: part.spread_cm,
    spacing_cm: part.spacing_cm,
    remaining: part.remaining,
    quota: @natives.get(part.replaced_species_id),
    covered_through: part.covered_through,
    package: Totals {
      taken: @plants_where(other => other.request.planting_id == part.request.planting_id),
      lost: @lost(part.replaced_species_id),
    },
  }
}

pub fn Facts.proposal_for(self, request: Request) -> Proposal {
  part = @parts.first_where(part => part.request.id == request.id)
    else panic("the database keeps a request pending for as long as its package is")
  @proposal(part)
}

// Returns a swap for each part, or none if any of them has an obstacle.
pub fn Facts.allow(self) -> List<Swap>? {
  claim (result is not none) == @is_clear()
  claim if result is some(allowed) {
    allowed.size == @parts.size and every at in 0..@parts.size { @is_safe(@parts[at], allowed[at]) }
  }

  // No native that met its minimum ends below it, whether the package takes it or not.
  claim every species_id: Int {
    if result is not none
        and @natives.get(species_id) is some(count)
        and count.plants >= count.minimum {
      count_after(@parts, species_id, count.plants) >= count.minimum
    }
  }

  var allowed = List<Swap>()
  for at, part in @parts {
    invariant allowed.size == at

    allowed.push(try @allow_part(part))
  }

  allowed
}

fn Facts.allow_part(self, part: Part) -> Swap? {
  claim (result is not none) == @is_clear_for(part)
  claim if result is some(swap) { @is_safe(part, swap) }

  @proposal(part).allow()
}

// ## Terms for the claims

// The counts are judged for the whole package, and the rest for each request.
pub spec fn Facts.has_obstacle(self, part: Part, obstacle: Obstacle) -> Bool {
  match obstacle {
    :already_replaced => taken_from_planting(@parts, part.request.planting_id) > part.remaining
    :below_quota => @natives.get(part.replaced_species_id) is some(count)
      and count_after(@parts, part.replaced_species_id, count.plants) < count.minimum
    :out_of_season => not is_in_season(part)
    :too_wide => part.spread_cm > part.spacing_cm
    :date_too_far => not dates.is_within_five_years(part.request.planted_on, time.date(@now))
  }
}

spec fn Facts.is_clear_for(self, part: Part) -> Bool {
  every obstacle: Obstacle { not @has_obstacle(part, obstacle) }
}

pub spec fn Facts.is_clear(self) -> Bool {
  every part in @parts { @is_clear_for(part) }
}

// The swap is the one that was asked for, and it's in season, fits its bed and is within five
// years. No plant is replaced twice, and the cover is a full term or the old one, whichever ends
// later.
pub spec fn Facts.is_safe(self, part: Part, swap: Swap) -> Bool {
  full_term = cover.end_of_term(swap.planted_on, @warranty_months)
  swap.quantity == part.request.quantity
    and swap.planted_on == part.request.planted_on
    and is_in_season(part)
    and part.spread_cm <= part.spacing_cm
    and swap.approved_at == @now
    and dates.is_within_five_years(swap.planted_on, time.date(@now))
    and swap.left_in_place + taken_from_planting(@parts, part.request.planting_id) == part.remaining
    and swap.covered_through >= part.covered_through
    and swap.covered_through >= full_term
    and (swap.covered_through == part.covered_through or swap.covered_through == full_term)
}

spec fn is_in_season(part: Part) -> Bool {
  Season { start: part.season_start, end: part.season_end }.has(part.request.planted_on)
}

spec fn count_after(parts: [Part], species_id: Int, before: Int) -> Int {
  before - taken_of_species(parts, species_id) + added_of_species(parts, species_id)
}

spec fn taken_from_planting(parts: [Part], planting_id: Int) -> Int {
  parts.sum(part => if part.request.planting_id == planting_id { part.request.quantity } else { 0 })
}

spec fn taken_of_species(parts: [Part], species_id: Int) -> Int {
  parts.sum(part => if part.replaced_species_id == species_id { part.request.quantity } else { 0 })
}

spec fn added_of_species(parts: [Part], species_id: Int) -> Int {
  parts.sum(part => if part.request.species_id == species_id { part.request.quantity } else { 0 })
}
