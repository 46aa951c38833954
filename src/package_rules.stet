// The rules for a package. Each of its swaps is judged as in swaps.stet, but on what the whole
// package takes and adds. These use no database either.
import sql { Row }
import time { Date }
import ./requests { Request }
import ./seasons { MonthDay, Season }
import ./swaps { NativeCount, Proposal, Swap, Totals }
import ./units { Centimeters, Months }

// One of a package's requests, and the facts that are its own.
pub data Part is Row {
  request: Request,

  // The replacement, and its bed
  season_start: MonthDay,
  season_end: MonthDay,
  spread_cm: Centimeters,
  spacing_cm: Centimeters,

  // The planting that gives way
  replaced_species_id: Int,
  remaining: Size,
  covered_through: Date,
}

pub data Facts {
  parts: List<Part>,               // in the order sent
  natives: Map<Int, NativeCount>,  // those that it takes or adds, in order of their species' ids
  warranty_months: Months,
  now: Moment,
}

// Every swap counts as asked, even one that has an obstacle.
pub fn Facts.lost(self, species_id: Int) -> Int {
  taken = @plants_where(part => part.replaced_species_id == species_id)
  added = @plants_where(part => part.request.species_id == species_id)
  taken - added
}

fn Facts.plants_where(self, counts: fn(Part) -> Bool) -> Int {
  @parts.sum(part => if counts(part) { part.request.quantity } else { 0 })
}

pub fn Facts.proposal(self, part: Part) -> Proposal {
  Proposal {
    quantity: part.request.quantity,
    planted_on: part.request.planted_on,
    warranty_months: @warranty_months,
    now: @now,
    season: Season { start: part.season_start, end: part.season_end },
    spread_cm: part.spread_cm,
    spacing_cm: part.spacing_cm,
    remaining: part.remaining,
    quota: @natives.get(part.replaced_species_id),
    covered_through: part.covered_through,
    package: Totals {
      taken: @plants_where(other => other.request.planting_id == part.request.planting_id),
      lost: @lost(part.replaced_species_id),
    },
  }
}

pub fn Facts.proposal_for(self, request: Request) -> Proposal {
  part = @parts.first_where(part => part.request.id == request.id)
    else panic("the database keeps a request pending for as long as its package is")
  @proposal(part)
}

// Returns a swap for each part, or none if any of them has an obstacle.
pub fn Facts.allow(self) -> List<Swap>? {
  var allowed = List<Swap>()
  for part in @parts { allowed.push(try @proposal(part).allow()) }
  allowed
}
