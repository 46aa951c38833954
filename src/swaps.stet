// The rules for replacing plants. They use no database, so the caller gathers the facts.
import json { Json }
import time { Date }
import ./cover
import ./dates { PlantingDate }
import ./seasons { Season }
import ./units { Centimeters, Months, Quantity }

// Some plants of one planting, and the other species that would take their places one for one.
pub data Proposal {
  quantity: Quantity,
  planted_on: PlantingDate,
  warranty_months: Months,
  now: Moment,

  // The replacement, and its bed
  season: Season,
  spread_cm: Centimeters,
  spacing_cm: Centimeters,

  // The planting that gives way. Only its species loses plants, so no other quota can be broken.
  remaining: Size,
  quota: NativeCount?,
  covered_through: Date,

  package: Totals? = none,  // unless it's a lone request
}

pub data NativeCount { plants: Size, minimum: Quantity }

// What a whole package does. A lone request's totals are just its own quantity.
pub data Totals {
  taken: Int,  // from the planting that gives way
  lost: Int,   // of that planting's species, less those that it adds, so it may be negative
}

pub fn Proposal.totals(self) -> Totals {
  claim if @package is some(totals) {
    result == totals
  } else {
    result.taken == @quantity and result.lost == @quantity
  }

  @package else Totals { taken: @quantity, lost: @quantity }
}

pub type Obstacle = already_replaced | out_of_season | too_wide | below_quota | date_too_far
pub Obstacle is Json

// Returns every reason why this can't be approved.
pub fn Proposal.obstacles(self) -> List<Obstacle> {
  claim result.has(:already_replaced) == (@totals().taken > @remaining)
  claim result.has(:out_of_season) == not @season.has(@planted_on)
  claim result.has(:too_wide) == (@spread_cm > @spacing_cm)
  claim result.has(:below_quota)
    == (@quota is some(quota) and quota.plants < quota.minimum + @totals().lost)
  claim result.has(:date_too_far) == not dates.is_within_five_years(@planted_on, time.date(@now))

  Totals { taken, lost } = @totals()
  var found = List<Obstacle>()
  if taken > @remaining { found.push(:already_replaced) }
  if not @season.has(@planted_on) { found.push(:out_of_season) }
  if @spread_cm > @spacing_cm { found.push(:too_wide) }
  if @quota is some(quota) and quota.plants - lost < quota.minimum { found.push(:below_quota) }
  if not dates.window_at(@now).has(@planted_on) { found.push(:date_too_far) }
  found
}

// What an approval saves. Only `Proposal.allow` can make one.
pub check Swap {
  pub quantity: Quantity,
  pub planted_on: PlantingDate,
  pub approved_at: Moment,
  pub covered_through: Date,
  pub left_in_place: Size,  // of the planting that gives way, once all of a package is carried out
}

pub fn Proposal.allow(self) -> Swap? {
  claim (result is not none) == @obstacles().is_empty()

  // It's planted in season, and when it's grown, it doesn't reach past halfway to the next plant.
  claim if result is some(swap) {
    swap.planted_on == @planted_on and @season.has(swap.planted_on)
  }

  claim if result is not none { @spread_cm <= @spacing_cm }

  // Its date is within five years of the day that's saved as its approval's.
  claim if result is some(swap) {
    swap.approved_at == @now and dates.is_within_five_years(swap.planted_on, time.date(@now))
  }

  // The bed has as many plants as before, and the project still has enough of a required native.
  claim if result is some(swap) {
    swap.quantity == @quantity and swap.left_in_place + @totals().taken == @remaining
  }

  claim if result is some(swap) and @quota is some(quota) and @package is none {
    quota.plants - @remaining + swap.left_in_place >= quota.minimum
  }

  // The new plants get a full term, the owner loses no cover, and the contractor owes no more.
  spec full_term = cover.end_of_term(@planted_on, @warranty_months)
  claim if result is some(swap) {
    swap.covered_through >= full_term
      and swap.covered_through >= @covered_through
      and (swap.covered_through == full_term or swap.covered_through == @covered_through)
  }

  // Whatever date was typed, a swap adds no cover beyond five years and one term from now.
  claim if result is some(swap) and swap.covered_through > @covered_through {
    month_number(swap.covered_through) <= month_number(time.date(@now)) + 60 + @warranty_months
  }

  if not @obstacles().is_empty() { return none }
  Swap {
    quantity: @quantity,
    planted_on: @planted_on,
    approved_at: @now,
    covered_through: cover.end_for_replacement(@planted_on, @warranty_months, @covered_through),
    left_in_place: @remaining - @totals().taken,
  }
}

spec fn month_number(date: Date) -> Int { date.year * 12 + date.month }

pub fn Proposal.explain(self, obstacle: Obstacle) -> Text {
  match obstacle {
    :already_replaced => {
      subject = if @package is none { "it" } else { "its package" }
      "{subject} would replace {@totals().taken} of a planting that has {@remaining} left"
    }
    :out_of_season =>
      "{@planted_on} is outside the replacement's planting season, {@season.start} to {@season.end}"
    :too_wide =>
      "the replacement spreads to {@spread_cm} cm, and the bed's spacing is {@spacing_cm} cm"
    :below_quota => {
      quota = @quota else panic("only a proposal with a quota can fall below it")
      if @package is some(totals) {
        "its package would leave {quota.plants - totals.lost} of a required native, whose minimum is {quota.minimum}"
      } else {
        "it would take {@quantity} of the project's {quota.plants} plants of a required native, whose minimum is {quota.minimum}"
      }
    }
    :date_too_far => {
      window = dates.window_at(@now)
      "{@planted_on} is more than five years from today, which allows {window.earliest} to {window.latest}"
    }
  }
}
