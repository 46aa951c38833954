// The rules for giving a planting another date. A replacement stays within what an approval allows
// (swaps.stet), or rescheduling would be a way round that. These use no database either.
import time { Date }
import ./cover
import ./dates { PlantingDate }
import ./seasons { Season }
import ./units { Months }

pub data Move {
  to: PlantingDate,
  warranty_months: Months,
  replacement: Replacement?,  // unless a designer entered the planting
}

// A planting that an approval made, as it is now.
pub data Replacement {
  planted_on: PlantingDate,
  season: Season,
  approved_at: Moment,
  replaced_cover: Date,  // the last day for the planting that it took over from
}

pub type Obstacle = out_of_season | date_too_far

pub fn Move.obstacle(self) -> Obstacle? {
  // Only a replacement is ever refused. It may always keep the date that it has, since a correction
  // of its season undoes no approval.
  claim (result is not none)
    == (@replacement is some(replacement)
      and @to != replacement.planted_on
      and not replacement.could_be_approved_for(@to))

  replacement = try @replacement
  if @to == replacement.planted_on { return none }
  if not replacement.season.has(@to) { return :out_of_season }
  if not dates.window_at(replacement.approved_at).has(@to) { return :date_too_far }
  none
}

spec fn Replacement.could_be_approved_for(self, date: Date) -> Bool {
  @season.has(date) and dates.is_within_five_years(date, time.date(@approved_at))
}

pub fn Move.covered_through(self) -> Date {
  // The plants get a full term from the new date, and more only if the replaced plants had more.
  spec full_term = cover.end_of_term(@to, @warranty_months)
  claim result >= full_term
  claim result == full_term
    or (@replacement is some(replacement) and result == replacement.replaced_cover)

  // Whatever date was typed, the owner is no worse off for the swap.
  claim if @replacement is some(replacement) { result >= replacement.replaced_cover }

  replacement = @replacement else return cover.end_of_term(@to, @warranty_months)
  cover.end_for_replacement(@to, @warranty_months, replacement.replaced_cover)
}
