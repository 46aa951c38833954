// How long plants are covered for. These rules use no database, and warranties.stet saves what they
// work out.
import sql { Row }
import time { Date }
import ./dates { PlantingDate }
import ./units { Months }

pub fn end_of_term(planted_on: PlantingDate, months: Months) -> Date {
  claim never panics
  claim (result.year - planted_on.year) * 12 + result.month - planted_on.month == months
  claim result.day == min(planted_on.day, time.days_in_month(result.year, result.month))

  planted_on.plus_months(months) else panic("the types' ranges keep this in the calendar")
}

// A replacement is covered for a full term, or through the last day for the planting that it
// replaced if that's later. A new term alone would cut the cover short if its date is the earlier.
pub fn end_for_replacement(planted_on: PlantingDate, months: Months, replaced_end: Date) -> Date {
  spec full_term = end_of_term(planted_on, months)
  claim result >= full_term and result >= replaced_end
  claim result == full_term or result == replaced_end

  max(end_of_term(planted_on, months), replaced_end)
}

// A replacement, and the planting that it took over from.
pub data Link is Row { id: Int, replaced_id: Int, planted_on: PlantingDate }

// The first planting's cover now ends on `first_end`. This returns the last day for it, and for
// whatever has replaced some of its plants through any chain of swaps, by each planting's id.
pub fn ends_down_chain(
  first_id: Int,
  first_end: Date,
  links: [Link],
  months: Months,
) -> Map<Int, Date> {
  claim if is_oldest_first(first_id, links) {
    result.get(first_id) == first_end and every link in links { follows(link, result, months) }
  }

  // No other planting's cover changes.
  claim every id: Int {
    if result.has(id) { id == first_id or links.any(link => link.id == id) }
  }

  var ends = Map.of_pairs([(first_id, first_end)])
  for at, link in links {
    invariant if is_oldest_first(first_id, links) {
      ends.get(first_id) == first_end
        and (every i in 0..at { follows(links[i], ends, months) })
        and every i in at..links.size { not ends.has(links[i].id) }
    }

    replaced_end = ends.get(link.replaced_id) else continue  // It's on another branch.
    ends[link.id] = end_for_replacement(link.planted_on, months, replaced_end)
  }

  ends
}

// Ids only go up, so in their order each replacement comes after the planting that it replaced.
spec fn is_oldest_first(first_id: Int, links: [Link]) -> Bool {
  every at in 0..links.size {
    links[at].id > first_id
      and links[at].id > links[at].replaced_id
      and every earlier in 0..at { links[earlier].id < links[at].id }
  }
}

// A replacement gets a new end exactly when the planting that it replaced does.
spec fn follows(link: Link, ends: Map<Int, Date>, months: Months) -> Bool {
  if ends.get(link.replaced_id) is some(replaced_end) {
    ends.get(link.id) == end_for_replacement(link.planted_on, months, replaced_end)
  } else {
    not ends.has(link.id)
  }
}
