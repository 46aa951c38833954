// The limits on a planting date. One that's too far from today is probably a mistyped year.
import error
import time { Date }

// The upper limit leaves room for the longest warranty.
pub type PlantingDate = Date where 1900 <= it.year <= 2999, "must be in the years 1900 to 2999"

// A designer's date may be old, since a site has existing plants. It's read as a plain Date, so
// that a year such as 3027 gets `date_too_far` too. That means giving PlantingDate's message here,
// as a `where` can't share it. A test keeps the two alike.
pub fn check_designers_date(date: Date, now: Moment) -> PlantingDate {
  if date > window_at(now).latest {
    refusal = error.bad_request("must be at most five years ahead", code: "date_too_far")
    fail error.with_field(refusal, "planted_on")
  }

  error.check_field("planted_on", PlantingDate.of(date), "must be in the years 1900 to 2999")
}

// The dates that a replacement may have. Both ends are included.
pub data Window { earliest: Date, latest: Date }

pub fn window_at(now: Moment) -> Window {
  claim every date: Date {
    result.has(date) == is_within_five_years(date, time.date(now))
  }

  today = time.date(now)
  Window { earliest: add_years(today, -5), latest: add_years(today, 5) }
}

pub fn Window.has(self, date: Date) -> Bool { @earliest <= date and date <= @latest }

fn add_years(today: Date, years: Int) -> Date {
  today.plus_months(years * 12) else panic("the clock is far from either end of the calendar")
}

// Five years back from February 29 is February 28.
pub spec fn is_within_five_years(date: Date, today: Date) -> Bool {
  first_day = if today.month == 2 and today.day == 29 { digits(today) - 1 } else { digits(today) }
  first_day - 5_00_00 <= digits(date) <= digits(today) + 5_00_00
}

// 2027-01-06 is 20270106.
spec fn digits(date: Date) -> Int { date.year * 1_00_00 + date.month * 1_00 + date.day }
