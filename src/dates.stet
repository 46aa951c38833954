// How far from today a planting date may be. One that's further off is probably a mistyped year.
import time { Date }

// Both ends are included.
pub data Window { earliest: Date, latest: Date }

pub fn window_at(now: Moment) -> Window {
  claim every date: Date {
    result.has(date) == is_within_five_years(date, time.date(now))
  }

  today = time.date(now)
  Window { earliest: add_years(today, -5), latest: add_years(today, 5) }
}

pub fn Window.has(self, date: Date) -> Bool { @earliest <= date and date <= @latest }

fn add_years(today: Date, years: Int) -> Date {
  today.plus_months(years * 12) else panic("the clock is far from either end of the calendar")
}

// Five years back from February 29 is February 28.
pub spec fn is_within_five_years(date: Date, today: Date) -> Bool {
  first_day = if today.month == 2 and today.day == 29 { digits(today) - 1 } else { digits(today) }
  first_day - 5_00_00 <= digits(date) <= digits(today) + 5_00_00
}

// 2027-01-06 is 20270106.
spec fn digits(date: Date) -> Int { date.year * 1_00_00 + date.month * 1_00 + date.day }
