// The part of each year in which a species may be planted.
import time { Date }

// A day that comes round each year, written as 03-15. February 29 is one.
pub data MonthDay { month: time.Month, day: time.Day } where day <= time.days_in_month(2000, month)

pub MonthDay is Shown {
  fn text(self) -> Text { "{@month.zero_pad(2)}-{@day.zero_pad(2)}" }
}

pub MonthDay is FromText {
  misfit = "must be a month and a day, such as 03-15"
  fn read(text: Str) -> MonthDay? {
    date = try Date.parse("2000-{text}")  // a leap year
    MonthDay { month: date.month, day: date.day }
  }
}

// Both ends are included. If it ends earlier in the year than it starts, it runs over New Year.
pub data Season { start: MonthDay, end: MonthDay }

pub fn Season.has(self, date: Date) -> Bool {
  // Going forward from the start, the date comes no later than the end does.
  claim result
    == (steps_from(@start, date.month, date.day) <= steps_from(@start, @end.month, @end.day))

  start = (@start.month, @start.day)
  end = (@end.month, @end.day)
  day = (date.month, date.day)
  if start <= end { start <= day and day <= end } else { start <= day or day <= end }
}

// How far forward a day is, round a dial of twelve months with 31 places each.
spec fn steps_from(start: MonthDay, month: Int, day: Int) -> Int {
  ((month - start.month) * 31 + day - start.day).floor_mod(12 * 31)
}
