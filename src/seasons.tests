fn in_season(start: Str, end: Str, date: Str) -> Bool {
  season = Season {
    start: MonthDay.read(start) else panic("a bad start"),
    end: MonthDay.read(end) else panic("a bad end"),
  }

  season.has(Date.parse(date) else panic("a bad date"))
}

test "a season includes both of its ends" {
  expect in_season("03-15", "05-31", each("2027-03-15", "2027-04-01", "2027-05-31", "9999-04-30"))
  expect not in_season("03-15", "05-31", each("2027-03-14", "2027-06-01"))
  expect in_season("04-01", "04-01", "2027-04-01") and not in_season("04-01", "04-01", "2027-04-02")
}

test "a season may run over New Year" {
  expect in_season("11-01", "02-29", each("2027-11-01", "2027-12-31", "2027-02-28", "2028-02-29"))
  expect not in_season("11-01", "02-29", each("2027-10-31", "2027-03-01"))
  expect not in_season("11-01", "02-28", "2028-02-29")
}

test "a day that no year has is refused" {
  expect MonthDay.read(each("02-30", "04-31", "13-01", "00-10", "3-15", "", "2027-03-15")) is none
}

test "a day reads back as it's written" (day: MonthDay) { expect MonthDay.read("{day}") == day }

test "a season is the days that a calendar shows from its start to its end" (season: Season) {
  (start, end) = (season.start, season.end)
  var date = Date { year: 2028, month: start.month, day: start.day }, has_ended = false
  for _ in 0..366 {
    expect season.has(date) == not has_ended
    if date.month == end.month and date.day == end.day { has_ended = true }
    next = date.plus_days(1) else panic("there's a next day")
    date = Date { year: 2028, month: next.month, day: next.day }
  }
}
