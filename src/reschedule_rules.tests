import ./seasons { MonthDay }

fn date(text: Str) -> Date { Date.parse(text) else panic("a bad date") }

const spring = Season { start: MonthDay { month: 3, day: 1 }, end: MonthDay { month: 5, day: 31 } }

fn move_own(to: Str) -> Move {
  Move { to: date(to), warranty_months: 12, replacement: none }
}

// It was approved on 2027-04-10, in place of plants that are covered through 2028-04-01.
fn move_replacement(to: Str, from: Str = "2027-04-15") -> Move {
  replacement = Replacement {
    planted_on: date(from),
    season: spring,
    approved_at: date("2027-04-10").start_of_day(),
    replaced_cover: date("2028-04-01"),
  }

  Move { ..move_own(to), replacement }
}

test "a designer's own planting may take any date, and its term runs from there" {
  for (to, ends_on) in [("1900-01-01", "1901-01-01"), ("2028-02-29", "2029-02-28")] {
    expect move_own(to).obstacle() is none and move_own(to).covered_through() == date(ends_on)
  }
}

test "a replacement may move to the edges of its season and its five years, and no further" {
  for to in ["2027-03-01", "2027-05-31", "2022-04-10", "2032-04-10"] {
    expect move_replacement(to).obstacle() is none
  }

  for to in ["2027-02-28", "2027-06-01"] {
    expect move_replacement(to).obstacle() is some(:out_of_season)
  }

  for to in ["2022-04-09", "2032-04-11"] {
    expect move_replacement(to).obstacle() is some(:date_too_far)
  }
}

test "a replacement may keep a date that couldn't be approved now" {
  for kept in ["2027-08-01", "2072-04-15"] {
    expect move_replacement(kept, from: kept).obstacle() is none
  }
}

test "a replacement's term starts again, unless the plants that it replaced are covered for longer" {
  expect move_replacement("2027-04-02").covered_through() == date("2028-04-02")
  for to in ["2027-04-01", "2027-03-31", "2022-04-10"] {
    expect move_replacement(to).covered_through() == date("2028-04-01")
  }
}
