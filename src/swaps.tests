import ./seasons { MonthDay }

fn date(text: Str) -> Date { Date.parse(text) else panic("a bad date") }

fn on(day: Str) -> Moment { date(day).start_of_day() }

// This is at the edge of every rule.
fn tight() -> Proposal {
  Proposal {
    quantity: 4,
    planted_on: date("2027-05-31"),
    warranty_months: 12,
    now: on("2022-05-31"),
    season: Season { start: MonthDay { month: 3, day: 1 }, end: MonthDay { month: 5, day: 31 } },
    spread_cm: 60,
    spacing_cm: 60,
    remaining: 4,
    quota: NativeCount { plants: 10, minimum: 6 },
    covered_through: date("2028-04-01"),
  }
}

test "a swap at the edge of every rule is allowed, and one step past any edge isn't" {
  expect tight().allow()?.left_in_place == 0
  expect Proposal { ..tight(), remaining: 3 }.obstacles() == [:already_replaced]
  expect Proposal { ..tight(), planted_on: date("2027-06-01"), now: on("2022-06-01") }.obstacles()
    == [:out_of_season]
  expect Proposal { ..tight(), now: on("2022-05-31") - 1ms }.obstacles() == [:date_too_far]
  expect Proposal { ..tight(), spread_cm: 61 }.obstacles() == [:too_wide]
  expect Proposal { ..tight(), quantity: 5, remaining: 5 }.obstacles() == [:below_quota]
  expect Proposal { ..tight(), quantity: 5, remaining: 5, quota: none }.obstacles() == []
}

test "every obstacle is explained, with its numbers" {
  proposal = Proposal { ..tight(), quantity: 5, planted_on: date("2027-06-01"), spread_cm: 61 }
  expect proposal.obstacles().map(obstacle => proposal.explain(obstacle)) == [
    "it would replace 5 of a planting that has 4 left",
    "2027-06-01 is outside the replacement's planting season, 03-01 to 05-31",
    "the replacement spreads to 61 cm, and the bed's spacing is 60 cm",
    "it would take 5 of the project's 10 plants of a required native, whose minimum is 6",
    "2027-06-01 is more than five years from today, which allows 2017-05-31 to 2027-05-31",
  ]
}

test "a swap restarts the warranty, unless that would shorten it" {
  expect tight().allow()?.covered_through == date("2028-05-31")
  backdated = Proposal { ..tight(), planted_on: date("1900-04-01"), now: on("1905-04-01") }
  expect backdated.allow()?.covered_through == date("2028-04-01")
  latest = Proposal {
    ..tight(),
    planted_on: date("2999-05-31"),
    warranty_months: 1200,
    now: on("2994-05-31"),
  }

  expect latest.allow()?.covered_through == date("3099-05-31")
}
