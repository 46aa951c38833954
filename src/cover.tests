fn date(text: Str) -> Date { Date.parse(text) else panic("a bad date") }

test "a warranty that would end on a day that its month lacks ends with that month" {
  leap_day = Date { year: 2028, month: 2, day: 29 }
  expect "{end_of_term(leap_day, 12)}" == "2029-02-28"
  expect "{end_of_term(leap_day, 48)}" == "2032-02-29"
}

test "a new end goes down every chain that starts at its planting, and no other" {
  links = [
    Link { id: 3, replaced_id: 2, planted_on: date("2027-04-15") },
    Link { id: 4, replaced_id: 1, planted_on: date("2027-04-15") },
    Link { id: 5, replaced_id: 3, planted_on: date("2027-09-01") },
    Link { id: 6, replaced_id: 5, planted_on: date("2027-03-01") },
    Link { id: 7, replaced_id: 4, planted_on: date("2027-03-01") },
  ]

  expect ends_down_chain(2, date("2028-05-01"), links, 12).map((id, end) => "{id} to {end}")
    == ["2 to 2028-05-01", "3 to 2028-05-01", "5 to 2028-09-01", "6 to 2028-09-01"]
}
