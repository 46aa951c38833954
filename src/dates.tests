import tasks
import server/scenarios
import ./scenes { Garden, obstacles, planting_body, request_body, set_clock, with_january_garden }

with scenarios

fn ask_for_a_sedge(garden: Garden, date: Str) -> Text {
  garden.site.ask(garden.asters, garden.sedge, 1, date)
}

test "a request with a mistyped year is saved, and can't be approved" {
  date = each("2072-04-15", "1927-04-15")
  with_january_garden(garden => {
    site = garden.site
    body = request_body(garden.asters, garden.sedge, 4, date)
    made = site.contractor.post("{site.path}/requests", body)
    expect made.status() == 201 and obstacles(made) == ["date_too_far"]
    for part in [date, "2022-01-06", "2032-01-06"] {
      expect made.text_at("obstacles.0.message").contains(part)
    }

    request = "{site.path}/requests/{made.int_at("id")}"
    refusal = site.approve(request)
    expect refusal.status() == 409 and refusal.json_at("obstacles") == made.json_at("obstacles")
    expect site.owner.get(request).text_at("status") == "pending"
    expect site.covered() == ["10 Aster in Border to 2028-04-01"]

    garden.correct_sedge(start: "03-01", end: "05-31")
    expect obstacles(site.owner.get(ask_for_a_sedge(garden, "2072-07-01")))
      == ["out_of_season", "date_too_far"]
  })
}

test "a replacement may be dated five years either way, and not a day more" {
  with_january_garden(garden => {
    site = garden.site
    for date in ["2032-01-06", "2022-01-06"] {
      expect site.approve(ask_for_a_sedge(garden, date)).status() == 200
    }

    for date in ["2032-01-07", "2022-01-05"] {
      expect obstacles(site.approve(ask_for_a_sedge(garden, date))) == ["date_too_far"]
    }

    expect site.covered() == [
      "8 Aster in Border to 2028-04-01",
      "1 Sedge in Border to 2033-01-06",
      "1 Sedge in Border to 2028-04-01",
    ]
  })
}

test "an approval is judged on its own day" {
  with_january_garden(garden => {
    site = garden.site
    (ahead, behind) = (ask_for_a_sedge(garden, "2032-01-07"), ask_for_a_sedge(garden, "2022-01-06"))
    set_clock("2027-01-06T23:59:00Z")
    expect obstacles(site.owner.get(ahead)) == ["date_too_far"]
    expect obstacles(site.owner.get(behind)) == []

    set_clock("2027-01-07T00:00:00Z")
    expect site.approve(ahead).status() == 200
    expect obstacles(site.approve(behind)) == ["date_too_far"]
  })
}

test "five years from February 29 is February 28, either way" {
  with_january_garden(garden => {
    site = garden.site
    set_clock("2028-02-29T09:00:00Z")
    for date in ["2023-02-28", "2033-02-28"] {
      expect site.approve(ask_for_a_sedge(garden, date)).status() == 200
    }

    for date in ["2023-02-27", "2033-03-01"] {
      expect obstacles(site.approve(ask_for_a_sedge(garden, date))) == ["date_too_far"]
    }
  })
}

test "approvals that run over midnight are each saved under the day that they were judged on" {
  (date, good_day) = each(("2032-01-07", "2027-01-07"), ("2022-01-06", "2027-01-06"))
  with_january_garden(garden => {
    requests = List.filled_by(8, _ => ask_for_a_sedge(garden, date))
    set_clock("2027-01-06T23:59:59.900Z")
    replies = tasks.map(requests, request => garden.site.approve(request))
    for reply in replies {
      if reply.status() == 200 {
        expect reply.text_at("decided_at").starts_with(good_day)
      } else {
        expect obstacles(reply) == ["date_too_far"]
      }
    }

    // Midnight did fall among them.
    expect 0 < replies.count(reply => reply.status() == 200) < 8
  })
}

fn expect_planting_too_far(garden: Garden, date: Str) {
  (designer, path) = (garden.site.designer, "{garden.site.path}/plantings")
  before = designer.get(path).body
  refusal = designer.post(path, planting_body(garden.bed, garden.aster, 1, date))
  expect refusal.status() == 400 and refusal.text_at("code") == "date_too_far"
  expect refusal.text_at("field") == "planted_on"
  expect designer.get(path).body == before
}

fn expect_planting_saved(garden: Garden, date: Str) {
  body = planting_body(garden.bed, garden.aster, 1, date)
  expect garden.site.designer.post("{garden.site.path}/plantings", body).status() == 201
}

test "a designer's planting may be old, but not more than five years ahead" {
  with_january_garden(garden => {
    for date in ["2032-01-06", "1990-04-01", "1900-01-01"] { expect_planting_saved(garden, date) }
    for date in ["2032-01-07", "2072-04-15", "3027-04-15"] { expect_planting_too_far(garden, date) }

    too_old = planting_body(garden.bed, garden.aster, 1, "1899-12-31")
    expect garden.site.designer.post("{garden.site.path}/plantings", too_old).body
      == `{"error":"planted_on: must be in the years 1900 to 2999","field":"planted_on"}`
    asked = request_body(garden.asters, garden.sedge, 1, "1899-12-31")
    expect garden.site.contractor.post("{garden.site.path}/requests", asked).text_at("error")
      == "planted_on: must be in the years 1900 to 2999"

    set_clock("2028-02-29T09:00:00Z")
    expect_planting_saved(garden, "2033-02-28")
    expect_planting_too_far(garden, "2033-03-01")
  })
}

// The clock is set forward to save them, as if that had been done before there was a limit.
test "plantings and approvals that are already saved stand, however far off their dates" {
  with_january_garden(garden => {
    site = garden.site
    set_clock("2072-01-06T09:00:00Z")
    expect_planting_saved(garden, "2072-04-01")
    request = site.ask(garden.asters, garden.sedge, 4, "2072-04-15")
    approval = site.approve(request)

    set_clock("2027-01-06T10:00:00Z")
    expect site.owner.get(request).body == approval.body
    expect site.approve(site.ask(approval.int_at("replacement_id"), garden.aster, 1)).status()
      == 200
    expect site.covered() == [
      "6 Aster in Border to 2028-04-01",
      "1 Aster in Border to 2073-04-01",
      "3 Sedge in Border to 2073-04-15",
      "1 Aster in Border to 2073-04-15",
    ]
  })
}
