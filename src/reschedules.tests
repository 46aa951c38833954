import tasks
import server/scenarios
import ./scenes {
  Garden, Site, date_body, items, new_swap, planting_body, with_january_garden, with_server,
}

with scenarios

const ferns_as_entered: Str = "10 Fern in Shade to 2028-04-01"

// All that a member can read of the plants and the swaps.
fn read_all(site: Site) -> List<Text> {
  ["plantings", "warranties", "quotas", "requests", "packages"].map(list => {
    copy site.owner.get("{site.path}/{list}").body
  })
}

// The planting dates in the owner's list.
fn dates_shown(site: Site) -> List<Text> {
  items(site.owner.get("{site.path}/warranties")).map(item => item.text_at("planted_on"))
}

// The garden also has ferns, whose cover no other planting's move may change.
fn with_ferns(scene: fn(Garden)) {
  with_january_garden(garden => {
    _ = garden.plant_ferns()
    scene(garden)
  })
}

test "a planting is rescheduled later, to the same date and earlier, and its warranty follows" {
  with_ferns(garden => {
    (site, asters) = (garden.site, garden.asters)
    moved = site.reschedule(asters, "2027-05-20")
    expect moved.status() == 200 and moved.text_at("planted_on") == "2027-05-20"
    expect moved.int_at("quantity") == 10 and moved.int_at("remaining") == 10
    expect moved.body == site.owner.get("{site.path}/plantings/{asters}").body
    expect site.covered() == ["10 Aster in Border to 2028-05-20", ferns_as_entered]
    expect dates_shown(site) == ["2027-05-20", "2027-04-01"]

    before = read_all(site)
    expect site.reschedule(asters, "2027-05-20").body == moved.body and read_all(site) == before

    expect site.reschedule(asters, "2027-03-10").status() == 200
    expect site.covered() == ["10 Aster in Border to 2028-03-10", ferns_as_entered]
  })
}

test "a rescheduled planting may leave the owner's list and come back, and its quota counts it" {
  with_ferns(garden => {
    (site, asters) = (garden.site, garden.asters)
    garden.require_natives()
    expect site.reschedule(asters, "2028-02-29").status() == 200
    expect site.covered() == ["10 Aster in Border to 2029-02-28", ferns_as_entered]

    expect site.reschedule(asters, "2026-01-05").status() == 200
    expect site.covered() == [ferns_as_entered]
    expect site.owner.get("{site.path}/quotas").int_at("items.0.plants") == 10

    expect site.reschedule(asters, "2026-01-06").status() == 200
    expect site.covered() == ["10 Aster in Border to 2027-01-06", ferns_as_entered]
  })
}

test "a rescheduled planting gets its own project's term, in or out of season" {
  with_server(() => {
    (_, site) = (scenes.new_site("garden"), scenes.new_site("park", warranty_months: 18))
    asters = site.plant(site.add_bed(), site.add_species("Aster"), 10)
    expect site.reschedule(asters, "2027-08-31").status() == 200
    expect site.covered() == ["10 Aster in Border to 2029-02-28"]
  })
}

test "a replacement is rescheduled, and its request reads as it did" {
  with_ferns(garden => {
    site = garden.site
    request = site.ask(garden.asters, garden.sedge, 4, "2027-04-15")
    approval = site.approve(request)
    moved = site.reschedule(approval.int_at("replacement_id"), "2027-05-10")
    expect moved.status() == 200 and moved.int_at("replaced_id") == garden.asters

    expect site.covered()
      == ["6 Aster in Border to 2028-04-01", ferns_as_entered, "4 Sedge in Border to 2028-05-10"]
    expect dates_shown(site) == ["2027-04-01", "2027-04-01", "2027-05-10"]
    expect site.owner.get("{site.path}/warranties").text_at("items.2.replaced_species") == "Aster"
    expect site.owner.get(request).body == approval.body
  })
}

test "one of a package's replacements is rescheduled, and the package reads as it did" {
  with_january_garden(garden => {
    site = garden.site
    package = site.ask_together(garden.trade(garden.plant_ferns()))
    approval = site.approve(package)
    expect site.reschedule(approval.int_at("requests.0.replacement_id"), "2027-05-01").status()
      == 200
    expect site.covered() == ["10 Fern in Border to 2028-05-01", "10 Aster in Shade to 2028-04-15"]
    expect site.owner.get(package).body == approval.body
  })
}

test "a request or a package on a rescheduled planting stays pending, with its own date" {
  with_ferns(garden => {
    site = garden.site
    pending = if each(false, true) {
      site.ask_together([new_swap(garden.asters, garden.sedge, 4, "2027-06-10")])
    } else {
      site.ask(garden.asters, garden.sedge, 4, "2027-06-10")
    }

    before = site.owner.get(pending)
    expect site.reschedule(garden.asters, "2027-06-01").status() == 200
    expect before.text_at("status") == "pending" and site.owner.get(pending).body == before.body

    expect site.approve(pending).status() == 200
    expect site.covered()
      == ["6 Aster in Border to 2028-06-01", ferns_as_entered, "4 Sedge in Border to 2028-06-10"]
  })
}

test "rescheduling takes a likely date, a designer and one of the project's plantings" {
  with_ferns(garden => {
    (site, asters, park) = (garden.site, garden.asters, scenes.new_garden("park"))
    (path, deleted) = ("{site.path}/plantings", site.plant(garden.bed, garden.sedge, 1))
    expect site.designer.delete("{path}/{deleted}").status() == 204
    before = read_all(site) + read_all(park.site)

    expect site.reschedule(asters, "2032-01-07").text_at("code") == "date_too_far"
    for date in ["2032-01-07", "3027-04-15", "1899-12-31", "2027-02-29"] {
      refused = site.reschedule(asters, date)
      as_new = site.designer.post(path, planting_body(garden.bed, garden.aster, 1, date))
      expect refused.status() == 400 and refused.body == as_new.body
    }

    route = "{path}/{asters}/reschedule"
    expect site.designer.post(route, `{}`).status() == 400
    for (client, status) in [(site.contractor, 403), (site.owner, 403), (park.site.designer, 404)] {
      expect client.post(route, date_body("2027-05-20")).status() == status
    }

    for id in [park.asters, deleted] { expect site.reschedule(id, "2027-05-20").status() == 404 }
    expect read_all(site) + read_all(park.site) == before

    expect site.reschedule(asters, "2032-01-06").status() == 200
    expect site.covered() == ["10 Aster in Border to 2033-01-06", ferns_as_entered]
  })
}

test "a rescheduling that's resent under its key gets its first reply, and undoes no later one" {
  with_ferns(garden => {
    site = garden.site
    designer = site.designer.with_header("idempotency-key", "once")
    route = "{site.path}/plantings/{garden.asters}/reschedule"
    first = designer.post(route, date_body("2027-05-01"))
    expect site.reschedule(garden.asters, "2027-05-20").status() == 200

    repeat = designer.post(route, date_body("2027-05-01"))
    expect repeat.status() == 200 and repeat.body == first.body
    expect repeat.text_at("planted_on") == "2027-05-01"
    expect site.covered() == ["10 Aster in Border to 2028-05-20", ferns_as_entered]
    expect dates_shown(site) == ["2027-05-20", "2027-04-01"]
  })
}

// ## Where the rules for swaps come first

fn expect_blocked(site: Site, planting: Int, date: Str, code: Str) {
  before = read_all(site)
  refused = site.reschedule(planting, date)
  expect refused.status() == 409 and refused.text_at("code") == code
  expect refused.text_at("field") == "planted_on" and read_all(site) == before
}

test "a replacement can't be rescheduled out of its season, as that is now" {
  with_ferns(garden => {
    site = garden.site
    phlox = site.add_species("Phlox")
    planting = site.swap(garden.asters, phlox, 4, "2027-04-15")
    expect_blocked(site, planting, "2027-06-01", "out_of_season")
    expect site.reschedule(planting, "2027-05-31").status() == 200

    // It's now too wide as well, which no date can change.
    autumn = scenes.species_body("Phlox", 90, "09-01", "10-31")
    expect site.designer.put("{site.path}/species/{phlox}", autumn).status() == 200
    expect_blocked(site, planting, "2027-05-30", "out_of_season")
    for date in ["2027-05-31", "2027-09-01"] {
      expect site.reschedule(planting, date).status() == 200
    }
  })
}

test "a replacement can't be rescheduled over five years from the day of its approval" {
  with_ferns(garden => {
    site = garden.site
    sedges = site.swap(garden.asters, garden.sedge, 4, "2027-04-15")
    expect site.reschedule(sedges, "2032-01-07").status() == 400  // as for a new planting

    scenes.set_clock("2029-01-06T09:00:00Z")
    for date in ["1927-04-15", "2022-01-05", "2032-01-07"] {
      expect_blocked(site, sedges, date, "date_too_far")
    }

    for date in ["2022-01-06", "2032-01-06"] {
      expect site.reschedule(sedges, date).status() == 200
    }
  })
}

test "a replacement that's rescheduled earlier keeps the cover of the plants that it replaced" {
  with_ferns(garden => {
    site = garden.site
    sedges = site.swap(garden.asters, garden.sedge, 10, "2027-04-15")
    for (date, ends_on) in [("2027-04-10", "2028-04-10"), ("2026-01-05", "2028-04-01")] {
      expect site.reschedule(sedges, date).text_at("planted_on") == date
      expect site.covered() == [ferns_as_entered, "10 Sedge in Border to {ends_on}"]
    }
  })
}

test "a replaced planting that's rescheduled later leaves none of its chain with less cover" {
  with_ferns(garden => {
    (site, asters) = (garden.site, garden.asters)
    sedges = site.swap(asters, garden.sedge, 7, "2027-04-15")
    ferns = site.swap(sedges, garden.fern, 2, "2027-04-20")
    _ = site.swap(asters, garden.fern, 3, "2027-09-01")
    dates = dates_shown(site)
    covered_to = [
      (sedges, "2027-05-01", ["2028-05-01", "2028-05-01", "2028-09-01"]),
      (asters, "2027-07-01", ["2028-07-01", "2028-07-01", "2028-09-01"]),

      // Moving each back undoes just what moving it did.
      (asters, "2027-04-01", ["2028-05-01", "2028-05-01", "2028-09-01"]),
      (sedges, "2027-04-15", ["2028-04-15", "2028-04-20", "2028-09-01"]),
      (ferns, "2027-04-20", ["2028-04-15", "2028-04-20", "2028-09-01"]),
    ]

    for (planting, date, ends) in covered_to {
      expect site.reschedule(planting, date).status() == 200
      expect site.covered() == [
        ferns_as_entered,
        "5 Sedge in Border to {ends[0]}",
        "2 Fern in Border to {ends[1]}",
        "3 Fern in Border to {ends[2]}",
      ]
      expect dates_shown(site)[2..] == dates[2..]
    }
  })
}

// ## Correcting a date

// Four of the asters become sedges, and two of those become ferns. Returns the sedges' id.
fn swap_twice(garden: Garden) -> Int {
  sedges = garden.site.swap(garden.asters, garden.sedge, 4, "2027-04-15")
  _ = garden.site.swap(sedges, garden.fern, 2, "2027-05-01")
  sedges
}

// `ends` are those of the asters, the sedges and the ferns that `swap_twice` leaves.
fn expect_move(site: Site, planting: Int, date: Str, ends: [Str]) {
  expect site.reschedule(planting, date).status() == 200
  expect site.covered() == [
    "6 Aster in Border to {ends[0]}",
    ferns_as_entered,
    "2 Sedge in Border to {ends[1]}",
    "2 Fern in Border to {ends[2]}",
  ]
}

test "a mistyped year that's corrected leaves no cover behind, all down the chain" {
  with_ferns(garden => {
    (site, asters, _) = (garden.site, garden.asters, swap_twice(garden))
    for (date, ends) in [
      ("2031-04-01", ["2032-04-01", "2032-04-01", "2032-04-01"]),
      ("2027-04-20", ["2028-04-20", "2028-04-20", "2028-05-01"]),
      ("2027-04-01", ["2028-04-01", "2028-04-15", "2028-05-01"]),
    ] {
      expect_move(site, asters, date, ends)
      expect dates_shown(site)[2..] == ["2027-04-15", "2027-05-01"]
    }
  })
}

test "a replacement's own date holds up the cover below it, until that date moves" {
  with_ferns(garden => {
    (site, asters, sedges) = (garden.site, garden.asters, swap_twice(garden))
    expect_move(site, sedges, "2029-06-01", ["2028-04-01", "2030-06-01", "2030-06-01"])
    expect_move(site, asters, "2031-04-01", ["2032-04-01", "2032-04-01", "2032-04-01"])
    expect_move(site, asters, "2027-04-01", ["2028-04-01", "2030-06-01", "2030-06-01"])
    expect_move(site, sedges, "2027-03-01", ["2028-04-01", "2028-04-01", "2028-05-01"])
  })
}

test "a year that was mistyped before a package was approved can be corrected after it" {
  with_server(() => {
    garden = scenes.new_garden()
    site = garden.site
    expect site.designer.delete("{site.path}/plantings/{garden.asters}").status() == 204
    asters = site.plant(garden.bed, garden.aster, 10, "2031-04-01")
    _ = site.approve(site.ask_together([new_swap(asters, garden.sedge, 10)]))
    expect site.covered() == ["10 Sedge in Border to 2032-04-01"]

    expect site.reschedule(asters, "2027-04-01").status() == 200
    expect site.covered() == ["10 Sedge in Border to 2028-04-15"]
  })
}

test "cover that a mistyped year brought back ends again when that's corrected" {
  with_server(() => {
    site = scenes.new_site()
    asters = site.plant(site.add_bed(), site.add_species("Aster"), 10, "2023-04-01")
    _ = site.swap(asters, site.add_species("Sedge"), 4, "2023-04-15")
    expect site.reschedule(asters, "2027-04-01").status() == 200
    expect site.covered() == ["6 Aster in Border to 2028-04-01", "4 Sedge in Border to 2028-04-01"]

    expect site.reschedule(asters, "2023-04-01").status() == 200
    expect site.covered() == []
  })
}

// ## Races and faults

test "two designers who reschedule a planting at once leave one's date, with that date's cover" {
  with_ferns(garden => {
    site = garden.site
    other = site.add_member("second designer", "designer").client
    route = "{site.path}/plantings/{garden.asters}/reschedule"
    (one, two) = simulate(
      only: [],
      () => tasks.all(
        () => site.reschedule(garden.asters, "2027-05-20"),
        () => other.post(route, date_body("2027-06-10")),
      ),
    )

    expect one.text_at("planted_on") == "2027-05-20" and two.text_at("planted_on") == "2027-06-10"
    expect (dates_shown(site)[0], site.covered()[0]) is (
      "2027-05-20",
      "10 Aster in Border to 2028-05-20",
    ) | ("2027-06-10", "10 Aster in Border to 2028-06-10")
  })
}

test "a planting that's rescheduled as a swap of it is approved ends the same in either order" {
  is_package = each(false, true)
  with_ferns(garden => {
    (site, asters) = (garden.site, garden.asters)
    other = site.add_member("second designer", "designer").client
    asked = if is_package {
      site.ask_together([new_swap(asters, garden.sedge, 4)])
    } else {
      site.ask(asters, garden.sedge, 4, "2027-04-15")
    }

    (moved, approval) = simulate(
      only: [],
      () => tasks.all(
        () => site.reschedule(asters, "2027-07-01"),
        () => other.post("{asked}/approve", ""),
      ),
    )

    expect moved.status() == 200 and approval.body == site.owner.get(asked).body
    expect site.covered()
      == ["6 Aster in Border to 2028-07-01", ferns_as_entered, "4 Sedge in Border to 2028-07-01"]
    expect dates_shown(site) == ["2027-07-01", "2027-04-01", "2027-04-15"]
  })
}

test "a planting that's rescheduled as it's deleted is gone, with its warranty" {
  with_ferns(garden => {
    site = garden.site
    other = site.add_member("second designer", "designer").client
    (moved, deletion) = simulate(
      only: [],
      () => tasks.all(
        () => site.reschedule(garden.asters, "2027-07-01"),
        () => other.delete("{site.path}/plantings/{garden.asters}"),
      ),
    )

    expect moved.status() is 200 | 404 and deletion.status() == 204
    expect site.covered() == [ferns_as_entered]
  })
}

test "an owner who reads as a planting is rescheduled sees all of it or none" {
  with_ferns(garden => {
    (site, path) = (garden.site, "{garden.site.path}/warranties")
    _ = site.swap(garden.asters, garden.sedge, 4, "2027-04-15")
    before = site.owner.get(path)
    (moved, during) = simulate(
      only: [],
      () => tasks.all(
        () => site.reschedule(garden.asters, "2027-07-01"),
        () => site.owner.get(path),
      ),
    )

    expect moved.status() == 200
    expect during.body == before.body or during.body == site.owner.get(path).body
  })
}

test "a rescheduling that meets a fault is all or nothing, and a retry gets its answer" {
  set_time_limit(5m)
  with_ferns(garden => {
    site = garden.site
    _ = site.swap(garden.asters, garden.sedge, 4, "2027-04-15")
    designer = site.designer.with_header("idempotency-key", "once")
    route = "{site.path}/plantings/{garden.asters}/reschedule"
    before = read_all(site)

    first = simulate(() => designer.post(route, date_body("2027-07-01")))
    after_fault = read_all(site)
    expect designer.post(route, date_body("2027-07-01")).text_at("planted_on") == "2027-07-01"
    expect site.covered()
      == ["6 Aster in Border to 2028-07-01", ferns_as_entered, "4 Sedge in Border to 2028-07-01"]
    expect after_fault == read_all(site)
      or (after_fault == before and first.end is not :status(200))
  })
}
