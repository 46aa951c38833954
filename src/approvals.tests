import tasks
import server/scenarios { Reply }
import ./scenes {
  Ending, Site, items, new_garden, new_swap, obstacles, species_body, with_january_garden,
  with_server,
}

with scenarios

const untouched: List<Text> = ["10 Aster in Border to 2028-04-01"]
const swapped: List<Text> = ["6 Aster in Border to 2028-04-01", "4 Sedge in Border to 2028-05-01"]

test "an approval moves the warranty from the replaced plants to their replacements" {
  with_server(() => {
    garden = new_garden()
    site = garden.site
    request = site.ask(garden.asters, garden.sedge, 4)
    expect site.contractor.post("{request}/approve", "").status() == 403
    expect site.owner.post("{request}/approve", "").status() == 403
    expect site.covered() == untouched

    approved = site.approve(request)
    expect approved.text_at("status") == "approved"
    expect site.covered() == swapped
    expect site.approve(request).text_at("code") == "already_decided"

    replacement = "{site.path}/plantings/{approved.int_at("replacement_id")}"
    expect site.owner.get(replacement).int_at("replaced_id") == garden.asters
    expect site.designer.delete(replacement).text_at("code") == "in_use"
  })
}

test "a blocked approval says why and changes nothing, until the design allows it" {
  with_server(() => {
    garden = new_garden()
    site = garden.site
    oak = site.add_species("Oak", spread_cm: 61)
    request = site.ask(garden.asters, oak, 4, "2027-06-01")
    _ = site.set_quota(garden.aster, 7)

    refusal = site.approve(request)
    expect refusal.status() == 409 and refusal.contains("spreads to 61 cm")
    expect obstacles(refusal) == ["out_of_season", "too_wide", "below_quota"]
    expect site.covered() == untouched and site.owner.get(request).text_at("status") == "pending"

    _ = site.set_quota(garden.aster, 6)
    _ = site.designer.put("{site.path}/species/{oak}", species_body("Oak", 60, "03-01", "06-01"))
    expect site.approve(request).status() == 200
  })
}

test "a request that was rejected or withdrawn can't be approved" {
  with_server(() => {
    garden = new_garden()
    site = garden.site
    (request, ending) = (site.ask(garden.asters, garden.sedge, 4), each(Ending.all))
    expect site.end(request, ending).status() == 200

    refusal = site.approve(request)
    expect refusal.status() == 409 and refusal.text_at("code") == "already_decided"
    expect site.owner.get(request).text_at("status") == ending.name
    expect site.covered() == untouched
  })
}

test "an approved request can't be rejected or withdrawn" {
  with_server(() => {
    garden = new_garden()
    site = garden.site
    request = site.ask(garden.asters, garden.sedge, 4)
    expect site.approve(request).status() == 200

    refusal = site.end(request, each(Ending.all))
    expect refusal.status() == 409 and refusal.text_at("code") == "already_decided"
    expect site.owner.get(request).text_at("status") == "approved"
    expect site.covered() == swapped
  })
}

test "replacements count toward their own species' quota" {
  with_server(() => {
    garden = new_garden()
    site = garden.site
    sedges = site.plant(site.add_bed("Pond"), garden.sedge, 3)
    _ = site.set_quota(garden.aster, 10)
    away = site.ask(garden.asters, garden.sedge, 3)
    expect obstacles(site.approve(away)) == ["below_quota"]
    expect site.approve(site.ask(sedges, garden.aster, 3)).status() == 200
    expect site.approve(away).status() == 200
    expect site.owner.get("{site.path}/quotas").int_at("items.0.plants") == 10
  })
}

// Two designers each approve a request, in every order of the server's steps. Returns the one reply
// that was a refusal.
fn race(site: Site, first: Str, second: Str) -> Reply {
  other = site.add_member("second designer", "designer").client
  (one, two) = simulate(
    only: [],
    () => tasks.all(() => site.approve(first), () => other.post("{second}/approve", "")),
  )
  expect [one.status(), two.status()].sorted() == [200, 409]
  if one.status() == 409 { one } else { two }
}

test "two requests that would each pass alone can't break a quota together" {
  with_server(() => {
    garden = new_garden()
    site = garden.site
    more = site.plant(site.add_bed("Pond"), garden.aster, 10)
    _ = site.set_quota(garden.aster, 15)
    refusal = race(site, site.ask(garden.asters, garden.sedge, 3), site.ask(more, garden.sedge, 3))
    expect obstacles(refusal) == ["below_quota"]
    expect site.owner.get("{site.path}/quotas").int_at("items.0.plants") == 17
  })
}

test "two requests can't replace the same plants" {
  with_server(() => {
    garden = new_garden()
    site = garden.site
    refusal =
      race(site, site.ask(garden.asters, garden.sedge, 6), site.ask(garden.asters, garden.sedge, 6))
    expect obstacles(refusal) == ["already_replaced"]
    expect site.covered() == ["4 Aster in Border to 2028-04-01", "6 Sedge in Border to 2028-05-01"]
  })
}

test "a request that two designers approve at once is carried out once" {
  with_server(() => {
    garden = new_garden()
    request = garden.site.ask(garden.asters, garden.sedge, 2)
    expect race(garden.site, request, request).text_at("code") == "already_decided"
    expect garden.site.covered().size == 2
  })
}

test "a quota that's raised during an approval still holds" {
  with_server(() => {
    garden = new_garden()
    site = garden.site
    request = site.ask(garden.asters, garden.sedge, 3)
    (one, two) = simulate(
      only: [],
      () => tasks.all(() => site.approve(request), () => site.set_quota(garden.aster, 8)),
    )
    expect [one.status(), two.status()].sorted() == [200, 409]
  })
}

// Changes of design that each rule out sedge in the border on May 1.
table Correction  | obstacle: Str {
  shorter_season  | "out_of_season"
  wider_spread    | "too_wide"
  tighter_spacing | "too_wide"
}

test "a request that's still pending after a correction is judged by that correction" {
  correction = each(Correction.all)
  with_server(() => {
    garden = new_garden()
    site = garden.site
    request = site.ask(garden.asters, garden.sedge, 4)
    (approval, status_after_correction) = simulate(
      only: [],
      () => tasks.all(
        () => site.approve(request),
        () => {
          match correction {
            :shorter_season => garden.correct_sedge(end: "04-30")
            :wider_spread => garden.correct_sedge(spread_cm: 61)
            :tighter_spacing => garden.correct_bed(spacing_cm: 39)
          }

          site.owner.get(request).text_at("status")
        },
      ),
    )

    if status_after_correction == "pending" {
      expect approval.status() == 409 and obstacles(approval) == [correction.obstacle]
      expect site.covered() == untouched
    } else {
      expect approval.status() == 200 and site.covered() == swapped
    }
  })
}

test "a request that's approved as it's rejected or withdrawn is decided once" {
  ending = each(Ending.all)
  with_server(() => {
    garden = new_garden()
    site = garden.site
    request = site.ask(garden.asters, garden.sedge, 4)
    (approval, other) = simulate(
      only: [],
      () => tasks.all(() => site.approve(request), () => site.end(request, ending)),
    )
    expect [approval.status(), other.status()].sorted() == [200, 409]

    status = site.owner.get(request).text_at("status")
    if approval.status() == 200 {
      expect other.text_at("code") == "already_decided"
      expect status == "approved" and site.covered() == swapped
    } else {
      expect approval.text_at("code") == "already_decided"
      expect status == ending.name and site.covered() == untouched
    }
  })
}

test "an approval that meets a fault is all or nothing, and a retry gets its answer" {
  set_time_limit(5m)
  with_server(() => {
    garden = new_garden()
    site = garden.site
    approve = "{site.ask(garden.asters, garden.sedge, 4)}/approve"
    designer = site.designer.with_header("idempotency-key", "once")

    first = simulate(() => designer.post(approve, ""))
    covered = site.covered()
    expect covered == swapped or (covered == untouched and first.end is not :status(200))
    expect designer.post(approve, "").text_at("status") == "approved"
    expect site.covered() == swapped
  })
}

// ## Packages

const at_home: List<Text> = ["10 Aster in Border to 2028-04-01", "10 Fern in Shade to 2028-04-01"]
const traded: List<Text> = ["10 Fern in Border to 2028-04-15", "10 Aster in Shade to 2028-04-15"]

// A blocked package's obstacles, each with its request's place in the package.
fn placed_obstacles(site: Site, package: Str) -> List<(Int, Text)> {
  (refusal, paths) = (site.approve(package), site.requests_in(package))
  expect refusal.status() == 409 and refusal.text_at("code") == "blocked"
  site.expect_whole(package, "pending")
  items(refusal, "obstacles").map(obstacle => {
    request = "{site.path}/requests/{obstacle.int_at("request_id")}"
    expect site.owner.get(request).contains(obstacle.text_at("message"))
    place = paths.find(request) else panic("that isn't one of the package's requests")
    (Int(place), obstacle.text_at("code"))
  })
}

test "an approved package trades two natives' beds, at one moment and once" {
  with_server(() => {
    garden = new_garden()
    (site, ferns) = (garden.site, garden.plant_ferns())
    garden.require_natives()
    package = site.ask_together(garden.trade(ferns))
    expect site.contractor.post("{package}/approve", "").status() == 403

    approved = site.approve(package)
    expect approved.status() == 200 and approved.body == site.owner.get(package).body
    expect not approved.contains("quotas") and not approved.contains("obstacles")
    site.expect_whole(package, "approved")
    expect site.covered() == traded
    covered = site.owner.get("{site.path}/warranties")
    expect [0, 1].map(i => covered.text_at("items.{i}.replaced_species")) == ["Aster", "Fern"]

    again = site.approve(package)
    expect again.status() == 409 and again.text_at("code") == "already_decided"
    expect site.end(package, each(Ending.all)).text_at("code") == "already_decided"
    expect site.approve(site.requests_in(package)[0]).text_at("code") == "in_package"
    expect site.covered() == traded
  })
}

test "a package that leaves too few of a native is blocked, until the quota is lowered" {
  with_server(() => {
    garden = new_garden()
    (site, ferns) = (garden.site, garden.plant_ferns())
    garden.require_natives()
    package = site.ask_together([
      new_swap(garden.asters, garden.fern, 6),
      new_swap(garden.asters, garden.sedge, 4),
      new_swap(ferns, garden.aster, 6),
    ])
    expect site.quotas_in(package) == [[garden.aster, 10, 10, 6], [garden.fern, 10, 10, 10]]
    expect placed_obstacles(site, package) == [(0, "below_quota"), (1, "below_quota")]
    expect site.covered() == at_home

    _ = site.set_quota(garden.aster, 6)
    expect site.approve(package).status() == 200
    expect site.covered() == [
      "4 Fern in Shade to 2028-04-01",
      "6 Fern in Border to 2028-04-15",
      "4 Sedge in Border to 2028-04-15",
      "6 Aster in Shade to 2028-04-15",
    ]
  })
}

test "a package may share out all of a planting, and no more" {
  with_server(() => {
    garden = new_garden()
    site = garden.site
    _ = garden.plant_ferns()
    six = new_swap(garden.asters, garden.sedge, 6)
    too_many = site.ask_together([six, new_swap(garden.asters, garden.fern, 5)])
    expect placed_obstacles(site, too_many) == [(0, "already_replaced"), (1, "already_replaced")]
    expect site.end(too_many, :withdrawn).status() == 200
    site.expect_whole(too_many, "withdrawn")

    exact = site.ask_together([six, new_swap(garden.asters, garden.fern, 4)])
    expect site.approve(exact).status() == 200
    expect site.covered() == [
      "10 Fern in Shade to 2028-04-01",
      "6 Sedge in Border to 2028-04-15",
      "4 Fern in Border to 2028-04-15",
    ]
  })
}

test "any obstacle blocks a whole package, and each is listed with its request" {
  with_server(() => {
    garden = new_garden()
    (site, ferns) = (garden.site, garden.plant_ferns())
    package = site.ask_together([
      new_swap(garden.asters, garden.sedge, 2),
      new_swap(garden.asters, site.add_species("Phlox"), 2, "2027-07-01"),
      new_swap(ferns, site.add_all_year("Itea", spread_cm: 90), 2, "2072-04-15"),
    ])
    expect placed_obstacles(site, package)
      == [(1, "out_of_season"), (2, "too_wide"), (2, "date_too_far")]
    expect site.covered() == at_home
  })
}

test "a package's five years run from the day of its approval" {
  with_january_garden(garden => {
    (site, ferns) = (garden.site, garden.plant_ferns())
    garden.require_natives()
    package = site.ask_together([
      new_swap(garden.asters, garden.fern, 10, "2032-01-07"),
      new_swap(ferns, garden.aster, 10, "2022-01-07"),
    ])
    expect placed_obstacles(site, package) == [(0, "date_too_far")]
    scenes.set_clock("2027-01-08T00:00:00Z")
    expect placed_obstacles(site, package) == [(1, "date_too_far")]
    scenes.set_clock("2027-01-07T23:59:00Z")
    expect site.approve(package).status() == 200
    expect site.covered() == ["10 Fern in Border to 2033-01-07", "10 Aster in Shade to 2028-04-01"]
  })
}

test "a package of 200 swaps clears a shortage, and each warranty follows its own chain" {
  set_time_limit(5m)
  with_server(() => {
    garden = new_garden()
    (site, ferns) = (garden.site, garden.plant_ferns())
    garden.require_natives()
    moved_ferns =
      site.approve(site.ask_together(garden.trade(ferns))).int_at("requests.0.replacement_id")
    garden.lift_quotas()
    phlox = site.add_species("Phlox")
    entered = List.filled_by(199, _ => site.plant(garden.bed, phlox, 5))

    first = site.contractor.get("{site.path}/plantings?species_id={phlox}")
    second =
      site.contractor.get("{site.path}/plantings?species_id={phlox}&after={first.text_at("next")}")
    found = [first, second].flat_map(page => items(page).map(item => item.int_at("id")))
    expect found == entered
    swaps = found.map(planting => new_swap(planting, garden.sedge, 5))
      + [new_swap(moved_ferns, garden.sedge, 4, "2027-03-01")]
    approved = site.approve(site.ask_together(swaps))
    expect items(approved, "requests").map(request => request.int_at("planting_id"))
      == found + [moved_ferns]

    var page = site.owner.get("{site.path}/warranties"), lines = site.covered()
    for _ in 0..2 {
      query = "?after={page.text_at("next")}"
      page = site.owner.get("{site.path}/warranties{query}")
      lines += site.covered(query)
    }

    expect lines[..2] == ["6 Fern in Border to 2028-04-15", "10 Aster in Shade to 2028-04-15"]
    expect lines[2..201].all(line => line == "5 Sedge in Border to 2028-04-15")
    expect lines[201..] == ["4 Sedge in Border to 2028-04-15"]
    expect page.text_at("items.1.replaced_species") == "Fern"
    expect page.text_at("items.1.original_species") == "Aster"
  })
}

test "a package and a request that would each pass alone can't break a quota together" {
  with_server(() => {
    garden = new_garden()
    site = garden.site
    _ = garden.plant_ferns()
    garden.require_natives()
    _ = site.set_quota(garden.aster, 6)
    package = site.ask_together([
      new_swap(garden.asters, garden.sedge, 2),
      new_swap(garden.asters, garden.fern, 1),
    ])
    lone = site.ask(garden.asters, garden.sedge, 2, "2027-04-15")
    refusal = race(site, package, lone)

    asters = site.owner.get("{site.path}/quotas").int_at("items.0.plants")
    if site.owner.get(lone).text_at("status") == "approved" {
      expect asters == 8 and obstacles(refusal) == ["below_quota", "below_quota"]
      site.expect_whole(package, "pending")
    } else {
      expect asters == 7 and obstacles(refusal) == ["below_quota"]
      site.expect_whole(package, "approved")
    }
  })
}

test "two packages can't replace the same plants, and nor can one that's approved twice" {
  is_same = each(false, true)
  with_server(() => {
    garden = new_garden()
    (site, ferns) = (garden.site, garden.plant_ferns())
    garden.require_natives()
    first = site.ask_together(garden.trade(ferns))
    refusal =
      race(site, first, if is_same { first } else { site.ask_together(garden.trade(ferns)) })
    if is_same {
      expect refusal.text_at("code") == "already_decided"
    } else {
      expect obstacles(refusal) == ["already_replaced", "already_replaced"]
    }

    expect site.covered() == traded
  })
}

test "a quota that's raised during a package's approval still holds" {
  with_server(() => {
    garden = new_garden()
    site = garden.site
    package = site.ask_together(List.filled(2, new_swap(garden.asters, garden.sedge, 2)))
    (approval, raise) = simulate(
      only: [],
      () => tasks.all(() => site.approve(package), () => site.set_quota(garden.aster, 7)),
    )
    expect [approval.status(), raise.status()].sorted() == [200, 409]
    site.expect_whole(package, if approval.status() == 200 { "approved" } else { "pending" })
  })
}

test "a package that's approved as it's rejected or withdrawn is decided once, and whole" {
  ending = each(Ending.all)
  with_server(() => {
    garden = new_garden()
    (site, ferns) = (garden.site, garden.plant_ferns())
    garden.require_natives()
    package = site.ask_together(garden.trade(ferns))
    (approval, other) = simulate(
      only: [],
      () => tasks.all(() => site.approve(package), () => site.end(package, ending)),
    )
    expect [approval.status(), other.status()].sorted() == [200, 409]

    is_approved = approval.status() == 200
    expect (if is_approved { other } else { approval }).text_at("code") == "already_decided"
    site.expect_whole(package, if is_approved { "approved" } else { ending.name })
    expect site.covered() == if is_approved { traded } else { at_home }
  })
}

test "a member who reads during a package's approval sees all of it or none" {
  with_server(() => {
    garden = new_garden()
    (site, ferns) = (garden.site, garden.plant_ferns())
    garden.require_natives()
    package = site.ask_together(garden.trade(ferns))
    path = each(copy package, site.requests_in(package)[1], "{site.path}/warranties")
    before = site.owner.get(path)
    (approval, during) =
      simulate(only: [], () => tasks.all(() => site.approve(package), () => site.owner.get(path)))
    expect approval.status() == 200
    expect during.body == before.body or during.body == site.owner.get(path).body
  })
}

test "a package's approval that meets a fault is all or nothing, and a retry gets its answer" {
  set_time_limit(5m)
  with_server(() => {
    garden = new_garden()
    (site, ferns) = (garden.site, garden.plant_ferns())
    garden.require_natives()
    package = site.ask_together(garden.trade(ferns))
    designer = site.designer.with_header("idempotency-key", "once")

    first = simulate(() => designer.post("{package}/approve", ""))
    covered = site.covered()
    expect covered == traded or (covered == at_home and first.end is not :status(200))
    site.expect_whole(package, if covered == traded { "approved" } else { "pending" })
    expect designer.post("{package}/approve", "").text_at("status") == "approved"
    expect site.covered() == traded
  })
}

// ## A request and a package alike

test "what a contractor asked for can be approved after they've left the project" {
  with_server(() => {
    garden = new_garden()
    (carl, dana) =
      (garden.site.add_member("carl", "contractor"), garden.site.add_member("dana", "designer"))
    site = Site { ..garden.site, contractor: carl.client, designer: dana.client }
    lone = site.ask(garden.asters, garden.sedge, 4, "2027-04-15")
    package = site.ask_together([new_swap(garden.asters, garden.sedge, 2)])
    expect site.designer.delete("{site.path}/members/{carl.id}").status() == 204

    for asked in [lone, package] {
      expect site.end(asked, :withdrawn).status() == 404
      approved = site.approve(asked)
      expect approved.status() == 200
      expect approved.text_at("requested_by") == carl.id
        and approved.text_at("decided_by") == dana.id
    }

    expect site.covered() == [
      "4 Aster in Border to 2028-04-01",
      "4 Sedge in Border to 2028-04-15",
      "2 Sedge in Border to 2028-04-15",
    ]
  })
}

test "a refusal says whether a request or a package was blocked, and a package's names the request" {
  with_server(() => {
    garden = new_garden()
    (site, itea) = (garden.site, garden.site.add_all_year("Itea", spread_cm: 90))
    too_wide = json.object()
      .put("code", "too_wide")
      .put("message", "the replacement spreads to 90 cm, and the bed's spacing is 60 cm")
      .finish()
    for (asked, noun, obstacle) in [
      (site.ask(garden.asters, itea, 4, "2027-04-15"), "request", copy too_wide),
      (
        site.ask_together([new_swap(garden.asters, itea, 4)]),
        "package",
        `{"request_id":2,` + too_wide[1..],
      ),
    ] {
      refusal = site.approve(asked)
      expect refusal.status() == 409 and refusal.text_at("code") == "blocked"
      expect refusal.text_at("error") == "that {noun} can't be approved"
      expect refusal.json_at("obstacles") == "[{obstacle}]"
    }
  })
}
