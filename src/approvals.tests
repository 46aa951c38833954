import tasks
import server/scenarios { Reply }
import ./scenes { Ending, Garden, Site, new_garden, obstacles, species_body, with_server }

with scenarios

const untouched: List<Text> = ["10 Aster in Border to 2028-04-01"]
const swapped: List<Text> = ["6 Aster in Border to 2028-04-01", "4 Sedge in Border to 2028-05-01"]

test "an approval moves the warranty from the replaced plants to their replacements" {
  with_server(() => {
    garden = new_garden()
    site = garden.site
    request = site.ask(garden.asters, garden.sedge, 4)
    expect site.contractor.post("{request}/approve", "").status() == 403
    expect site.owner.post("{request}/approve", "").status() == 403
    expect site.covered() == untouched

    approved = site.approve(request)
    expect approved.text_at("status") == "approved"
    expect site.covered() == swapped
    expect site.approve(request).text_at("code") == "already_decided"

    replacement = "{site.path}/plantings/{approved.int_at("replacement_id")}"
    expect site.owner.get(replacement).int_at("replaced_id") == garden.asters
    expect site.designer.delete(replacement).text_at("code") == "in_use"
  })
}

test "a blocked approval says why and changes nothing, until the design allows it" {
  with_server(() => {
    garden = new_garden()
    site = garden.site
    oak = site.add_species("Oak", spread_cm: 61)
    request = site.ask(garden.asters, oak, 4, "2027-06-01")
    _ = site.set_quota(garden.aster, 7)

    refusal = site.approve(request)
    expect refusal.status() == 409 and refusal.contains("spreads to 61 cm")
    expect obstacles(refusal) == ["out_of_season", "too_wide", "below_quota"]
    expect site.covered() == untouched and site.owner.get(request).text_at("status") == "pending"

    _ = site.set_quota(garden.aster, 6)
    _ = site.designer.put("{site.path}/species/{oak}", species_body("Oak", 60, "03-01", "06-01"))
    expect site.approve(request).status() == 200
  })
}

test "a request that was rejected or withdrawn can't be approved" {
  with_server(() => {
    garden = new_garden()
    site = garden.site
    (request, ending) = (site.ask(garden.asters, garden.sedge, 4), each(Ending.all))
    expect site.end(request, ending).status() == 200

    refusal = site.approve(request)
    expect refusal.status() == 409 and refusal.text_at("code") == "already_decided"
    expect site.owner.get(request).text_at("status") == ending.name
    expect site.covered() == untouched
  })
}

test "an approved request can't be rejected or withdrawn" {
  with_server(() => {
    garden = new_garden()
    site = garden.site
    request = site.ask(garden.asters, garden.sedge, 4)
    expect site.approve(request).status() == 200

    refusal = site.end(request, each(Ending.all))
    expect refusal.status() == 409 and refusal.text_at("code") == "already_decided"
    expect site.owner.get(request).text_at("status") == "approved"
    expect site.covered() == swapped
  })
}

test "replacements count toward their own species' quota" {
  with_server(() => {
    garden = new_garden()
    site = garden.site
    sedges = site.plant(site.add_bed("Pond"), garden.sedge, 3)
    _ = site.set_quota(garden.aster, 10)
    away = site.ask(garden.asters, garden.sedge, 3)
    expect obstacles(site.approve(away)) == ["below_quota"]
    expect site.approve(site.ask(sedges, garden.aster, 3)).status() == 200
    expect site.approve(away).status() == 200
    expect site.owner.get("{site.path}/quotas").int_at("items.0.plants") == 10
  })
}

// Two designers each approve a request, in every order of the server's steps. Returns the one reply
// that was a refusal.
fn race(site: Site, first: Str, second: Str) -> Reply {
  other = site.add_member("second designer", "designer").client
  (one, two) = simulate(
    only: [],
    () => tasks.all(() => site.approve(first), () => other.post("{second}/approve", "")),
  )
  expect [one.status(), two.status()].sorted() == [200, 409]
  if one.status() == 409 { one } else { two }
}

test "two requests that would each pass alone can't break a quota together" {
  with_server(() => {
    garden = new_garden()
    site = garden.site
    more = site.plant(site.add_bed("Pond"), garden.aster, 10)
    _ = site.set_quota(garden.aster, 15)
    refusal = race(site, site.ask(garden.asters, garden.sedge, 3), site.ask(more, garden.sedge, 3))
    expect obstacles(refusal) == ["below_quota"]
    expect site.owner.get("{site.path}/quotas").int_at("items.0.plants") == 17
  })
}

test "two requests can't replace the same plants" {
  with_server(() => {
    garden = new_garden()
    site = garden.site
    refusal =
      race(site, site.ask(garden.asters, garden.sedge, 6), site.ask(garden.asters, garden.sedge, 6))
    expect obstacles(refusal) == ["already_replaced"]
    expect site.covered() == ["4 Aster in Border to 2028-04-01", "6 Sedge in Border to 2028-05-01"]
  })
}

test "a request that two designers approve at once is carried out once" {
  with_server(() => {
    garden = new_garden()
    request = garden.site.ask(garden.asters, garden.sedge, 2)
    expect race(garden.site, request, request).text_at("code") == "already_decided"
    expect garden.site.covered().size == 2
  })
}

test "a quota that's raised during an approval still holds" {
  with_server(() => {
    garden = new_garden()
    site = garden.site
    request = site.ask(garden.asters, garden.sedge, 3)
    (one, two) = simulate(
      only: [],
      () => tasks.all(() => site.approve(request), () => site.set_quota(garden.aster, 8)),
    )
    expect [one.status(), two.status()].sorted() == [200, 409]
  })
}

// Changes of design that each rule out sedge in the border on May 1.
table Correction  | obstacle: Str {
  shorter_season  | "out_of_season"
  wider_spread    | "too_wide"
  tighter_spacing | "too_wide"
}

fn correct(garden: Garden, correction: Correction) -> Reply {
  site = garden.site
  (sedge, bed) = ("{site.path}/species/{garden.sedge}", "{site.path}/beds/{garden.bed}")
  match correction {
    :shorter_season => site.designer.put(sedge, species_body("Sedge", 40, "03-01", "04-30"))
    :wider_spread => site.designer.put(sedge, species_body("Sedge", 61))
    :tighter_spacing => site.designer.put(bed, `{"name":"Border","spacing_cm":39}`)
  }
}

test "a request that's still pending after a correction is judged by that correction" {
  correction = each(Correction.all)
  with_server(() => {
    garden = new_garden()
    site = garden.site
    request = site.ask(garden.asters, garden.sedge, 4)
    (approval, status_after_correction) = simulate(
      only: [],
      () => tasks.all(
        () => site.approve(request),
        () => {
          expect correct(garden, correction).status() == 200
          site.owner.get(request).text_at("status")
        },
      ),
    )

    if status_after_correction == "pending" {
      expect approval.status() == 409 and obstacles(approval) == [correction.obstacle]
      expect site.covered() == untouched
    } else {
      expect approval.status() == 200 and site.covered() == swapped
    }
  })
}

test "a request that's approved as it's rejected or withdrawn is decided once" {
  ending = each(Ending.all)
  with_server(() => {
    garden = new_garden()
    site = garden.site
    request = site.ask(garden.asters, garden.sedge, 4)
    (approval, other) = simulate(
      only: [],
      () => tasks.all(() => site.approve(request), () => site.end(request, ending)),
    )
    expect [approval.status(), other.status()].sorted() == [200, 409]

    status = site.owner.get(request).text_at("status")
    if approval.status() == 200 {
      expect other.text_at("code") == "already_decided"
      expect status == "approved" and site.covered() == swapped
    } else {
      expect approval.text_at("code") == "already_decided"
      expect status == ending.name and site.covered() == untouched
    }
  })
}

test "an approval that meets a fault is all or nothing, and a retry gets its answer" {
  set_time_limit(5m)
  with_server(() => {
    garden = new_garden()
    site = garden.site
    approve = "{site.ask(garden.asters, garden.sedge, 4)}/approve"
    designer = site.designer.with_header("idempotency-key", "once")

    first = simulate(() => designer.post(approve, ""))
    covered = site.covered()
    expect covered == swapped or (covered == untouched and first.end is not :status(200))
    expect designer.post(approve, "").text_at("status") == "approved"
    expect site.covered() == swapped
  })
}
