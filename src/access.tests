import server/scenarios { Reply, anonymous }
import server/two_worlds
import ./scenes {
  Ending, Garden, new_garden, new_swap, planting_body, request_body, species_body, with_server,
}

with scenarios

// Works on a project in one of two ways. They differ in every name, number, date and decision, and
// in who is a member. But they add as many rows, since all projects draw their ids from one
// counter.
fn work_on(garden: Garden, guest_id: Str, is_first_way: Bool) -> Reply {
  site = garden.site
  (name, count, date) = if is_first_way {
    ("Orchid", 3, "2027-04-10")
  } else {
    ("Thistle", 5, "2027-05-20")
  }

  (bed, species) = (site.add_bed("{name} bed", 40 + count), site.add_species(name, count))
  planting = site.plant(bed, species, count, date)
  expect site.set_quota(if is_first_way { garden.aster } else { garden.sedge }, 1).status() == 200
  (one, two) =
    (site.ask(planting, garden.sedge, 1, date), site.ask(garden.asters, species, count, date))
  package = site.ask_together([new_swap(planting, garden.aster, count - 1, date)])
  if is_first_way {
    expect site.end(package, :withdrawn).status() == 200
    expect site.designer.put("{site.path}/members/{guest_id}", "").status() == 204
    expect site.end(one, :rejected).status() == 200
  }

  approval = site.approve(if is_first_way { two } else { one })
  expect approval.status() == 200
  approval
}

// An outsider names a row by its id, in each write that takes one. The test's own guesses miss
// these.
fn probe(park: Garden, id: Int) {
  site = park.site
  (designer, path) = (site.designer, site.path)
  for body in [planting_body(id, park.aster, 1), planting_body(park.bed, id, 1)] {
    _ = designer.post("{path}/plantings", body)
  }

  for body in [request_body(id, park.sedge, 1), request_body(park.asters, id, 1)] {
    _ = site.contractor.post("{path}/requests", body)
  }

  for swap in [new_swap(id, park.sedge, 1), new_swap(park.asters, id, 1)] { _ = site.send([swap]) }
  for decided in ["{path}/requests/{id}", "{path}/packages/{id}"] {
    _ = site.approve(decided)
    for ending in Ending.all { _ = site.end(decided, ending) }
  }

  _ = designer.get("{path}/plantings?species_id={id}")
  _ = designer.put("{path}/beds/{id}", `{"name":"Orchid bed","spacing_cm":60}`)
  _ = designer.put("{path}/species/{id}", species_body("Orchid"))
  _ = site.reschedule(id, "2027-05-01")
  _ = site.set_quota(id, 1)
  _ = designer.delete("{path}/quotas/{id}")
  _ = designer.delete("{path}/plantings/{id}")
}

test "nothing that an outsider is sent depends on what a project holds" {
  set_time_limit(10m)
  two_worlds.run(with_server, worlds => {
    (garden, park) = (new_garden("garden"), new_garden("park"))
    _ = garden.site.plant(garden.bed, garden.sedge, 2)
    guest = scenes.add_person("guest", "owner")
    _ = worlds.secretly_either(
      owner: garden.site.owner,
      outsiders: [park.site.designer, park.site.contractor, anonymous()],
      () => work_on(garden, guest.id, is_first_way: true),
      () => work_on(garden, guest.id, is_first_way: false),
    )

    // No table has a higher id.
    for id in 1..=7 { probe(park, id) }
  })
}
