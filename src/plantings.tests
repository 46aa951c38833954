import tasks
import server/scenarios { Reply }
import ./scenes {
  Ending, Garden, items, new_garden, new_site, new_swap, obstacles, planting_body, request_body,
  with_server,
}

with scenarios

test "a designer enters a planting, and removes one that was a mistake" {
  with_server(() => {
    site = new_site()
    id = site.plant(site.add_bed(), site.add_species("Aster"), 10)
    path = "{site.path}/plantings/{id}"
    expect site.contractor.get(path).int_at("remaining") == 10
    expect site.contractor.delete(path).status() == 403
    expect site.designer.delete(path).status() == 204
    expect site.owner.get("{site.path}/plantings").int_at("items.size") == 0
    expect site.covered() == []
  })
}

test "a planting needs its own project's bed and species, some plants, and a likely date" {
  with_server(() => {
    (site, other) = (new_site("garden"), new_site("park"))
    (path, bed, aster) = ("{site.path}/plantings", site.add_bed(), site.add_species("Aster"))
    expect site.contractor.post(path, planting_body(bed, aster, 1)).status() == 403
    expect site.designer.post(path, planting_body(other.add_bed(), aster, 1)).status() == 404
    expect site.designer.post(path, planting_body(bed, other.add_species("Oak"), 1)).status() == 404
    expect site.designer.post(path, planting_body(bed, aster, 0)).status() == 400
    for date in ["0000-01-01", "9999-12-31", "2027-02-29"] {
      expect site.designer.post(path, planting_body(bed, aster, 1, date)).status() == 400
    }
  })
}

test "a member finds the plantings of one species" {
  with_server(() => {
    (garden, park) = (new_garden("garden"), new_garden("park"))
    site = garden.site
    more = site.plant(site.add_bed("Pond"), garden.aster, 3)
    sedges = site.swap(more, garden.sedge, 3)

    expect plantings_of(garden, garden.aster) == [garden.asters, more]
    expect plantings_of(garden, garden.sedge) == [sedges]
    expect plantings_of(garden, park.aster) == []
    expect site.contractor.get("{site.path}/plantings?species_id=aster").status() == 400
  })
}

fn plantings_of(garden: Garden, species: Int) -> List<Int> {
  listed = garden.site.contractor.get("{garden.site.path}/plantings?species_id={species}")
  items(listed).map(item => item.int_at("id"))
}

test "a mistaken planting can go once its requests have ended, and they stay as they were" {
  with_server(() => {
    garden = new_garden()
    site = garden.site
    mistake = site.plant(garden.bed, garden.aster, 100)
    path = "{site.path}/plantings/{mistake}"
    expect site.set_quota(garden.aster, 10).status() == 200
    var reads: List<Text> = ["{site.path}/requests"]
    for ending in Ending.all {
      request = site.ask(mistake, garden.sedge, 4)
      expect site.end(request, ending).int_at("planting_id") == mistake
      reads.push(request)
    }

    before = reads.map(read => copy site.owner.get(read).body)
    expect site.designer.delete(path).status() == 204
    expect reads.map(read => copy site.owner.get(read).body) == before

    expect site.owner.get("{site.path}/plantings").int_at("items.size") == 1
    expect site.owner.get("{site.path}/quotas").int_at("items.0.plants") == 10
    expect site.covered() == ["10 Aster in Border to 2028-04-01"]
    expect site.owner.get(path).status() == 404 and site.designer.delete(path).status() == 404
    again = request_body(mistake, garden.sedge, 1)
    expect site.contractor.post("{site.path}/requests", again).status() == 404
    expect obstacles(site.approve(site.ask(garden.asters, garden.sedge, 1))) == ["below_quota"]
  })
}

test "a planting stays while a pending request or a quota needs it" {
  with_server(() => {
    garden = new_garden()
    (site, path) = (garden.site, "{garden.site.path}/plantings/{garden.asters}")
    request = site.ask(garden.asters, garden.sedge, 4)
    in_use = site.designer.delete(path)
    expect in_use.status() == 409 and in_use.text_at("code") == "in_use"

    expect site.end(request, :rejected).status() == 200
    expect site.set_quota(garden.aster, 10).status() == 200
    needed = site.designer.delete(path)
    expect needed.status() == 409 and needed.contains("fewer of a required native")
    expect site.covered() == ["10 Aster in Border to 2028-04-01"]

    expect site.designer.delete("{site.path}/quotas/{garden.aster}").status() == 204
    expect site.designer.delete(path).status() == 204
  })
}

test "both sides of an approved swap stay" {
  with_server(() => {
    garden = new_garden()
    site = garden.site
    sedges = site.swap(garden.asters, garden.sedge, 4, "2027-04-15")
    expect site.end(site.ask(sedges, garden.aster, 1), :withdrawn).status() == 200
    for id in [garden.asters, sedges] {
      refusal = site.designer.delete("{site.path}/plantings/{id}")
      expect refusal.status() == 409 and refusal.text_at("code") == "in_use"
    }

    expect site.covered() == ["6 Aster in Border to 2028-04-01", "4 Sedge in Border to 2028-04-15"]
    expect site.owner.get("{site.path}/warranties").text_at("items.1.replaced_species") == "Aster"
  })
}

// A second designer deletes the asters during another call, in every order of the server's steps.
fn delete_asters_during(garden: Garden, call: concurrent fn() -> Reply) -> (Reply, Reply) {
  other = garden.site.add_member("second designer", "designer").client
  path = "{garden.site.path}/plantings/{garden.asters}"
  (deletion, reply) = simulate(only: [], () => tasks.all(() => other.delete(path), call))
  expect other.get(path).status() == if deletion.status() == 204 { 404 } else { 200 }
  (deletion, reply)
}

test "a request that's made as its planting is deleted either keeps it or gets 404" {
  with_server(() => {
    garden = new_garden()
    (site, path) = (garden.site, "{garden.site.path}/requests")
    body = request_body(garden.asters, garden.sedge, 4)
    (deletion, made) = delete_asters_during(garden, () => site.contractor.post(path, body))
    if made.status() == 201 {
      expect deletion.text_at("code") == "in_use"
      expect site.approve("{path}/{made.int_at("id")}").status() == 200
    } else {
      expect made.status() == 404 and deletion.status() == 204
      expect site.owner.get(path).int_at("items.size") == 0
    }
  })
}

test "a package that's sent as one of its plantings is deleted either keeps it or isn't saved" {
  with_server(() => {
    garden = new_garden()
    site = garden.site
    more = site.plant(garden.bed, garden.aster, 1)
    swaps = [new_swap(more, garden.sedge, 1), new_swap(garden.asters, garden.sedge, 4)]
    (deletion, sent) = delete_asters_during(garden, () => site.send(swaps))
    saved = site.owner.get("{site.path}/requests").int_at("items.size")
    if sent.status() == 201 {
      expect deletion.text_at("code") == "in_use" and saved == 2
    } else {
      expect sent.status() == 404 and deletion.status() == 204 and saved == 0
    }
  })
}

test "a planting that's deleted as a request on it is approved stays" {
  with_server(() => {
    garden = new_garden()
    site = garden.site
    request = site.ask(garden.asters, garden.sedge, 10)
    (deletion, approval) = delete_asters_during(garden, () => site.approve(request))
    expect approval.status() == 200 and deletion.text_at("code") == "in_use"
    expect site.owner.get("{site.path}/warranties").text_at("items.0.original_species") == "Aster"
  })
}

test "a request that ends as its planting is deleted is kept" {
  ending = each(Ending.all)
  with_server(() => {
    garden = new_garden()
    site = garden.site
    request = site.ask(garden.asters, garden.sedge, 4)
    (deletion, ended) = delete_asters_during(garden, () => site.end(request, ending))
    expect ended.status() == 200 and site.owner.get(request).body == ended.body
    if deletion.status() != 204 {
      expect deletion.text_at("code") == "in_use"
      expect site.designer.delete("{site.path}/plantings/{garden.asters}").status() == 204
    }
  })
}

test "a deletion and an approval that would each pass alone can't break a quota together" {
  with_server(() => {
    garden = new_garden()
    site = garden.site
    expect site.end(site.ask(garden.asters, garden.sedge, 1), :withdrawn).status() == 200
    request = site.ask(site.plant(garden.bed, garden.aster, 10), garden.sedge, 4)
    expect site.set_quota(garden.aster, 10).status() == 200
    (deletion, approval) = delete_asters_during(garden, () => site.approve(request))
    plants = site.owner.get("{site.path}/quotas").int_at("items.0.plants")
    if approval.status() == 200 {
      expect deletion.status() == 409 and deletion.contains("fewer of a required native")
      expect plants == 16
    } else {
      expect deletion.status() == 204 and obstacles(approval) == ["below_quota"]
      expect plants == 10
    }
  })
}
