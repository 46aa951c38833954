import server/scenarios
import ./scenes {
  Ending, new_garden, new_site, obstacles, planting_body, request_body, with_server,
}

with scenarios

test "a designer enters a planting, and removes one that was a mistake" {
  with_server(() => {
    site = new_site()
    id = site.plant(site.add_bed(), site.add_species("Aster"), 10)
    path = "{site.path}/plantings/{id}"
    expect site.contractor.get(path).int_at("remaining") == 10
    expect site.contractor.delete(path).status() == 403
    expect site.designer.delete(path).status() == 204
    expect site.owner.get("{site.path}/plantings").int_at("items.size") == 0
    expect site.covered() == []
  })
}

test "a planting needs its own project's bed and species, some plants, and a likely date" {
  with_server(() => {
    (site, other) = (new_site("garden"), new_site("park"))
    (path, bed, aster) = ("{site.path}/plantings", site.add_bed(), site.add_species("Aster"))
    expect site.contractor.post(path, planting_body(bed, aster, 1)).status() == 403
    expect site.designer.post(path, planting_body(other.add_bed(), aster, 1)).status() == 404
    expect site.designer.post(path, planting_body(bed, other.add_species("Oak"), 1)).status() == 404
    expect site.designer.post(path, planting_body(bed, aster, 0)).status() == 400
    for date in ["0000-01-01", "9999-12-31", "2027-02-29"] {
      expect site.designer.post(path, planting_body(bed, aster, 1, date)).status() == 400
    }
  })
}

test "a mistaken planting can go once its requests have ended, and they stay as they were" {
  with_server(() => {
    garden = new_garden()
    site = garden.site
    mistake = site.plant(garden.bed, garden.aster, 100)
    path = "{site.path}/plantings/{mistake}"
    expect site.set_quota(garden.aster, 10).status() == 200
    var reads: List<Text> = ["{site.path}/requests"]
    for ending in Ending.all {
      request = site.ask(mistake, garden.sedge, 4)
      expect site.end(request, ending).int_at("planting_id") == mistake
      reads.push(request)
    }

    before = reads.map(read => copy site.owner.get(read).body)
    expect site.designer.delete(path).status() == 204
    expect reads.map(read => copy site.owner.get(read).body) == before

    expect site.owner.get("{site.path}/plantings").int_at("items.size") == 1
    expect site.owner.get("{site.path}/quotas").int_at("items.0.plants") == 10
    expect site.covered() == ["10 Aster in Border to 2028-04-01"]
    expect site.owner.get(path).status() == 404 and site.designer.delete(path).status() == 404
    again = request_body(mistake, garden.sedge, 1)
    expect site.contractor.post("{site.path}/requests", again).status() == 404
    expect obstacles(site.approve(site.ask(garden.asters, garden.sedge, 1))) == ["below_quota"]
  })
}

test "a planting stays while a pending request or a quota needs it" {
  with_server(() => {
    garden = new_garden()
    (site, path) = (garden.site, "{garden.site.path}/plantings/{garden.asters}")
    request = site.ask(garden.asters, garden.sedge, 4)
    in_use = site.designer.delete(path)
    expect in_use.status() == 409 and in_use.text_at("code") == "in_use"

    expect site.end(request, :rejected).status() == 200
    expect site.set_quota(garden.aster, 10).status() == 200
    needed = site.designer.delete(path)
    expect needed.status() == 409 and needed.contains("fewer of a required native")
    expect site.covered() == ["10 Aster in Border to 2028-04-01"]

    expect site.designer.delete("{site.path}/quotas/{garden.aster}").status() == 204
    expect site.designer.delete(path).status() == 204
  })
}

test "both sides of an approved swap stay" {
  with_server(() => {
    garden = new_garden()
    site = garden.site
    approval = site.approve(site.ask(garden.asters, garden.sedge, 4, "2027-04-15"))
    sedges = approval.int_at("replacement_id")
    expect site.end(site.ask(sedges, garden.aster, 1), :withdrawn).status() == 200
    for id in [garden.asters, sedges] {
      refusal = site.designer.delete("{site.path}/plantings/{id}")
      expect refusal.status() == 409 and refusal.text_at("code") == "in_use"
    }

    expect site.covered() == ["6 Aster in Border to 2028-04-01", "4 Sedge in Border to 2028-04-15"]
    expect site.owner.get("{site.path}/warranties").text_at("items.1.replaced_species") == "Aster"
  })
}
