import server/scenarios { day, move_clock }
import ./scenes { new_garden, new_site, obstacles, with_server }

with scenarios

test "a quota counts its species in every bed, and can't be set above that count" {
  with_server(() => {
    site = new_site()
    aster = site.add_species("Aster")
    expect site.set_quota(aster, 1).status() == 409

    for bed in ["Border", "Pond"] { _ = site.plant(site.add_bed(bed), aster, 5) }
    _ = site.plant(site.add_bed("Drive"), site.add_species("Sedge"), 20)
    expect site.set_quota(aster, 10).status() == 200
    refusal = site.set_quota(aster, 11)
    expect refusal.status() == 409 and refusal.contains("fewer of a required native")
    expect site.owner.get("{site.path}/quotas").json_at("items")
      == `[{"species_id":1,"minimum":10,"plants":10}]`
  })
}

test "a planting that a quota needs stays until a designer lifts the quota" {
  with_server(() => {
    site = new_site()
    aster = site.add_species("Aster")
    planting = "{site.path}/plantings/{site.plant(site.add_bed(), aster, 5)}"
    quota = "{site.path}/quotas/{aster}"
    expect site.set_quota(aster, 5).status() == 200
    expect site.designer.delete(planting).status() == 409

    expect site.contractor.put(quota, `{"minimum":1}`).status() == 403
    expect site.contractor.delete(quota).status() == 403
    expect site.designer.delete(quota).status() == 204
    expect site.designer.delete(planting).status() == 204
  })
}

test "plants whose warranty has ended still count toward a quota" {
  with_server(() => {
    garden = new_garden()
    site = garden.site
    move_clock(day * 400)
    expect site.covered() == []

    expect site.set_quota(garden.aster, 6).int_at("plants") == 10
    expect obstacles(site.approve(site.ask(garden.asters, garden.sedge, 5))) == ["below_quota"]
    expect site.approve(site.ask(garden.asters, garden.sedge, 4)).status() == 200
  })
}
