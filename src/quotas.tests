import server/scenarios
import ./scenes { new_site, with_server }

with scenarios

test "a quota counts its species in every bed, and can't be set above that count" {
  with_server(() => {
    site = new_site()
    aster = site.add_species("Aster")
    expect site.set_quota(aster, 1).status() == 409

    for bed in ["Border", "Pond"] { _ = site.plant(site.add_bed(bed), aster, 5) }
    _ = site.plant(site.add_bed("Drive"), site.add_species("Sedge"), 20)
    expect site.set_quota(aster, 10).status() == 200
    refusal = site.set_quota(aster, 11)
    expect refusal.status() == 409 and refusal.contains("fewer of a required native")
    expect site.owner.get("{site.path}/quotas").json_at("items")
      == `[{"species_id":1,"minimum":10,"plants":10}]`
  })
}

test "a planting that a quota needs stays until a designer lifts the quota" {
  with_server(() => {
    site = new_site()
    aster = site.add_species("Aster")
    planting = "{site.path}/plantings/{site.plant(site.add_bed(), aster, 5)}"
    quota = "{site.path}/quotas/{aster}"
    expect site.set_quota(aster, 5).status() == 200
    expect site.designer.delete(planting).status() == 409

    expect site.contractor.put(quota, `{"minimum":1}`).status() == 403
    expect site.contractor.delete(quota).status() == 403
    expect site.designer.delete(quota).status() == 204
    expect site.designer.delete(planting).status() == 204
  })
}
