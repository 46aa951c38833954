import server/scenarios
import ./scenes { new_site, planting_body, with_server }

with scenarios

test "a designer enters a planting, and removes one that was a mistake" {
  with_server(() => {
    site = new_site()
    id = site.plant(site.add_bed(), site.add_species("Aster"), 10)
    path = "{site.path}/plantings/{id}"
    expect site.contractor.get(path).int_at("remaining") == 10
    expect site.contractor.delete(path).status() == 403
    expect site.designer.delete(path).status() == 204
    expect site.owner.get("{site.path}/plantings").int_at("items.size") == 0
    expect site.covered() == []
  })
}

test "a planting needs its own project's bed and species, some plants, and a likely date" {
  with_server(() => {
    (site, other) = (new_site("garden"), new_site("park"))
    (path, bed, aster) = ("{site.path}/plantings", site.add_bed(), site.add_species("Aster"))
    expect site.contractor.post(path, planting_body(bed, aster, 1)).status() == 403
    expect site.designer.post(path, planting_body(other.add_bed(), aster, 1)).status() == 404
    expect site.designer.post(path, planting_body(bed, other.add_species("Oak"), 1)).status() == 404
    expect site.designer.post(path, planting_body(bed, aster, 0)).status() == 400
    for date in ["0000-01-01", "9999-12-31", "2027-02-29"] {
      expect site.designer.post(path, planting_body(bed, aster, 1, date)).status() == 400
    }
  })
}
