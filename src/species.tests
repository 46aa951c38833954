import server/scenarios
import ./scenes { new_garden, new_site, species_body, with_server }

with scenarios

test "a designer enters and corrects a species, which every member sees" {
  with_server(() => {
    site = new_site()
    path = "{site.path}/species"
    id = site.add_species("Aster", spread_cm: 45)
    corrected = species_body("Aster", 50, "11-01", "02-29")
    expect site.contractor.post(path, species_body("Sedge")).status() == 403
    expect site.contractor.put("{path}/{id}", corrected).status() == 403
    expect new_site("park").designer.put("{path}/{id}", corrected).status() == 404
    expect site.designer.put("{path}/{id}", corrected).status() == 200

    expect site.owner.get(path).json_at("items")
      == `[{"id":1,"name":"Aster","season_start":"11-01","season_end":"02-29","spread_cm":50}]`
  })
}

test "a species needs a real season, a spread, and a name that's new to its project" {
  with_server(() => {
    site = new_site()
    path = "{site.path}/species"
    for body in [species_body(" "), species_body("Aster", 0), species_body("Aster", 9, "02-30")] {
      expect site.designer.post(path, body).status() == 400
    }

    _ = site.add_species("Aster")
    expect site.designer.post(path, species_body("ASTER ")).status() == 409
    _ = new_site("park").add_species("Aster")
  })
}

test "a renamed species keeps its history and its quota, and can't take another's name" {
  with_server(() => {
    garden = new_garden()
    (site, aster) = (garden.site, "{garden.site.path}/species/{garden.aster}")
    expect site.set_quota(garden.aster, 6).status() == 200
    expect site.approve(site.ask(garden.asters, garden.sedge, 4, "2027-04-15")).status() == 200
    expect site.designer.put(aster, species_body("Wood aster", 40, "01-01", "12-31")).status()
      == 200

    covered = site.owner.get("{site.path}/warranties")
    for field in ["replaced_species", "original_species"] {
      expect covered.text_at("items.1.{field}") == "Wood aster"
    }

    expect site.owner.get("{site.path}/quotas").json_at("items")
      == `[{"species_id":1,"minimum":6,"plants":6}]`
    expect site.designer.put(aster, species_body("SEDGE")).status() == 409
    expect site.designer.post("{site.path}/species", species_body("Wood  aster")).status() == 201
  })
}
