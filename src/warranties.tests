import server/scenarios { day, move_clock }
import ./scenes { new_site, with_server }

test "an owner sees which plants are covered in which beds, through their last day" with scenarios {
  with_server(() => {
    site = new_site()
    (border, pond) = (site.add_bed("Border"), site.add_bed("Pond"))
    _ = site.plant(border, site.add_species("Aster"), 10, "2026-03-01")
    _ = site.plant(pond, site.add_species("Sedge"), 4, "2027-04-01")
    expect site.covered() == ["10 Aster in Border to 2027-03-01", "4 Sedge in Pond to 2028-04-01"]
    expect site.covered("?bed_id={border}") == ["10 Aster in Border to 2027-03-01"]

    move_clock(day)
    expect site.covered() == ["4 Sedge in Pond to 2028-04-01"]
  })
}

test "the warranty follows a chain of swaps, and remembers where it began" with scenarios {
  with_server(() => {
    garden = scenes.new_garden()
    site = garden.site
    sedges = site.swap(garden.asters, garden.sedge, 10)
    ferns = site.swap(sedges, garden.fern, 10, "2027-05-20")
    expect site.covered() == ["10 Fern in Border to 2028-05-20"]

    // This one is dated earlier, so it keeps the cover that it took over.
    _ = site.swap(ferns, garden.sedge, 3, "2026-03-01")
    expect site.covered() == ["7 Fern in Border to 2028-05-20", "3 Sedge in Border to 2028-05-20"]

    listed = site.owner.get("{site.path}/warranties")
    expect listed.int_at("items.1.replaced_id") == ferns
    expect listed.text_at("items.1.replaced_species") == "Fern"
    expect listed.int_at("items.1.original_id") == garden.asters
    expect listed.text_at("items.1.original_species") == "Aster"
  })
}

test "a swap restarts a warranty that had ended, for the new plants alone" with scenarios {
  with_server(() => {
    garden = scenes.new_garden()
    site = garden.site
    move_clock(day * 400)  // to 2028-04-04
    expect site.covered() == []

    expect site.approve(site.ask(garden.asters, garden.sedge, 4, "2028-04-10")).status() == 200
    expect site.covered() == ["4 Sedge in Border to 2029-04-10"]

    // The term runs from the planting date, so late paperwork brings no cover back.
    expect site.approve(site.ask(garden.asters, garden.sedge, 1, "2027-04-03")).status() == 200
    expect site.covered() == ["4 Sedge in Border to 2029-04-10"]
  })
}

test "each project's own term applies to its plantings and their replacements" with scenarios {
  with_server(() => {
    (_, site) = (new_site("garden"), new_site("park", warranty_months: 18))
    asters = site.plant(site.add_bed(), site.add_species("Aster"), 10, "2027-03-31")
    _ = site.swap(asters, site.add_species("Sedge"), 4, "2027-05-01")
    expect site.covered() == ["6 Aster in Border to 2028-09-30", "4 Sedge in Border to 2028-11-01"]
  })
}

test "another project's bed has nothing under warranty" with scenarios {
  with_server(() => {
    (site, park) = (scenes.new_garden("garden").site, scenes.new_garden("park"))
    listed = site.owner.get("{site.path}/warranties?bed_id={park.bed}")
    expect listed.status() == 200 and listed.int_at("items.size") == 0
  })
}
