import server/scenarios
import ./scenes { new_garden, new_swap, obstacles, with_server }

with scenarios

test "two natives at their minimums may trade beds, and their gains help nothing else" {
  with_server(() => {
    garden = new_garden()
    (site, ferns) = (garden.site, garden.plant_ferns())
    garden.require_natives()
    package = site.ask_together(garden.trade(ferns))
    expect site.obstacles_in(package) == [[], []]
    expect site.quotas_in(package) == [[garden.aster, 10, 10, 10], [garden.fern, 10, 10, 10]]

    lone = site.ask(garden.asters, garden.fern, 10, "2027-04-15")
    expect obstacles(site.approve(lone)) == ["below_quota"]
    expect site.obstacles_in(site.ask_together(garden.trade(ferns)[..1])) == [["below_quota"]]
  })
}

test "each request that takes a native is blocked if the package leaves too few" {
  with_server(() => {
    garden = new_garden()
    (site, ferns) = (garden.site, garden.plant_ferns())
    garden.require_natives()
    package = site.ask_together([
      new_swap(ferns, garden.aster, 6),
      new_swap(garden.asters, garden.fern, 6),
      new_swap(garden.asters, garden.sedge, 4),
    ])
    expect site.quotas_in(package) == [[garden.aster, 10, 10, 6], [garden.fern, 10, 10, 10]]
    expect site.obstacles_in(package) == [[], ["below_quota"], ["below_quota"]]
    expect site.owner.get(package).text_at("requests.1.obstacles.0.message")
      == "its package would leave 6 of a required native, whose minimum is 10"

    _ = site.set_quota(garden.aster, 7)
    expect site.obstacles_in(package) == [[], ["below_quota"], ["below_quota"]]
    _ = site.set_quota(garden.aster, 6)
    expect site.obstacles_in(package) == [[], [], []]
  })
}

test "each request on a planting is blocked if together they take more than it has" {
  with_server(() => {
    garden = new_garden()
    (site, ferns) = (garden.site, garden.plant_ferns())
    package = site.ask_together([
      new_swap(garden.asters, garden.sedge, 6),
      new_swap(ferns, garden.aster, 10),
      new_swap(garden.asters, garden.fern, 5),
    ])
    expect site.obstacles_in(package) == [["already_replaced"], [], ["already_replaced"]]
    expect site.quotas_in(package) == []
    expect site.owner.get(package).text_at("requests.0.obstacles.0.message")
      == "its package would replace 11 of a planting that has 10 left"

    withdrawn = site.end(package, :withdrawn)
    expect not withdrawn.contains("quotas") and not withdrawn.contains("obstacles")
  })
}

test "every swap counts toward the quotas as asked, even one with an obstacle" {
  with_server(() => {
    garden = new_garden()
    (site, ferns) = (garden.site, garden.plant_ferns())
    garden.require_natives()
    package = site.ask_together([
      new_swap(garden.asters, garden.fern, 12, "2072-04-15"),
      new_swap(ferns, garden.sedge, 10),
    ])
    expect site.quotas_in(package) == [[garden.aster, 10, 10, -2], [garden.fern, 10, 10, 12]]
    expect site.obstacles_in(package) == [["already_replaced", "below_quota", "date_too_far"], []]
  })
}

test "a package shows the natives that it only adds, and none that it leaves alone" {
  with_server(() => {
    garden = new_garden()
    site = garden.site
    _ = garden.plant_ferns()
    garden.require_natives()
    sedges = site.plant(garden.bed, garden.sedge, 3)
    expect site.quotas_in(site.ask_together([new_swap(sedges, garden.fern, 3)]))
      == [[garden.fern, 10, 10, 13]]
  })
}
