import server/scenarios
import ./scenes { new_natives, new_swap, obstacles, with_server }

with scenarios

test "two natives at their minimums may trade beds, and their gains help nothing else" {
  with_server(() => {
    natives = new_natives()
    site = natives.site
    package = site.ask_together(natives.trade())
    expect site.obstacles_in(package) == [[], []]
    expect site.quotas_in(package) == [[natives.aster, 10, 10, 10], [natives.fern, 10, 10, 10]]

    lone = site.ask(natives.asters, natives.fern, 10, "2027-04-15")
    expect obstacles(site.approve(lone)) == ["below_quota"]
    expect site.obstacles_in(site.ask_together(natives.trade()[..1])) == [["below_quota"]]
  })
}

test "each request that takes a native is blocked if the package leaves too few" {
  with_server(() => {
    natives = new_natives()
    site = natives.site
    package = site.ask_together([
      new_swap(natives.ferns, natives.aster, 6),
      new_swap(natives.asters, natives.fern, 6),
      new_swap(natives.asters, natives.sedge, 4),
    ])
    expect site.quotas_in(package) == [[natives.aster, 10, 10, 6], [natives.fern, 10, 10, 10]]
    expect site.obstacles_in(package) == [[], ["below_quota"], ["below_quota"]]
    expect site.owner.get(package).text_at("requests.1.obstacles.0.message")
      == "its package would leave 6 of a required native, whose minimum is 10"

    _ = site.set_quota(natives.aster, 7)
    expect site.obstacles_in(package) == [[], ["below_quota"], ["below_quota"]]
    _ = site.set_quota(natives.aster, 6)
    expect site.obstacles_in(package) == [[], [], []]
  })
}

test "each request on a planting is blocked if together they take more than it has" {
  with_server(() => {
    natives = new_natives()
    site = natives.site
    natives.lift_quotas()
    package = site.ask_together([
      new_swap(natives.asters, natives.sedge, 6),
      new_swap(natives.ferns, natives.aster, 10),
      new_swap(natives.asters, natives.fern, 5),
    ])
    expect site.obstacles_in(package) == [["already_replaced"], [], ["already_replaced"]]
    expect site.quotas_in(package) == []
    expect site.owner.get(package).text_at("requests.0.obstacles.0.message")
      == "its package would replace 11 of a planting that has 10 left"

    withdrawn = site.end(package, :withdrawn)
    expect not withdrawn.contains("quotas") and not withdrawn.contains("obstacles")
  })
}

test "every swap counts toward the quotas as asked, even one with an obstacle" {
  with_server(() => {
    natives = new_natives()
    site = natives.site
    package = site.ask_together([
      new_swap(natives.asters, natives.fern, 12, "2072-04-15"),
      new_swap(natives.ferns, natives.sedge, 10),
    ])
    expect site.quotas_in(package) == [[natives.aster, 10, 10, -2], [natives.fern, 10, 10, 12]]
    expect site.obstacles_in(package) == [["already_replaced", "below_quota", "date_too_far"], []]
  })
}

test "a package shows the natives that it only adds, and none that it leaves alone" {
  with_server(() => {
    natives = new_natives()
    site = natives.site
    sedges = site.plant(natives.sun, natives.sedge, 3)
    expect site.quotas_in(site.ask_together([new_swap(sedges, natives.fern, 3)]))
      == [[natives.fern, 10, 10, 13]]
  })
}
