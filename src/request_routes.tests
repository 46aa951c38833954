import server/scenarios
import ./scenes { new_garden, obstacles, request_body, with_server }

with scenarios

test "a contractor asks for another of the project's species" {
  with_server(() => {
    (garden, other) = (new_garden("garden"), new_garden("park"))
    (site, path) = (garden.site, "{garden.site.path}/requests")
    body = request_body(garden.asters, garden.sedge, 4)
    expect site.designer.post(path, body).status() == 403
    expect site.owner.post(path, body).status() == 403
    expect site.contractor.post(path, request_body(other.asters, garden.sedge, 4)).status() == 404
    expect site.contractor.post(path, request_body(garden.asters, other.sedge, 4)).status() == 404
    expect site.contractor.post(path, request_body(garden.asters, garden.aster, 4)).status() == 400

    made = site.contractor.post(path, body)
    expect made.status() == 201 and made.text_at("status") == "pending"
    expect made.json_at("obstacles") == "[]"
    expect site.designer.get("{path}?status=pending").int_at("items.size") == 1
    expect site.designer.get("{path}?status=rejected").int_at("items.size") == 0
    expect site.designer.delete("{site.path}/plantings/{garden.asters}").text_at("code") == "in_use"
  })
}

test "a pending request shows what stands in its way now" {
  with_server(() => {
    garden = new_garden()
    site = garden.site
    request = site.ask(garden.asters, site.add_species("Oak", spread_cm: 900), 4, "2027-07-01")
    expect obstacles(site.contractor.get(request)) == ["out_of_season", "too_wide"]

    _ = site.set_quota(garden.aster, 7)
    garden.correct_bed("Lawn", spacing_cm: 900)
    expect obstacles(site.contractor.get(request)) == ["out_of_season", "below_quota"]
  })
}

test "a designer rejects a request once, with a reason that the contractor sees" {
  with_server(() => {
    garden = new_garden()
    (site, reason) = (garden.site, `{"reason":"Too dull"}`)
    request = site.ask(garden.asters, garden.sedge, 4)
    expect site.contractor.post("{request}/reject", reason).status() == 403
    expect site.designer.post("{request}/reject", `{"reason":" "}`).status() == 400
    expect site.designer.post("{request}/reject", reason).text_at("status") == "rejected"

    expect site.contractor.get(request).text_at("rejection_reason") == "Too dull"
    expect site.designer.post("{request}/reject", reason).text_at("code") == "already_decided"
    expect site.contractor.post("{request}/withdraw", "").text_at("code") == "already_decided"
  })
}

test "only its author withdraws a request" {
  with_server(() => {
    garden = new_garden()
    site = garden.site
    withdraw = "{site.ask(garden.asters, garden.sedge, 4)}/withdraw"
    expect site.designer.post(withdraw, "").status() == 403
    expect site.add_member("bo", "contractor").client.post(withdraw, "").status() == 404
    expect site.contractor.post(withdraw, "").text_at("status") == "withdrawn"
  })
}

test "`blocked` isn't a status that requests or packages are listed by" {
  with_server(() => {
    site = new_garden().site
    expect site.owner.get("{site.path}/{each("requests", "packages")}?status=blocked").status()
      == 400
  })
}
