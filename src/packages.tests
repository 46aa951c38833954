import json
import server/scenarios { Reply }
import ./scenes { Ending, new_garden, new_swap, package_body, with_server }

with scenarios

fn has(reply: Reply, field: Str) -> Bool { reply.body.contains("\"{field}\":") }

test "a contractor sends a package, and each swap becomes one of its requests" {
  with_server(() => {
    garden = new_garden()
    ferns = garden.plant_ferns()
    garden.require_natives()
    (site, path) = (garden.site, "{garden.site.path}/packages")
    for other in [site.designer, site.owner] {
      expect other.post(path, package_body(garden.trade(ferns))).status() == 403
    }

    lone = site.ask(garden.asters, garden.sedge, 1)
    sent = site.send(garden.trade(ferns))
    expect sent.status() == 201 and sent.text_at("status") == "pending"
    expect sent.text_at("note") == "Sold out" and not has(sent, "decided_at")
    expect sent.text_at("requested_by") == site.owner.get(lone).text_at("requested_by")
    names = [0, 1].map(i => {
      ["bed", "species", "replaced_species"].map(name => sent.text_at("requests.{i}.{name}"))
    })

    expect names == [["Border", "Fern", "Aster"], ["Shade", "Aster", "Fern"]]
    expect site.owner.get("{path}/{sent.int_at("id")}").body == sent.body

    listed = site.owner.get("{site.path}/requests")
    expect listed.int_at("items.size") == 3 and not has(site.owner.get(lone), "package_id")
    for i in [1, 2] {
      expect listed.int_at("items.{i}.package_id") == sent.int_at("id")
    }
  })
}

test "packages are listed by status and in pages, without their requests" {
  with_server(() => {
    garden = new_garden()
    (site, path) = (garden.site, "{garden.site.path}/packages")
    for _ in 0..101 {
      _ = site.ask_together([new_swap(garden.asters, garden.sedge, 1)])
    }

    first = site.owner.get("{path}?status=pending")
    expect first.int_at("items.size") == 100
    expect not has(first, "requests") and not has(first, "quotas")
    expect site.owner.get("{path}?after={first.text_at("next")}").int_at("items.size") == 1
    expect site.owner.get("{path}?status=approved").int_at("items.size") == 0
  })
}

test "a swap that would be refused alone refuses its package, and nothing is saved" {
  with_server(() => {
    (garden, park) = (new_garden(), new_garden("park"))
    (site, good) = (garden.site, new_swap(garden.asters, garden.sedge, 1))
    same = site.send([good, new_swap(garden.asters, garden.aster, 1)])
    expect same.status() == 400 and same.text_at("code") == "same_species"
    expect same.text_at("field") == "swaps[1]"

    for (status, field, bad) in [
      (404, "swaps[1]", new_swap(park.asters, garden.sedge, 1)),
      (404, "swaps[1]", new_swap(garden.asters, park.sedge, 1)),
      (400, "swaps[1].quantity", new_swap(garden.asters, garden.sedge, 0)),
      (400, "swaps[1].planted_on", new_swap(garden.asters, garden.sedge, 1, "3000-01-01")),
    ] {
      refusal = site.send([good, bad])
      alone = site.contractor.post("{site.path}/requests", json.encode(bad))
      expect refusal.status() == status and refusal.text_at("field") == field
      expect alone.status() == status and has(refusal, "code") == has(alone, "code")
    }

    for size in [0, 201] { expect site.send(List.filled(size, good)).status() == 400 }
    for list in ["packages", "requests"] {
      expect site.owner.get("{site.path}/{list}").int_at("items.size") == 0
    }
  })
}

test "a package's request can't be decided alone, and holds its planting" {
  with_server(() => {
    garden = new_garden()
    (site, ferns) = (garden.site, garden.plant_ferns())
    garden.require_natives()
    request = site.requests_in(site.ask_together(garden.trade(ferns)))[0]
    for refusal in [site.approve(request)] + Ending.all.map(ending => site.end(request, ending)) {
      expect refusal.status() == 409 and refusal.text_at("code") == "in_package"
    }

    expect site.owner.post("{request}/approve", "").status() == 403
    expect site.add_member("bo", "contractor").client.post("{request}/withdraw", "").status() == 404
    expect site.designer.delete("{site.path}/plantings/{garden.asters}").text_at("code") == "in_use"
  })
}

test "a designer rejects a package, and it keeps its requests once their plantings have gone" {
  with_server(() => {
    (garden, park) = (new_garden(), new_garden("park"))
    ferns = garden.plant_ferns()
    (site, reason) = (garden.site, `{"reason":"Too dull"}`)
    package = site.ask_together(garden.trade(ferns))
    expect park.site.designer.get(package).status() == 404
    expect site.owner.post("{package}/approve", "").status() == 403
    expect site.contractor.post("{package}/reject", reason).status() == 403
    expect site.designer.post("{package}/reject", `{"reason":" "}`).status() == 400

    rejected = site.designer.post("{package}/reject", reason)
    expect rejected.status() == 200 and rejected.body == site.owner.get(package).body
    expect rejected.text_at("rejection_reason") == "Too dull"
    site.expect_whole(package, "rejected")

    expect site.designer.delete("{site.path}/plantings/{garden.asters}").status() == 204
    shown = site.owner.get(package)
    expect shown.int_at("requests.size") == 2 and shown.text_at("requests.1.bed") == "Shade"
    expect shown.text_at("requests.0.species") == "Fern"
    for name in ["bed", "replaced_species"] {
      expect not shown.json_at("requests.0").contains(name)
    }
  })
}

test "only its author withdraws a package" {
  with_server(() => {
    garden = new_garden()
    (site, ferns) = (garden.site, garden.plant_ferns())
    garden.require_natives()
    package = site.ask_together(garden.trade(ferns))
    expect site.designer.post("{package}/withdraw", "").status() == 403
    expect site.add_member("bo", "contractor").client.post("{package}/withdraw", "").status() == 404
    site.expect_whole(package, "pending")

    withdrawn = site.contractor.post("{package}/withdraw", "")
    expect withdrawn.status() == 200 and withdrawn.body == site.owner.get(package).body
    expect withdrawn.text_at("decided_by") == withdrawn.text_at("requested_by")
    site.expect_whole(package, "withdrawn")
  })
}

test "a package ends once, and leaves other requests and packages pending" {
  with_server(() => {
    garden = new_garden()
    (site, ferns) = (garden.site, garden.plant_ferns())
    garden.require_natives()
    lone = site.ask(garden.asters, garden.sedge, 1)
    (package, other) =
      (site.ask_together(garden.trade(ferns)), site.ask_together(garden.trade(ferns)))
    ending = each(Ending.all)
    expect site.end(package, ending).status() == 200

    request = site.requests_in(package)[0]
    expect site.approve(package).text_at("code") == "already_decided"
    expect site.approve(request).text_at("code") == "in_package"
    for again in Ending.all {
      expect site.end(package, again).text_at("code") == "already_decided"
      expect site.end(request, again).text_at("code") == "in_package"
    }

    site.expect_whole(package, ending.name)
    site.expect_whole(other, "pending")
    expect site.owner.get(lone).text_at("status") == "pending"
    expect site.owner.get("{site.path}/packages?status={ending}").int_at("items.size") == 1
  })
}

test "another contractor's withdrawal gets 404 until it's decided, and never `in_package`" {
  with_server(() => {
    garden = new_garden()
    (site, bo) = (garden.site, garden.site.add_member("bo", "contractor").client)
    lone = site.ask(garden.asters, garden.sedge, 4, "2027-04-15")
    package = site.ask_together([new_swap(garden.asters, garden.sedge, 2)])
    packaged = site.requests_in(package)[0]
    for asked in [lone, package, packaged] {
      expect bo.post("{asked}/withdraw", "").status() == 404
    }

    for asked in [lone, package] { expect site.end(asked, :rejected).status() == 200 }
    for (asked, noun) in [(lone, "request"), (package, "package"), (packaged, "request")] {
      refusal = bo.post("{asked}/withdraw", "")
      expect refusal.status() == 409 and refusal.text_at("code") == "already_decided"
      expect refusal.text_at("error") == "that {noun} is already rejected"
    }

    own = site.end(packaged, :withdrawn)
    expect own.status() == 409 and own.text_at("code") == "in_package"
  })
}

test "a package's note is its own, and a swap can't have one" {
  with_server(() => {
    garden = new_garden()
    (site, path) = (garden.site, "{garden.site.path}/packages")
    swaps = [new_swap(garden.asters, garden.sedge, 4)]
    package = site.ask_together(swaps)
    shown = site.owner.get(package)
    expect shown.text_at("note") == "Sold out" and not shown.json_at("requests.0").contains("note")
    expect not has(site.owner.get(site.requests_in(package)[0]), "note")

    refusal = site.contractor.post(path, package_body(swaps).replace("}]", `,"note":"Mine"}]`))
    expect refusal.status() == 400 and refusal.text_at("field") == "swaps[0].note"
    for list in ["packages", "requests"] {
      expect site.owner.get("{site.path}/{list}").int_at("items.size") == 1
    }
  })
}
