// Tests of the whole server. Those of one feature are beside its module.
import server/access_test { Customer }
import server/request_search
import server/scenarios { anonymous }
import ./scenes { Ending, new_garden, new_swap, with_server }

with scenarios

// A project whose requests and packages have been approved, rejected and withdrawn, with more of
// each still to decide. The tests below send the other changes themselves, such as a rescheduling.
fn set_up_project(name: Str) -> Customer {
  garden = new_garden(name)
  site = garden.site
  spare = site.add_member("{name} spare", "designer")
  fern = site.add_species("{name} fern")
  ferns = site.plant(site.add_bed("{name} pond"), fern, 2)
  _ = site.set_quota(garden.aster, 6)
  _ = site.swap(garden.asters, garden.sedge, 2)
  _ = site.designer.post("{site.ask(garden.asters, fern, 1)}/reject", `{"reason":"No"}`)
  _ = site.contractor.post("{site.ask(garden.asters, fern, 1)}/withdraw", "")
  for _ in 0..2 { _ = site.ask(garden.asters, fern, 2) }
  trade = [new_swap(garden.asters, fern, 1), new_swap(ferns, garden.aster, 1)]
  for ending in Ending.all { _ = site.end(site.ask_together(trade), ending) }
  _ = site.approve(site.ask_together(trade))
  for _ in 0..2 { _ = site.ask_together(trade) }

  Customer {
    people: [site.designer, site.contractor, site.owner],
    staff: [scenes.admin()],
    staff_only: ["/accounts/*"],
    refused: [
      (site.owner, "POST PUT DELETE /projects/*"),
      (
        site.contractor,
        "POST PUT DELETE /projects/* except /projects/:project/requests /projects/:project/requests/:id/withdraw /projects/:project/packages /projects/:project/packages/:id/withdraw",
      ),
    ],
    leavers: [
      (spare.client, site.designer.new_request("DELETE", "{site.path}/members/{spare.id}", "")),
    ],
  }
}

// This finds each route by itself, including any that's added later.
test "each route keeps projects apart, and each role to its own work" {
  set_time_limit(10m)
  access_test.run(with_server, set_up_project, [
    // A designer may add any account whose id they've been given.
    :shared_input("PUT /projects/:project/members/:account_id", "account_id"),

    // The admin's call would sign the set-up's people out. accounts.tests covers it.
    :untested("POST /accounts/:id/token"),
  ])
}

test "no run of requests gets a 500" (seed: request_search.Seed) {
  set_time_limit(10m)
  request_search.run(with_server, seed, set_up_project)
}

test "the health check needs no token" {
  with_server(() => { expect anonymous().get("/healthz").status() == 200 })
}
