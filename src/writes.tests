// A call that works for each route that writes, for tests of what has to hold for all of them.
import server/scenarios { Reply, TestClient, served_routes }
import ./scenes {
  Garden, add_person, admin, date_body, new_swap, package_body, planting_body, request_body,
  species_body,
}

// `body` has every field that the route takes, and is empty if it takes none.
pub data Write { client: TestClient, route: Text, id: Text, body: Text }

// Each has its own row to work on, so they succeed in any order.
pub fn every_write(garden: Garden) -> List<Write> {
  (site, admin) = (garden.site, admin())
  (designer, contractor) = (site.designer, site.contractor)
  (guest, leaver) = (add_person("guest", "owner").id, site.add_member("leaver", "owner").id)
  (ferns, spare) = (site.plant(garden.bed, garden.fern, 1), site.plant(garden.bed, garden.sedge, 1))
  expect site.set_quota(garden.fern, 1).status() == 200
  for _ in 0..3 { _ = site.ask(garden.asters, garden.sedge, 1) }
  for _ in 0..3 {
    _ = site.ask_together([new_swap(garden.asters, garden.sedge, 1)])
  }

  bed = `{"name":"Pond","spacing_cm":60}`
  noted = request_body(garden.asters, garden.sedge, 4).replace("}", `,"note":"Sold out"}`)
  (package, reason) =
    (package_body([new_swap(garden.asters, garden.sedge, 4)]), `{"reason":"Dull"}`)
  writes = [
    (admin, "POST /accounts", "", `{"name":"Bo","role":"owner"}`),
    (admin, "POST /accounts/:id/token", guest, ""),
    (designer, "POST /projects", "", `{"name":"Park","warranty_months":12}`),
    (designer, "PUT …/members/:account_id", guest, ""),
    (designer, "DELETE …/members/:account_id", leaver, ""),
    (designer, "POST …/beds", "", bed),
    (designer, "PUT …/beds/:id", "{garden.bed}", bed),
    (designer, "POST …/species", "", species_body("Phlox")),
    (designer, "PUT …/species/:id", "{garden.aster}", species_body("Daisy")),
    (designer, "POST …/plantings", "", planting_body(garden.bed, garden.aster, 1)),
    (designer, "POST …/plantings/:id/reschedule", "{ferns}", date_body("2027-04-02")),
    (designer, "DELETE …/plantings/:id", "{spare}", ""),
    (designer, "PUT …/quotas/:species_id", "{garden.aster}", `{"minimum":1}`),
    (designer, "DELETE …/quotas/:species_id", "{garden.fern}", ""),
    (contractor, "POST …/requests", "", noted),
    (designer, "POST …/requests/:id/approve", "1", ""),
    (designer, "POST …/requests/:id/reject", "2", reason),
    (contractor, "POST …/requests/:id/withdraw", "3", ""),
    (contractor, "POST …/packages", "", package),
    (designer, "POST …/packages/:id/approve", "1", ""),
    (designer, "POST …/packages/:id/reject", "2", reason),
    (contractor, "POST …/packages/:id/withdraw", "3", ""),
  ].map(((client, route, id, body)) => Write { client, route, id, body })

  // A route that's added later has to be listed.
  served = served_routes().filter(((method, _)) => method is not "GET" | "HEAD")
  expect Set.of(served.map(((method, pattern)) => "{method} {pattern}"))
    == Set.of(writes.map(write => write.route.replace("…", "/projects/:project")))
  writes
}

pub fn Write.method(self) -> Str { @route.cut(' ').0 }

pub fn Write.path(self, garden: Garden) -> Text {
  pattern = @route.cut(' ').1 else panic("a route has a path")
  parts = pattern.split('/').map(part => {
    if part.starts_with(":") { copy @id } else { part.replace("…", garden.site.path) }
  })

  parts.join("/")
}

pub fn Write.send(self, garden: Garden, body: Str) -> Reply {
  @client.call(@method(), @path(garden), body)
}
