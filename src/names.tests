// Text that people write.
import json
import server/scenarios { Reply, TestClient, checkpoint, served_routes }
import ./scenes {
  Garden, admin, new_garden, package_body, planting_body, request_body, species_body, turn,
  with_server,
}

with scenarios

fn expect_nul_refused(field: Str, send: fn() -> Reply) {
  since = checkpoint()
  refusal = send()
  expect refusal.status() == 400 and refusal.text_at("field") == field
  expect refusal.text_at("error").contains("NUL")
  expect not since.was_logged("postgres")
}

test "a name, a note or a reason with a NUL gets a refusal that says so" {
  with_server(() => {
    garden = new_garden()
    site = garden.site
    expect_nul_refused(
      "name",
      () => site.designer.post("{site.path}/species", species_body("Fe\0rn")),
    )

    noted = request_body(garden.asters, garden.sedge, 4).replace("}", `,"note":"Sold\u0000out"}`)
    expect_nul_refused("note", () => site.contractor.post("{site.path}/requests", noted))

    request = site.ask(garden.asters, garden.sedge, 4)
    expect_nul_refused(
      "reason",
      () => site.designer.post("{request}/reject", `{"reason":"No\u0000"}`),
    )
    expect site.owner.get(request).text_at("status") == "pending"
  })
}

// A call that works, with every field that its route takes.
data Sample { client: TestClient, route: Text, body: Text }

fn samples(garden: Garden) -> List<Sample> {
  (designer, contractor) = (garden.site.designer, garden.site.contractor)
  bed = `{"name":"Pond","spacing_cm":60}`
  noted = request_body(garden.asters, garden.sedge, 4).replace("}", `,"note":"Sold out"}`)
  package = package_body([turn(4, garden.asters, garden.sedge)])
  [
    (admin(), "POST /accounts", `{"name":"Bo","role":"owner"}`),
    (designer, "POST /projects", `{"name":"Park","warranty_months":12}`),
    (designer, "POST /projects/:project/beds", bed),
    (designer, "PUT /projects/:project/beds/:id", bed),
    (designer, "POST /projects/:project/species", species_body("Fern")),
    (designer, "PUT /projects/:project/species/:id", species_body("Daisy")),
    (designer, "POST /projects/:project/plantings", planting_body(garden.bed, garden.aster, 1)),
    (designer, "POST /projects/:project/plantings/:id/reschedule", `{"planted_on":"2027-04-02"}`),
    (designer, "PUT /projects/:project/quotas/:species_id", `{"minimum":1}`),
    (contractor, "POST /projects/:project/requests", noted),
    (designer, "POST /projects/:project/requests/:id/reject", `{"reason":"Too dull"}`),
    (contractor, "POST /projects/:project/packages", package),
    (designer, "POST /projects/:project/packages/:id/reject", `{"reason":"Too dull"}`),
  ].map(((client, route, body)) => Sample { client, route, body })
}

const routes_with_no_body: List<Text> = [
  "POST /accounts/:id/token",
  "PUT /projects/:project/members/:account_id",
  "POST /projects/:project/requests/:id/approve",
  "POST /projects/:project/requests/:id/withdraw",
  "POST /projects/:project/packages/:id/approve",
  "POST /projects/:project/packages/:id/withdraw",
]

// It's sent to the first row of each table.
fn Sample.send(self, garden: Garden, body: Str) -> Reply {
  (method, pattern) = @route.cut(' ')
  path = (pattern else panic("a route has a path"))
    .replace("/projects/:project", garden.site.path)
    .replace(":species_id", "1")
    .replace(":id", "1")
  @client.call(method, path, body)
}

test "no route passes the database a text that it can't store" {
  with_server(() => {
    garden = new_garden()

    // A route that's added later has to be listed.
    writes = served_routes().filter(((method, _)) => method is "POST" | "PUT" | "PATCH")
    expect Set.of(writes.map(((method, pattern)) => "{method} {pattern}"))
      == Set.of(samples(garden).map(sample => copy sample.route) + routes_with_no_body)

    since = checkpoint()
    for sample in samples(garden) {
      parsed = json.parse(sample.body)
      for field in parsed.root().entries() {
        text = field.value.as_text() else continue
        for spoiled in ["\0", "\0{text}", "{text}\0", "{text}\0{text}"] {
          refusal = sample.send(garden, sample.body.replace(json.quote(text), json.quote(spoiled)))
          expect refusal.status() == 400 and refusal.text_at("field") == field.name
        }
      }

      expect sample.send(garden, sample.body).status() is 200 | 201
    }

    expect not since.was_logged("postgres")
  })
}
