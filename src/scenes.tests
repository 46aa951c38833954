// Helpers for tests that run the real server beside an empty database, on a simulated network and
// clock. The clock starts on 2027-03-01.
import json
import time
import server/db { Schema }
import server/scenarios { Reply, TestClient, as_user, move_clock }
import server/test_db
import ./database
import ./main

pub const admin_token: Str = "the-admin-token-for-tests"

pub fn with_server(scene: fn()) {
  test_db.run(main.main, database.Migrations.steps, settings: ["ADMIN_TOKEN={admin_token}"], scene)
}

// Sets the clock to a time such as 2027-01-06T09:00:00Z.
pub fn set_clock(to: Str) {
  move_clock((time.parse(to) else panic("a bad time")) - Clock.now())
}

// Returns each item of one of a reply's lists, to be read as a reply is.
pub fn items(reply: Reply, list: Str = "items") -> List<Reply> {
  List.filled_by(reply.int_at("{list}.size"), i => {
    Reply { end: reply.end, body: reply.json_at("{list}.{i}") }
  })
}

// ## People and projects

pub fn with_token(name: Str, token: Str) -> TestClient {
  as_user(name).with_header("authorization", "Bearer {token}")
}

pub fn admin() -> TestClient { with_token("admin", admin_token) }

pub data Person { id: Text, client: TestClient }

pub fn add_person(name: Str, role: Str) -> Person {
  body = json.object().put("name", name).put("role", role).finish()
  id = admin().post("/accounts", body).text_at("id")
  Person { id, client: with_token(name, admin().post("/accounts/{id}/token", "").text_at("token")) }
}

// A project with one person in each role.
pub data Site { path: Text, designer: TestClient, contractor: TestClient, owner: TestClient }

pub fn new_site(name: Str = "garden", warranty_months: Int = 12) -> Site {
  designer = add_person("{name} designer", "designer").client
  body = json.object().put("name", name).put("warranty_months", warranty_months).finish()
  path = "/projects/{designer.post("/projects", body).text_at("id")}"
  contractor = add_person("{name} contractor", "contractor")
  owner = add_person("{name} owner", "owner")
  for id in [contractor.id, owner.id] {
    expect designer.put("{path}/members/{id}", "").status() == 204
  }

  Site { path, designer, contractor: contractor.client, owner: owner.client }
}

pub fn Site.add_member(self, name: Str, role: Str) -> Person {
  person = add_person(name, role)
  expect @designer.put("{@path}/members/{person.id}", "").status() == 204
  person
}

// ## The design

pub fn species_body(
  name: Str,
  spread_cm: Int = 40,
  start: Str = "03-01",
  end: Str = "05-31",
) -> Text {
  json.object()
    .put("name", name)
    .put("season_start", start)
    .put("season_end", end)
    .put("spread_cm", spread_cm)
    .finish()
}

// Its season is March to May.
pub fn Site.add_species(self, name: Str, spread_cm: Int = 40) -> Int {
  @designer.post("{@path}/species", species_body(name, spread_cm)).int_at("id")
}

pub fn Site.add_all_year(self, name: Str, spread_cm: Int = 40) -> Int {
  @designer.post("{@path}/species", species_body(name, spread_cm, "01-01", "12-31")).int_at("id")
}

pub fn bed_body(name: Str, spacing_cm: Int = 60) -> Text {
  json.object().put("name", name).put("spacing_cm", spacing_cm).finish()
}

pub fn Site.add_bed(self, name: Str = "Border", spacing_cm: Int = 60) -> Int {
  @designer.post("{@path}/beds", bed_body(name, spacing_cm)).int_at("id")
}

pub fn planting_body(bed: Int, species: Int, quantity: Int, date: Str = "2027-04-01") -> Text {
  json.object()
    .put("bed_id", bed)
    .put("species_id", species)
    .put("quantity", quantity)
    .put("planted_on", date)
    .finish()
}

pub fn Site.plant(self, bed: Int, species: Int, quantity: Int, date: Str = "2027-04-01") -> Int {
  @designer.post("{@path}/plantings", planting_body(bed, species, quantity, date)).int_at("id")
}

pub fn date_body(date: Str) -> Text { json.object().put("planted_on", date).finish() }

pub fn Site.reschedule(self, planting: Int, date: Str) -> Reply {
  @designer.post("{@path}/plantings/{planting}/reschedule", date_body(date))
}

// What the owner is told is under warranty, with a line for each planting.
pub fn Site.covered(self, query: Str = "") -> List<Text> {
  items(@owner.get("{@path}/warranties{query}")).map(item => {
    (plants, species) = (item.int_at("plants"), item.text_at("species"))
    (bed, ends_on) = (item.text_at("bed"), item.text_at("ends_on"))
    "{plants} {species} in {bed} to {ends_on}"
  })
}

pub fn Site.set_quota(self, species: Int, minimum: Int) -> Reply {
  @designer.put("{@path}/quotas/{species}", json.object().put("minimum", minimum).finish())
}

// ## Requests

// What a contractor sends, alone or in a package.
pub data NewSwap is json.Json { planting_id: Int, species_id: Int, quantity: Int, planted_on: Text }

pub fn new_swap(planting: Int, species: Int, quantity: Int, date: Str = "2027-04-15") -> NewSwap {
  NewSwap { planting_id: planting, species_id: species, quantity, planted_on: date }
}

pub fn request_body(planting: Int, species: Int, quantity: Int, date: Str = "2027-05-01") -> Text {
  json.encode(new_swap(planting, species, quantity, date))
}

// Returns the new request's path.
pub fn Site.ask(
  self,
  planting: Int,
  species: Int,
  quantity: Int,
  date: Str = "2027-05-01",
) -> Text {
  reply = @contractor.post("{@path}/requests", request_body(planting, species, quantity, date))
  "{@path}/requests/{reply.int_at("id")}"
}

pub fn obstacles(reply: Reply) -> List<Text> {
  items(reply, "obstacles").map(obstacle => obstacle.text_at("code"))
}

pub fn Site.approve(self, request: Str) -> Reply { @designer.post("{request}/approve", "") }

// Asks for a swap and approves it. Returns the replacement's id.
pub fn Site.swap(
  self,
  planting: Int,
  species: Int,
  quantity: Int,
  date: Str = "2027-05-01",
) -> Int {
  @approve(@ask(planting, species, quantity, date)).int_at("replacement_id")
}

// The ways to end a request without approving it. Each is named for the status that it leaves.
pub type Ending = rejected | withdrawn

pub fn Site.end(self, request: Str, ending: Ending) -> Reply {
  match ending {
    :rejected => @designer.post("{request}/reject", `{"reason":"Too dull"}`)
    :withdrawn => @contractor.post("{request}/withdraw", "")
  }
}

// ## Packages

pub fn package_body(swaps: [NewSwap], note: Str = "Sold out") -> Text {
  json.object().put("note", note).put("swaps", swaps).finish()
}

pub fn Site.send(self, swaps: [NewSwap]) -> Reply {
  @contractor.post("{@path}/packages", package_body(swaps))
}

// Returns the new package's path.
pub fn Site.ask_together(self, swaps: [NewSwap]) -> Text {
  "{@path}/packages/{@send(swaps).int_at("id")}"
}

// The paths of a package's requests.
pub fn Site.requests_in(self, package: Str) -> List<Text> {
  items(@owner.get(package), "requests").map(request => "{@path}/requests/{request.int_at("id")}")
}

// Expects a package to have this status, and each of its requests to share its decision.
pub fn Site.expect_whole(self, package: Str, status: Str) {
  shown = json.decode<Decided>(@owner.get(package).body)
  expect shown.status == status
  for request in @requests_in(package) {
    expect json.decode<Decided>(@owner.get(request).body) == shown
  }
}

data Decided is json.Json {
  status: Text,
  decided_by: Text?,
  decided_at: Text?,
  rejection_reason: Text?,
}

// The codes of each request's obstacles. A request has to show the same when it's fetched alone.
pub fn Site.obstacles_in(self, package: Str) -> List<List<Text>> {
  shown = @owner.get(package)
  var codes = List<List<Text>>()
  for i, request in @requests_in(package) {
    alone = @owner.get(request)
    expect alone.json_at("obstacles") == shown.json_at("requests.{i}.obstacles")
    codes.push(obstacles(alone))
  }

  codes
}

// The species, the minimum, and the counts before and after, for each of a package's quotas.
pub fn Site.quotas_in(self, package: Str) -> List<List<Int>> {
  items(@owner.get(package), "quotas").map(quota => {
    ["species_id", "minimum", "before", "after"].map(field => quota.int_at(field))
  })
}

// ## The garden

// The scene that most tests start from. Its one bed, Border, has ten asters for 2027-04-01. Aster,
// sedge and fern each fit there, and are in season all year. Here and in the tests, a name such as
// `aster` is a species' id, and `asters` is a planting's.
pub data Garden { site: Site, bed: Int, aster: Int, sedge: Int, fern: Int, asters: Int }

pub fn new_garden(name: Str = "garden") -> Garden {
  site = new_site(name)
  (bed, aster) = (site.add_bed(), site.add_all_year("Aster"))
  (sedge, fern) = (site.add_all_year("Sedge"), site.add_all_year("Fern"))
  Garden { asters: site.plant(bed, aster, 10), site, bed, aster, sedge, fern }
}

// It's 2027-01-06, for tests that count years from today.
pub fn with_january_garden(scene: fn(Garden)) {
  with_server(() => {
    set_clock("2027-01-06T09:00:00Z")
    scene(new_garden())
  })
}

pub fn Garden.correct_sedge(self, spread_cm: Int = 40, start: Str = "01-01", end: Str = "12-31") {
  body = species_body("Sedge", spread_cm, start, end)
  expect @site.designer.put("{@site.path}/species/{@sedge}", body).status() == 200
}

pub fn Garden.correct_bed(self, name: Str = "Border", spacing_cm: Int = 60) {
  expect @site.designer.put("{@site.path}/beds/{@bed}", bed_body(name, spacing_cm)).status() == 200
}

// Adds ten ferns for 2027-04-01, in a second bed, Shade. Returns their planting's id.
pub fn Garden.plant_ferns(self) -> Int { @site.plant(@site.add_bed("Shade"), @fern, 10) }

// Gives aster and fern a quota of ten each, so that neither has a plant to spare.
pub fn Garden.require_natives(self) {
  for native in [@aster, @fern] { expect @site.set_quota(native, 10).status() == 200 }
}

pub fn Garden.lift_quotas(self) {
  for native in [@aster, @fern] {
    expect @site.designer.delete("{@site.path}/quotas/{native}").status() == 204
  }
}

// The asters and the ferns trade beds.
pub fn Garden.trade(self, ferns: Int) -> List<NewSwap> {
  [new_swap(@asters, @fern, 10), new_swap(ferns, @aster, 10)]
}
