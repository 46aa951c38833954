// A write that's sent again with the same Idempotency-Key.
import tasks
import server/scenarios { Reply, TestClient, day, move_clock }
import server/test_db
import ./scenes {
  Garden, add_person, items, new_garden, new_site, obstacles, package_body, request_body,
  with_server,
}
import ./writes { Write }

with scenarios

fn keyed(client: TestClient) -> TestClient { client.with_header("idempotency-key", "once") }

test "a refused approval is judged afresh, and one that worked gets its first reply" {
  with_server(() => {
    garden = new_garden()
    site = garden.site
    approve = "{site.ask(garden.asters, garden.sedge, 4)}/approve"
    _ = site.set_quota(garden.aster, 7)
    for _ in 0..2 {
      expect obstacles(keyed(site.designer).post(approve, "")) == ["below_quota"]
    }

    expect site.designer.delete("{site.path}/quotas/{garden.aster}").status() == 204
    (first, repeat) =
      (keyed(site.designer).post(approve, ""), keyed(site.designer).post(approve, ""))
    expect first.status() == 200 and repeat.status() == 200 and repeat.body == first.body

    // Once the key has lapsed, the request's own status keeps it from being carried out again.
    move_clock(day * 2)
    expect keyed(site.designer).post(approve, "").text_at("code") == "already_decided"
    expect site.covered() == ["6 Aster in Border to 2028-04-01", "4 Sedge in Border to 2028-05-01"]
  })
}

test "a request that's sent twice at once is saved once, and its key is good for no other" {
  with_server(() => {
    garden = new_garden()
    (contractor, path) = (keyed(garden.site.contractor), "{garden.site.path}/requests")
    body = request_body(garden.asters, garden.sedge, 4)
    replies = simulate(only: [], () => tasks.map_index(2, _ => contractor.post(path, body)))
    expect replies.all(reply => reply.status() == 201 and reply.body == replies[0].body)

    other = contractor.post(path, request_body(garden.asters, garden.sedge, 5))
    expect other.status() == 409 and other.text_at("code") == "key_reused"
    expect contractor.get(path).int_at("items.size") == 1
  })
}

test "a repeat shows nothing that's been deleted, and nothing to a member who's been removed" {
  with_server(() => {
    garden = new_garden()
    (site, path) = (garden.site, "{garden.site.path}/plantings")
    (bo, body) =
      (site.add_member("bo", "designer"), scenes.planting_body(garden.bed, garden.sedge, 3))
    id = keyed(site.designer).post(path, body).int_at("id")
    expect keyed(bo.client).post(path, body).int_at("id") != id  // Each account has its own keys.

    expect site.designer.delete("{path}/{id}").status() == 204
    expect keyed(site.designer).post(path, body).text_at("code") == "already_done"
    expect site.designer.delete("{site.path}/members/{bo.id}").status() == 204
    expect keyed(bo.client).post(path, body).text_at("code") == "already_done"
    expect site.owner.get(path).int_at("items.size") == 2
  })
}

test "a package that's sent twice at once is saved once" {
  with_server(() => {
    garden = new_garden()
    ferns = garden.plant_ferns()
    garden.require_natives()
    (contractor, path) = (keyed(garden.site.contractor), garden.site.path)
    body = package_body(garden.trade(ferns))
    replies =
      simulate(only: [], () => tasks.map_index(2, _ => contractor.post("{path}/packages", body)))
    expect replies.all(reply => reply.status() == 201 and reply.body == replies[0].body)
    expect contractor.get("{path}/requests").int_at("items.size") == 2
  })
}

test "a package's decision gets its first reply again, and a blocked one is judged afresh" {
  with_server(() => {
    garden = new_garden()
    (site, ferns) = (garden.site, garden.plant_ferns())
    garden.require_natives()
    package = site.ask_together(garden.trade(ferns)[..1])
    expect obstacles(keyed(site.designer).post("{package}/approve", "")) == ["below_quota"]
    garden.lift_quotas()

    (client, verb, body) = each(
      (site.designer, "approve", ""),
      (site.designer, "reject", `{"reason":"Too dull"}`),
      (site.contractor, "withdraw", ""),
    )

    first = keyed(client).post("{package}/{verb}", body)
    repeat = keyed(client).post("{package}/{verb}", body)
    expect first.status() == 200 and repeat.status() == 200 and repeat.body == first.body
  })
}

// ## What has since been undone

fn expect_already_done(reply: Reply) {
  expect reply.status() == 409 and reply.text_at("code") == "already_done"
  expect reply.header("x-already-done") == "1"
}

test "a quota that's resent after it was deleted is already done, until there's one again" {
  with_server(() => {
    garden = new_garden()
    (site, quotas) = (garden.site, "{garden.site.path}/quotas")
    (designer, quota) = (keyed(site.designer), "{quotas}/{garden.aster}")
    first = designer.put(quota, `{"minimum":5}`)
    expect site.designer.delete(quota).status() == 204
    expect_already_done(designer.put(quota, `{"minimum":5}`))
    expect site.owner.get(quotas).int_at("items.size") == 0

    expect site.set_quota(garden.aster, 7).status() == 200
    repeat = designer.put(quota, `{"minimum":5}`)
    expect repeat.status() == 200 and repeat.body == first.body
    expect site.owner.get(quotas).int_at("items.0.minimum") == 7
  })
}

test "adding a member, resent after they were removed, is already done" {
  with_server(() => {
    (site, bo) = (new_site(), add_person("bo", "contractor"))
    seat = "{site.path}/members/{bo.id}"
    expect keyed(site.designer).put(seat, "").status() == 204
    expect site.designer.delete(seat).status() == 204
    expect_already_done(keyed(site.designer).put(seat, ""))
    expect bo.client.get(site.path).status() == 404
  })
}

test "creating a project, resent after its creator was removed, is already done" {
  with_server(() => {
    (dana, bo) = (add_person("dana", "designer"), add_person("bo", "designer"))
    body = `{"name":"Elm Street","warranty_months":12}`
    members = "/projects/{keyed(dana.client).post("/projects", body).text_at("id")}/members"
    expect dana.client.put("{members}/{bo.id}", "").status() == 204
    expect bo.client.delete("{members}/{dana.id}").status() == 204

    expect_already_done(keyed(dana.client).post("/projects", body))
    expect test_db.rows("select id from project").size == 1
  })
}

test "a repeat that meets its caller's removal gets its first reply, or is already done" {
  with_server(() => {
    garden = new_garden()
    (site, bo) = (garden.site, garden.site.add_member("bo", "designer"))
    quota = "{site.path}/quotas/{garden.aster}"
    first = keyed(bo.client).put(quota, `{"minimum":5}`)
    (repeat, removal) = simulate(
      only: [],
      () => tasks.all(
        () => keyed(bo.client).put(quota, `{"minimum":5}`),
        () => site.designer.delete("{site.path}/members/{bo.id}"),
      ),
    )

    expect removal.status() == 204
    if repeat.body != first.body { expect_already_done(repeat) }
  })
}

test "a quota that's sent twice at once gets the same reply twice" {
  with_server(() => {
    garden = new_garden()
    (designer, quota) = (keyed(garden.site.designer), "{garden.site.path}/quotas/{garden.aster}")
    replies =
      simulate(only: [], () => tasks.map_index(2, _ => designer.put(quota, `{"minimum":5}`)))
    expect replies.all(reply => reply.status() == 200 and reply.body == replies[0].body)
  })
}

// ## Every route

data Done { write: Write, first: Reply }

// Sends each write under a key of its own. A call for a new token ignores its key.
fn do_every_write(garden: Garden) -> List<Done> {
  var done = List<Done>()
  for at, plain in writes.every_write(garden) {
    if plain.route == "POST /accounts/:id/token" { continue }
    write = Write { ..plain, client: plain.client.with_header("idempotency-key", "key-{at}") }
    first = write.send(garden, write.body)
    expect first.status() is 200 | 201 | 204
    done.push(Done { write, first })
  }

  done
}

fn Done.expect_repeat(self, garden: Garden, is_gone: Bool) {
  before = test_db.read_rows()
  repeat = @write.send(garden, @write.body)
  expect test_db.read_rows() == before
  if is_gone {
    expect_already_done(repeat)
  } else {
    expect repeat.status() == @first.status() and repeat.body == @first.body
  }
}

// The path of the row that it added or changed.
fn Done.row(self, garden: Garden) -> Text {
  path = @write.path(garden)
  if @write.id.is_empty() { return "{path}/{@first.text_at("id")}" }
  if @write.method() == "POST" { copy path.cut_last('/').0 } else { path }
}

test "each repeat gets its first reply just while its row is there, and changes nothing" {
  with_server(() => {
    garden = new_garden()
    designer = garden.site.designer
    var deleted = 0
    for done in do_every_write(garden) {
      done.expect_repeat(garden, is_gone: false)
      if designer.delete(done.row(garden)).status() != 204 { continue }
      deleted += 1
      done.expect_repeat(garden, is_gone: true)

      if done.write.method() == "PUT" {
        expect designer.put(done.row(garden), done.write.body).status() is 200 | 204
        done.expect_repeat(garden, is_gone: false)
      }
    }

    expect deleted == 4  // a member, two plantings and a quota
  })
}

test "each repeat gets its first reply just while its caller is on the project" {
  with_server(() => {
    garden = new_garden()
    (site, bo) = (garden.site, add_person("bo", "designer"))
    all_done = do_every_write(garden)

    // Bo joins the garden and the project that was created, and can then remove the others.
    var seats = List<Text>()
    for project in ids_in(site.designer.get("/projects")) {
      members = "/projects/{project}/members"
      seats += ids_in(site.designer.get(members)).map(id => "{members}/{id}")
      expect site.designer.put("{members}/{bo.id}", "").status() == 204
    }

    for seat in seats { expect bo.client.delete(seat).status() == 204 }
    for done in all_done {
      done.expect_repeat(garden, is_gone: done.write.client.name != "admin")
    }

    for seat in seats { expect bo.client.put(seat, "").status() == 204 }
    for done in all_done { done.expect_repeat(garden, is_gone: false) }
  })
}

fn ids_in(listed: Reply) -> List<Text> { items(listed).map(item => item.text_at("id")) }
