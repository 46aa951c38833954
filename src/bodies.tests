// A write has to use all of its body, or refuse it.
import server/scenarios { TestClient }
import server/test_db
import ./scenes { Garden, add_person, admin, new_garden, new_swap, with_server }
import ./writes { Write }

with scenarios

const two: Str = `{"quantity": 2}`

test "an approval or a withdrawal that's sent a body is refused, and decides nothing" {
  with_server(() => {
    (garden, outsider) = (new_garden(), add_person("bo", "designer").client)
    site = garden.site
    asked = if each(false, true) {
      site.ask_together([new_swap(garden.asters, garden.sedge, 4)])
    } else {
      site.ask(garden.asters, garden.sedge, 4)
    }

    for body in [two, "nonsense"] {
      expect site.designer.post("{asked}/approve", body).status() == 400
    }

    expect site.owner.post("{asked}/approve", two).status() == 403
    expect outsider.post("{asked}/approve", two).status() == 404
    expect site.contractor.post("{asked}/withdraw", two).status() == 400
    expect site.owner.get(asked).text_at("status") == "pending"
    expect site.designer.post("{asked}/approve", `{}`).status() == 200
  })
}

test "a deletion, a new member or a new token that's sent a body is refused" {
  with_server(() => {
    garden = new_garden()
    site = garden.site
    _ = site.plant(garden.bed, garden.sedge, 5)
    (bo, cy) = (site.add_member("bo", "contractor"), add_person("cy", "designer"))
    expect site.set_quota(garden.sedge, 5).status() == 200
    before = test_db.read_rows()

    for row in ["plantings/{garden.asters}", "quotas/{garden.sedge}", "members/{bo.id}"] {
      expect site.designer.call("DELETE", "{site.path}/{row}", two).status() == 400
    }

    expect admin().post("/accounts/{bo.id}/token", two).status() == 400
    expect site.designer.put("{site.path}/members/{cy.id}", `{"role": "owner"}`).status() == 400
    expect test_db.read_rows() == before
    expect bo.client.get(site.path).status() == 200 and cy.client.get(site.path).status() == 404
  })
}

// A body that works, with something more wherever it could go, and bodies of other kinds.
fn with_more(body: Str) -> List<Text> {
  object = if body.is_empty() { `{}` } else { body }
  var bodies: List<Text> = ["nonsense", "quantity=2", "null", "2", " ", "[{object}]", "{object} 2"]
  for at, byte in object.bytes {
    if byte != '{' { continue }
    (before, after) = (object[..at + 1], object[at + 1..])
    if after.starts_with("}") {
      bodies.push("{before}\"colour\":null{after}")
    } else {
      bodies.push("{before}\"colour\":null,{after}")

      // Its first field is there twice.
      bodies.push("{before}{after.cut(':').0}:1,{after}")
    }
  }

  bodies
}

// Who is calling is judged before what they've sent.
fn expect_others_refused(write: Write, garden: Garden, outsider: TestClient, body: Str) {
  if not write.route.contains("…") { return }
  for (client, status) in [(garden.site.owner, 403), (outsider, 404)] {
    expect Write { ..write, client }.send(garden, body).status() == status
  }
}

test "no write succeeds, or saves anything, with more in its body than it takes" {
  with_server(() => {
    (garden, outsider) = (new_garden(), add_person("bo", "designer").client)
    nothing = each("", `{}`, "\{ }\n")
    for write in writes.every_write(garden) {
      before = test_db.read_rows()
      for body in with_more(write.body) { expect write.send(garden, body).status() == 400 }
      expect test_db.read_rows() == before
      expect_others_refused(write, garden, outsider, two)

      body = if write.body.is_empty() { nothing } else { write.body }
      expect write.send(garden, body).status() is 200 | 201 | 204
    }
  })
}

test "a body that's too large gets 413 from each write, once its caller has been judged" {
  with_server(() => {
    (garden, outsider) = (new_garden(), add_person("bo", "designer").client)
    (all_writes, too_large) = (writes.every_write(garden), two.pad_end(65_537))
    before = test_db.read_rows()
    for write in all_writes {
      expect write.send(garden, too_large).status() == 413
      expect_others_refused(write, garden, outsider, too_large)
    }

    expect test_db.read_rows() == before
  })
}
