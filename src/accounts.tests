import tasks
import server/scenarios { Reply, anonymous, wait }
import ./scenes { Person, add_person, admin, new_garden, request_body, with_server }

with scenarios

test "only the admin hands out tokens, and a new token ends the last one" {
  with_server(() => {
    dana = add_person("dana", "designer")
    expect anonymous().get("/accounts").status() == 401
    expect dana.client.get("/accounts").status() == 403
    expect dana.client.post("/accounts", `{"name":"bo","role":"owner"}`).status() == 403
    expect dana.client.post("/accounts/{dana.id}/token", "").status() == 403

    listed = admin().get("/accounts")
    expect listed.int_at("items.size") == 1 and listed.text_at("items.0.id") == dana.id
    expect admin().post("/accounts/{dana.id}/token", "").status() == 201
    expect dana.client.get("/accounts").status() == 401
  })
}

test "the setting is the only way to be the admin" {
  with_server(() => {
    expect admin().post("/accounts", `{"name":"bo","role":"admin"}`).status() == 400
    expect admin().post("/accounts/admin/token", "").status() == 404
  })
}

// The admin replaces this person's token after their write has signed in, and before its body has
// arrived.
fn post_as_token_ends(person: Person, path: Str, body: Str) -> Reply {
  (reply, _) = tasks.all(
    () => person.client.with_slow_body(1s).post(path, body),
    () => {
      wait(700ms)
      expect admin().post("/accounts/{person.id}/token", "").status() == 201
    },
  )
  reply
}

test "a write that's under way when its token ends isn't saved" {
  with_server(() => {
    garden = new_garden()
    site = garden.site
    request = site.ask(garden.asters, garden.sedge, 4)
    (role, path, body) = each(
      ("designer", "{request}/approve", `{        }`),
      ("contractor", "{site.path}/requests", request_body(garden.asters, garden.sedge, 1)),
      ("designer", "/projects", `{"name":"Mine","warranty_months":12}`),
    )

    expect post_as_token_ends(site.add_member("bo", role), path, body).status() == 401
    expect site.owner.get(request).text_at("status") == "pending"
    expect site.owner.get("{site.path}/requests").int_at("items.size") == 1
  })
}

test "a request that's still pending when a token ends is never approved with it" {
  with_server(() => {
    garden = new_garden()
    site = garden.site
    (bo, request) = (site.add_member("bo", "designer"), site.ask(garden.asters, garden.sedge, 4))
    (approval, status_as_token_ended) = simulate(
      only: [],
      () => tasks.all(
        () => bo.client.post("{request}/approve", ""),
        () => {
          expect admin().post("/accounts/{bo.id}/token", "").status() == 201
          site.owner.get(request).text_at("status")
        },
      ),
    )
    expect approval.status() == if status_as_token_ended == "pending" { 401 } else { 200 }
    expect site.owner.get(request).text_at("status") == status_as_token_ended
  })
}
