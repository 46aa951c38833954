import server/scenarios { anonymous }
import ./scenes { add_person, admin, with_server }

with scenarios

test "only the admin hands out tokens, and a new token ends the last one" {
  with_server(() => {
    dana = add_person("dana", "designer")
    expect anonymous().get("/accounts").status() == 401
    expect dana.client.get("/accounts").status() == 403
    expect dana.client.post("/accounts", `{"name":"bo","role":"owner"}`).status() == 403
    expect dana.client.post("/accounts/{dana.id}/token", "").status() == 403

    listed = admin().get("/accounts")
    expect listed.int_at("items.size") == 1 and listed.text_at("items.0.id") == dana.id
    expect admin().post("/accounts/{dana.id}/token", "").status() == 201
    expect dana.client.get("/accounts").status() == 401
  })
}

test "the setting is the only way to be the admin" {
  with_server(() => {
    expect admin().post("/accounts", `{"name":"bo","role":"admin"}`).status() == 400
    expect admin().post("/accounts/admin/token", "").status() == 404
  })
}
