import server/scenarios { anonymous }
import ./scenes { add_person, admin, with_server }

with scenarios

test "only the admin hands out tokens, and a new token ends the last one" {
  with_server(() => {
    dana = add_person("dana", "designer")
    expect anonymous().get("/accounts").status() == 401
    expect dana.client.get("/accounts").status() == 403
    expect dana.client.post("/accounts", `{"name":"bo","role":"owner"}`).status() == 403
    expect dana.client.post("/accounts/{dana.id}/token", "").status() == 403

    expect admin().get("/accounts").json_at("items") == `[{"id":2,"name":"dana","role":"designer"}]`
    expect admin().post("/accounts/{dana.id}/token", "").status() == 201
    expect dana.client.get("/accounts").status() == 401
  })
}

test "the setting is the only way to be the admin" {
  with_server(() => {
    expect admin().post("/accounts", `{"name":"bo","role":"admin"}`).status() == 400
    expect admin().post("/accounts/1/token", "").status() == 404
  })
}
