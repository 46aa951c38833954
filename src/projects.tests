import tasks
import server/scenarios
import ./scenes { add_person, new_site, with_server }

with scenarios

test "only a designer starts a project, and only its members see it" {
  with_server(() => {
    (site, other) = (new_site("garden"), new_site("park"))
    body = `{"name":"Mine","warranty_months":12}`
    expect site.contractor.post("/projects", body).status() == 403
    expect site.owner.post("/projects", body).status() == 403
    expect site.designer.post("/projects", body.replace("12", "0")).status() == 400

    listed = site.owner.get("/projects")
    expect listed.int_at("items.size") == 1 and listed.text_at("items.0.name") == "garden"
    expect site.owner.get(site.path).int_at("warranty_months") == 12
    expect other.designer.get(site.path).status() == 404
  })
}

test "a designer adds and removes members, who keep their account's role" {
  with_server(() => {
    (site, bo) = (new_site(), add_person("bo", "contractor"))
    seat = "{site.path}/members/{bo.id}"
    expect site.contractor.put(seat, "").status() == 403
    for _ in 0..2 { expect site.designer.put(seat, "").status() == 204 }
    for id in ["admin", "nobody"] {
      expect site.designer.put("{site.path}/members/{id}", "").status() == 404
    }

    members = bo.client.get("{site.path}/members")
    expect members.int_at("items.size") == 4 and members.text_at("items.0.role") == "contractor"

    expect site.owner.delete(seat).status() == 403
    expect site.designer.delete(seat).status() == 204
    expect bo.client.get(site.path).status() == 404
  })
}

test "a project keeps a designer, even if two remove each other at once" {
  with_server(() => {
    site = new_site()
    first_id = site.designer.get("{site.path}/members").text_at("items.1.id")
    expect site.designer.delete("{site.path}/members/{first_id}").status() == 409

    second = site.add_member("second", "designer")
    (one, other) = simulate(
      only: [],
      () => tasks.all(
        () => site.designer.delete("{site.path}/members/{second.id}").status(),
        () => second.client.delete("{site.path}/members/{first_id}").status(),
      ),
    )
    expect [one, other].sorted() == [204, 404]
  })
}
