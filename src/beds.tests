import server/scenarios
import ./scenes { new_site, with_server }

with scenarios

test "a designer enters and corrects a bed, which every member sees" {
  with_server(() => {
    (site, other) = (new_site("garden"), new_site("park"))
    (path, id) = ("{site.path}/beds", site.add_bed("Border", spacing_cm: 60))
    body = `{"name":"Front","spacing_cm":45}`
    expect site.contractor.post(path, body).status() == 403
    expect site.contractor.put("{path}/{id}", body).status() == 403
    expect other.designer.put("{other.path}/beds/{id}", body).status() == 404
    expect site.designer.put("{path}/{id}", body.replace("45", "0")).status() == 400
    expect site.designer.put("{path}/{id}", body).status() == 200
    expect site.owner.get(path).json_at("items") == `[{"id":1,"name":"Front","spacing_cm":45}]`
  })
}
