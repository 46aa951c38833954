import json
import server/scenarios { Reply, checkpoint }
import ./scenes { bed_body, new_garden, new_swap, request_body, species_body, with_server }
import ./writes

with scenarios

fn expect_nul_refused(field: Str, send: fn() -> Reply) {
  since = checkpoint()
  refusal = send()
  expect refusal.status() == 400 and refusal.text_at("field") == field
  expect refusal.text_at("error").contains("NUL")
  expect not since.was_logged("postgres")
}

test "a name, a note or a reason with a NUL gets a refusal that says so" {
  with_server(() => {
    garden = new_garden()
    site = garden.site
    expect_nul_refused(
      "name",
      () => site.designer.post("{site.path}/species", species_body("Fe\0rn")),
    )

    noted = request_body(garden.asters, garden.sedge, 4).replace("}", `,"note":"Sold\u0000out"}`)
    expect_nul_refused("note", () => site.contractor.post("{site.path}/requests", noted))

    request = site.ask(garden.asters, garden.sedge, 4)
    expect_nul_refused(
      "reason",
      () => site.designer.post("{request}/reject", `{"reason":"No\u0000"}`),
    )
    expect site.owner.get(request).text_at("status") == "pending"
  })
}

test "no route passes the database a text that it can't store" {
  with_server(() => {
    garden = new_garden()
    samples = writes.every_write(garden).filter(sample => not sample.body.is_empty())
    since = checkpoint()
    for sample in samples {
      parsed = json.parse(sample.body)
      for field in parsed.root().entries() {
        text = field.value.as_text() else continue
        for spoiled in ["\0", "\0{text}", "{text}\0", "{text}\0{text}"] {
          refusal = sample.send(garden, sample.body.replace(json.quote(text), json.quote(spoiled)))
          expect refusal.status() == 400 and refusal.text_at("field") == field.name
        }
      }

      expect sample.send(garden, sample.body).status() is 200 | 201
    }

    expect not since.was_logged("postgres")
  })
}

test "a name may have 200 characters, however many bytes they take" {
  with_server(() => {
    site = new_garden().site
    for (size, status) in [(201, 400), (200, 201)] {
      body = bed_body("é".repeat(size))
      expect site.designer.post("{site.path}/beds", body).status() == status
    }
  })
}

fn reason_body(size: Int) -> Text { json.object().put("reason", "é".repeat(size)).finish() }

test "a reason may have 2,000 characters, for a request or a package" {
  with_server(() => {
    garden = new_garden()
    site = garden.site
    for asked in [
      site.ask(garden.asters, garden.sedge, 4, "2027-04-15"),
      site.ask_together([new_swap(garden.asters, garden.sedge, 4)]),
    ] {
      refusal = site.designer.post("{asked}/reject", reason_body(2001))
      expect refusal.status() == 400 and refusal.text_at("field") == "reason"
      expect site.designer.post("{asked}/reject", reason_body(2000)).status() == 200
    }
  })
}
