import sql
import server/scenarios
import server/test_db
import ./scenes { new_garden, with_server }

with scenarios

// Sends a statement as a faulty route might, and expects a refusal that has these words.
fn expect_refused(words: Str, statement: sql.Statement) {
  with db.Pool = db.new_pool(), db.Db = test_db.of_scene() {
    expect db.transaction(tx => tx.execute(statement)) fails e
      and e.operator_message().contains(words)
  }
}

test "the database refuses writes that break the rules" {
  with_server(() => {
    garden = new_garden()
    _ = garden.site.approve(garden.site.ask(garden.asters, garden.sedge, 4))
    _ = garden.site.set_quota(garden.aster, 5)

    expect_refused("fewer of a required native", "update quota set minimum = 7")
    expect_refused("planting_has_warranty", "delete from warranty")
    expect_refused("plants_are_replaced_once", "update planting set remaining = quantity")
    expect_refused("request_is_decided_once", "update request set decided_by = 'someone else'")
  })
}
