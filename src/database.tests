// No route should be able to break these rules, so the tests write to the database directly.
import keys
import sql
import server/scenarios
import server/test_db
import ./scene { owner, with_server }

with scenarios
with Keys, KeyChecks = scene.test_keys()

// Returns why the database refused the statements, which are one transaction.
fn refusal(statements: [Sql]) -> Text {
  with db.Pool = db.new_pool(), db.Db = test_db.of_scene() {
    db.transaction(tx => {
      for statement in statements { tx.execute(db.unchecked(statement)) }
    }) catch e {
      return e.operator_message()
    }
  }

  "saved"
}

test "the database refuses a job that doesn't balance" {
  with_server(() => {
    _ = scene.open_yard().sort(owner())
    expect refusal(["update job set waste_kg = 9"]).contains("job_balances")
    expect refusal([
      "delete from output where grade_id = 1",
      "update grade set pile_kg = 0 where id = 1",
    ]).contains("job_balances")
    expect refusal(["update job set waste_kg = 9, difference_kg = 1"])
      .contains("difference_is_explained")
    expect refusal(["update job set waste_kg = 9, difference_kg = 1, difference_reason = 'dust'"])
      == "saved"
  })
}

test "the database refuses metal that's both in a heap and in a pile" {
  with_server(() => {
    _ = scene.open_yard().sort(owner())
    back_on_heap: Sql = "update heap set kg = 1000"
    void_job: Sql = "update job set voided_at = now(), voided_by = 1"
    off_the_piles: Sql = "update grade set pile_kg = 0"
    expect refusal([back_on_heap]).contains("heap_adds_up")
    expect refusal(["update grade set pile_kg = 120 where id = 1"]).contains("pile_adds_up")
    expect refusal([void_job, back_on_heap]).contains("pile_adds_up")
    expect refusal([void_job, off_the_piles]).contains("heap_adds_up")
    expect refusal([void_job, back_on_heap, off_the_piles]) == "saved"
  })
}

test "the database refuses weight that leaves without having been there" {
  with_server(() => {
    yard = scene.open_yard()
    _ = yard.sort(owner())
    _ = scene.promise(yard.copper, kg: "50")
    expect refusal(["update purchase set kg = 50", "update heap set kg = -50"])
      .contains("heap_kg_check")
    expect refusal(["update sale set delivered_kg = 50"]).contains("sale_adds_up")
    expect refusal([
      "insert into delivery (sale_id, grade_id, kg, recorded_by) values (1, 1, 50, 1)",
      "update sale set delivered_kg = 50",
      "update grade set pile_kg = -38 where id = 1",
    ]).contains("grade_pile_kg_check")
  })
}
