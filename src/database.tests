// No route should be able to break these rules, so the tests write to the database directly.
import keys
import sql
import server/scenarios
import server/test_db
import ./main
import ./scene { created, owner }
import ./yard {
  add_stages, copper, motor_job, motors, passing_job, stator_bay, stripping_job, winding_bay,
  with_yard,
}

with scenarios
with Keys, KeyChecks = scene.test_keys()

// Returns why the database refused the statements, which are one transaction.
fn refusal(statements: [Sql]) -> Text {
  with db.Pool = db.new_pool(), db.Db = test_db.of_scene() {
    db.transaction(tx => {
      for statement in statements { tx.execute(db.unchecked(statement)) }
    }) catch e {
      return e.operator_message()
    }
  }

  "saved"
}

// Finds the first step whose SQL has these words. A step doesn't tell its name, and one from
// db_rules doesn't show its SQL either.
fn step_with(words: Str) -> Int {
  Migrations.steps.find_where(step => step.statement().with_placeholders().contains(words))
    else panic("no step has those words")
}

fn schema_before(words: Str) -> [db.Step] { Migrations.steps[..step_with(words)] }
fn schema_after(words: Str) -> [db.Step] { Migrations.steps[..step_with(words) + 1] }

test "the database refuses a job that doesn't balance" {
  with_yard(() => {
    _ = motor_job.send()
    expect refusal(["update job set waste_kg = 9"]).contains("job_balances")
    expect refusal([
      "delete from output where grade_id = 1",
      "update grade set pile_kg = 0 where id = 1",
    ]).contains("job_balances")
    expect refusal(["update job set waste_kg = 9, difference_kg = 1"])
      .contains("difference_is_explained")
    expect refusal(["update job set waste_kg = 9, difference_kg = 1, difference_reason = 'dust'"])
      == "saved"
  })
}

test "the database refuses metal that's both in a heap and in a pile" {
  with_yard(kg: "1000", () => {
    _ = motor_job.send()
    back_on_heap: Sql = "update heap set kg = 1000"
    void_job: Sql = "update job set voided_at = now(), voided_by = 1"
    off_the_piles: Sql = "update grade set pile_kg = 0"
    expect refusal([back_on_heap]).contains("heap_adds_up")
    expect refusal(["update grade set pile_kg = 120 where id = 1"]).contains("pile_adds_up")
    expect refusal([void_job, back_on_heap]).contains("pile_adds_up")
    expect refusal([void_job, off_the_piles]).contains("heap_adds_up")
    expect refusal([void_job, back_on_heap, off_the_piles]) == "saved"
  })
}

test "the database refuses weight that leaves without having been there" {
  with_yard(kg: "1000", () => {
    _ = motor_job.send()
    _ = scene.promise(copper, kg: "50")
    expect refusal(["update purchase set kg = 50", "update heap set kg = -50"])
      .contains("heap_kg_check")
    expect refusal(["update sale set delivered_kg = 50"]).contains("sale_adds_up")
    expect refusal([
      "insert into delivery (sale_id, grade_id, kg, recorded_by) values (1, 1, 50, 1)",
      "update sale set delivered_kg = 50",
      "update grade set pile_kg = -38 where id = 1",
    ]).contains("grade_pile_kg_check")
  })
}

test "the database refuses a record whose weight hasn't moved" {
  with_yard(() => {
    _ = motor_job.send()
    _ = scene.deliver(created(scene.promise(copper, kg: "5")), "5")
    expect refusal(["update purchase set voided_at = now(), voided_by = 1"])
      .contains("heap_adds_up")
    expect refusal([
      "insert into adjustment (heap_id, change_kg, reason, recorded_by) values (1, 1, 'x', 1)",
    ]).contains("heap_adds_up")
    expect refusal([
      "insert into adjustment (grade_id, change_kg, reason, recorded_by) values (1, 1, 'x', 1)",
    ]).contains("pile_adds_up")

    void_delivery: Sql = "update delivery set voided_at = now(), voided_by = 1"
    reopen: Sql = "update sale set delivered_kg = 0"
    back_on_pile: Sql = "update grade set pile_kg = 12 where id = 1"
    expect refusal([void_delivery, reopen]).contains("pile_adds_up")
    expect refusal([void_delivery, back_on_pile]).contains("sale_adds_up")
    expect refusal([void_delivery, reopen, back_on_pile]) == "saved"
  })
}

test "the database refuses metal that's made from nothing, even where the sums agree" {
  with_yard(kg: "1000", () => {
    _ = motor_job.send()
    expect refusal([
      "update job set waste_kg = 0, difference_kg = -1, difference_reason = 'scale'",
      "update output set kg = 23 where grade_id = 1",
      "update grade set pile_kg = 23 where id = 1",
    ]).contains("metal_fits_input")
    expect refusal([
      "insert into adjustment (heap_id, grade_id, change_kg, reason, recorded_by) values (1, 1, 5, 'x', 1)",
      "update heap set kg = 905",
      "update grade set pile_kg = 17 where id = 1",
    ]).contains("adjusts_one_place")
  })
}

test "a token that was stored for the admin is ended, and the database takes no other" {
  earlier = schema_before("admin_has_no_stored_token")
  stored: [Sql; 2] = [
    "update account set token_hash = sha256('spare') where id = 1",
    "insert into account (name, role, token_hash) values ('hal', 'hand', sha256('hal'))",
  ]

  test_db.run(main.main, earlier, inserts: stored, () => {
    expect scene.with_token("leaver", "spare").get("/heaps").status() == 401
    expect scene.with_token("hal", "hal").get("/heaps").status() == 200
    expect refusal([stored[0]]).contains("admin_has_no_stored_token")
  })
}

test "the database refuses a new job whose difference is over 5%" {
  with_yard(kg: "1000", () => {
    add_job: Sql = """
      insert into job (heap_id, hours, input_kg, waste_kg, difference_kg, difference_reason, recorded_by)
      values (1, 1, 100, 94.999, 5.001, 'dust', 1)
      """
    expect refusal([add_job, "update heap set kg = 900"]).contains("difference_is_small")
  })
}

test "a job that was saved with a large difference still teaches, and can be voided" {
  earlier = schema_after("admin_has_no_stored_token")  // The next step limits the difference.
  stored: Sql = """
    with motors as (insert into kind (name, unsorted_price_per_kg) values ('Motors', 0.5)),
      bay as (insert into heap (name, kind_id, kg) values ('Bay 1', 1, 49000)),
      opening as (insert into adjustment (heap_id, change_kg, reason, recorded_by)
        values (1, 50000, 'opening stock', 1))
    insert into job (heap_id, hours, input_kg, waste_kg, difference_kg, difference_reason, recorded_by)
    values (1, 1, 1000, 0, 1000, 'lost', 1)
    """

  test_db.run(main.main, earlier, inserts: [stored], () => {
    taught = scene.yield_of(1)
    expect taught.int_at("learned.jobs") == 1 and taught.json_at("learned.input_kg") == "1000.000"
    expect owner().get("/jobs/1").json_at("difference_kg") == "1000.000"
    expect scene.void("jobs", 1).status() == 200
    expect scene.heap_kg(1) == "50000.000"
  })
}

test "the database refuses weight that's on two heaps, or is passed on from nothing" {
  with_yard(() => {
    add_stages()
    _ = created(stripping_job.send())
    expect refusal(["update transfer set kg = 501", "update heap set kg = 501 where id = 2"])
      .contains("job_balances")
    expect refusal(["update transfer set heap_id = 3"]).contains("heap_adds_up")

    void_job: Sql = "update job set voided_at = now(), voided_by = 1"
    back_on_heap: Sql = "update heap set kg = 10000 where id = 1"
    off_the_piles: Sql = "update grade set pile_kg = 0"
    off_the_next: Sql = "update heap set kg = 0 where id = 2"
    expect refusal([void_job, back_on_heap, off_the_piles]).contains("heap_adds_up")
    expect refusal([void_job, back_on_heap, off_the_piles, off_the_next]) == "saved"
  })
}

test "the database refuses a job that makes a kind lead back to itself" {
  with_yard(() => {
    add_stages()
    _ = created(stripping_job.send())
    _ = passing_job(stator_bay, winding_bay).send()
    expect refusal([
      """
        insert into job (id, heap_id, hours, input_kg, waste_kg, difference_kg, recorded_by)
        values (3, 3, 1, 10, 0, 0, 1)
        """,
      "insert into transfer (job_id, heap_id, kg) values (3, 1, 10)",
      "update heap set kg = 0 where id = 3",
      "update heap set kg = 9010 where id = 1",
    ]).contains("no_kind_loop")
  })
}

test "the database refuses a heap's new kind if that makes a kind lead back to itself" {
  with_yard(() => {
    add_stages()
    _ = created(stripping_job.send())
    _ = passing_job(stator_bay, winding_bay).send()
    expect refusal(["update heap set kind_id = 1 where id = 2"]).contains("no_kind_loop")
    expect refusal(["update heap set kind_id = 1 where id = 3"]).contains("no_kind_loop")
    expect refusal(["update heap set kind_id = 3 where id = 1"]).contains("no_kind_loop")
    expect refusal(["update heap set kind_id = 4 - id"]) == "saved"
  })
}

test "a job from before there were transfers passed nothing on, and can be voided" {
  earlier = schema_before("create table transfer")
  stored: Sql = """
    with motors as (insert into kind (name, unsorted_price_per_kg) values ('Motors', 0.5)),
      copper as (insert into grade (name, metal, price_per_kg, pile_kg) values ('Copper', 'copper', 8, 120)),
      bay as (insert into heap (name, kind_id, kg) values ('Bay 1', 1, 9000)),
      opening as (insert into adjustment (heap_id, change_kg, reason, recorded_by)
        values (1, 10000, 'opening stock', 1)),
      sorted as (insert into job (heap_id, hours, input_kg, waste_kg, difference_kg, recorded_by)
        values (1, 10, 1000, 880, 0, 1))
    insert into output (job_id, grade_id, kg) values (1, 1, 120)
    """

  test_db.run(main.main, earlier, inserts: [stored], () => {
    scene.set_rates(labor: "20", disposal: "0.1", margin: "10")
    expect owner().get("/jobs/1").json_at("to_heaps") == "[]"
    expect scene.yield_of(1).json_at("learned.to_kinds") == "[]"
    expect scene.ceiling(1) == "0.6048"
    expect owner().get("/stock").json_at("heaps.0.copper_kg") == "1080.000"
    expect scene.void("jobs", 1).status() == 200
    expect scene.heap_kg(1) == "10000.000"
  })
}

test "the database refuses a job whose place is later than the one that it names" {
  with_yard(() => {
    for _ in 0..3 { _ = motor_job.send() }
    expect refusal(["update job set in_place_of = 1 where id = 3"]).contains("place_is_named")
    expect refusal(["update job set in_place_of = 1, taken_place = 2 where id = 3"])
      .contains("place_is_earlier")
    expect refusal(["update job set in_place_of = 3, taken_place = 3 where id = 2"])
      .contains("place_is_earlier")
    expect refusal(["update job set in_place_of = 2, taken_place = 2 where id = 3"]) == "saved"
  })
}

test "the database refuses a sale that's delivered more than 5% over" {
  with_yard(() => {
    _ = motor_job.send()
    _ = scene.deliver(created(scene.promise(copper, kg: "10")), "10.5")
    expect refusal([
      "update delivery set kg = 10.501",
      "update sale set delivered_kg = 10.501",
      "update grade set pile_kg = 1.499 where id = 1",
    ]).contains("sale_check")
  })
}

test "a sale from before a load could be over keeps its status, and can then be" {
  earlier = schema_before("add column in_place_of")
  stored: Sql = """
    with copper as (insert into grade (name, metal, price_per_kg, pile_kg) values ('Copper', 'copper', 8, 50)),
      opening as (insert into adjustment (grade_id, change_kg, reason, recorded_by)
        values (1, 250, 'opening stock', 1)),
      promised as (insert into sale (grade_id, buyer, kg, due_on, delivered_kg, is_canceled)
        values (1, 'Mill', 100, '2027-04-01', 60, false), (1, 'Mill', 100, '2027-04-01', 100, false),
          (1, 'Mill', 100, '2027-04-01', 40, true))
    insert into delivery (sale_id, grade_id, kg, recorded_by)
    values (1, 1, 60, 1), (2, 1, 100, 1), (3, 1, 40, 1)
    """

  test_db.run(main.main, earlier, inserts: [stored], () => {
    for at, status in ["canceled", "delivered", "open"] {
      expect owner().get("/sales").text_at("items.{at}.status") == status
    }

    expect scene.deliver(1, "45").status() == 201
    expect owner().get("/sales?status=delivered").int_at("items.size") == 2
    expect scene.void("deliveries", 2).status() == 200
    expect owner().get("/sales?status=open").int_at("items.0.id") == 2
  })
}
