import keys
import tasks
import server/scenarios
import ./scene { created, deliver, new_job, owner, promise, warning_count, with_server }
import ./yard { aluminum, copper, motor_bay, motor_job, with_yard }

with scenarios
with Keys, KeyChecks = scene.test_keys()

test "a gram more than the pile and the heaps hold is warned of" {
  with_yard(kg: "1000", () => {
    _ = motor_job.send()  // There's 12 kg of copper in the pile, and 108 in the heap.
    later = promise(copper, kg: "120", due_on: "2027-05-01")
    expect later.json_at("warning") == "null" and warning_count() == 0

    sooner = promise(copper, kg: "0.001", due_on: "2027-04-01")
    expect sooner.json_at("warning.short_kg") == "0.001"
    expect promise(aluminum, kg: "80").json_at("warning") == "null"
    expect owner().get("/warnings").int_at("items.0.first_at_risk.sale_id") == created(later)

    _ = deliver(created(later), "12")  // That lowers the promise and the pile alike.
    expect owner().get("/warnings").json_at("items.0.short_kg") == "0.001"
    _ = owner().post("/sales/{created(sooner)}/cancel", "")
    expect warning_count() == 0
  })
}

test "scrap that has never been sorted covers no promise" {
  with_yard(kg: "1000", () => {
    expect promise(copper, kg: "1").json_at("warning.short_kg") == "1.000"
    expect owner().get("/warnings").json_at("unestimated_kg") == "1000.000"
  })
}

test "a poor job brings a warning for a promise that was covered" {
  with_yard(kg: "1000", () => {
    _ = motor_job.send()
    _ = promise(copper, kg: "100")
    expect warning_count() == 0

    _ = created(new_job(motor_bay, "100", waste: "100").send())
    expect owner().get("/warnings").json_at("items.0.short_kg") == "40.000"  // 100 - 12 - 6% of 800
  })
}

test "of two promises made at once, the one that overcommits is told so" {
  with_yard(kg: "1000", () => {
    _ = motor_job.send()
    replies = tasks.map_index(2, _ => promise(copper, kg: "70").json_at("warning"))
    expect replies.count(warning => warning == "null") == 1
  })
}

fn first_at_risk() -> Int {
  owner().get("/warnings").int_at("items.0.first_at_risk.sale_id")
}

test "the sale at risk is the first that goes short, by due date and then by age" {
  with_server(() => {
    bright = scene.add_grade("Bright", "copper", "8")
    last = created(promise(bright, kg: "10", due_on: "9999-12-31"))
    older = created(promise(bright, kg: "10", due_on: "2027-04-01"))
    newer = created(promise(bright, kg: "10", due_on: "2027-04-01"))
    overdue = created(promise(bright, kg: "10", due_on: "2026-12-31"))

    for sale in [overdue, older, newer, last] {
      expect first_at_risk() == sale
      _ = created(scene.adjust("'grade_id':{bright}", "9.999"))
      expect first_at_risk() == sale
      _ = created(scene.adjust("'grade_id':{bright}", "0.001"))
    }

    expect warning_count() == 0
  })
}

test "a sale that's partly delivered keeps its place, for what's still owed" {
  with_server(() => {
    bright = scene.add_grade("Bright", "copper", "8")
    _ = created(scene.adjust("'grade_id':{bright}", "10"))
    older = created(promise(bright, kg: "10"))
    newer = created(promise(bright, kg: "10"))
    _ = created(deliver(older, "4"))
    expect first_at_risk() == newer

    _ = created(deliver(newer, "1"))  // That leaves 5 kg for the 6 that the older one is owed.
    expect owner().get("/warnings").json_at("items.0.first_at_risk")
      == scene.body("'sale_id':{older},'grade_id':{bright},'due_on':'2027-04-01','kg':6.000")
  })
}

test "the 101st promise counts as much as the first" {
  with_yard(() => {
    _ = created(scene.adjust("'grade_id':{copper}", "100"))
    for _ in 0..100 { expect promise(copper, kg: "1").json_at("warning") == "null" }

    last = promise(copper, kg: "1")
    listed = owner().get("/warnings")
    expect listed.int_at("items.size") == 1 and listed.json_at("items.0") == last.json_at("warning")
    expect listed.json_at("items.0.promised_kg") == "101.000"
    expect listed.json_at("items.0.short_kg") == "1.000"
    expect listed.int_at("items.0.first_at_risk.sale_id") == created(last)
  })
}
