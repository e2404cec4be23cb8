import keys
import tasks
import server/scenarios
import ./scene { created, deliver, owner, promise, warning_count, with_server }

with scenarios
with Keys, KeyChecks = scene.test_keys()

test "a gram more than the pile and the heaps hold is warned of" {
  with_server(() => {
    yard = scene.open_yard()
    _ = yard.sort(owner())  // There's 12 kg of copper in the pile, and 108 in the heap.
    later = promise(yard.copper, kg: "120", due_on: "2027-05-01")
    expect later.json_at("warning") == "null" and warning_count() == 0

    sooner = promise(yard.copper, kg: "0.001", due_on: "2027-04-01")
    expect sooner.json_at("warning.short_kg") == "0.001"
    expect promise(yard.aluminum, kg: "80").json_at("warning") == "null"
    expect owner().get("/warnings").int_at("items.0.first_at_risk.sale_id") == created(later)

    _ = deliver(created(later), "12")  // That lowers the promise and the pile alike.
    expect owner().get("/warnings").json_at("items.0.short_kg") == "0.001"
    _ = owner().post("/sales/{created(sooner)}/cancel", "")
    expect warning_count() == 0
  })
}

test "scrap that has never been sorted covers no promise" {
  with_server(() => {
    yard = scene.open_yard()
    expect promise(yard.copper, kg: "1").json_at("warning.short_kg") == "1.000"
    expect owner().get("/warnings").json_at("unestimated_kg") == "1000.000"
  })
}

test "a poor job brings a warning for a promise that was covered" {
  with_server(() => {
    yard = scene.open_yard()
    _ = yard.sort(owner())
    _ = promise(yard.copper, kg: "100")
    expect warning_count() == 0

    dirt = "'heap_id':{yard.heap},'hours':1,'input_kg':100,'outputs':[],'waste_kg':100"
    _ = created(owner().post("/jobs", scene.body(dirt)))
    expect owner().get("/warnings").json_at("items.0.short_kg") == "40.000"  // 100 - 12 - 6% of 800
  })
}

test "of two promises made at once, the one that overcommits is told so" {
  with_server(() => {
    yard = scene.open_yard()
    _ = yard.sort(owner())
    replies = tasks.map_index(2, _ => promise(yard.copper, kg: "70").json_at("warning"))
    expect replies.count(warning => warning == "null") == 1
  })
}

fn first_at_risk() -> Int {
  owner().get("/warnings").int_at("items.0.first_at_risk.sale_id")
}

test "the sale at risk is the first that goes short, by due date and then by age" {
  with_server(() => {
    copper = scene.add_grade("Bright", "copper", "8")
    last = created(promise(copper, kg: "10", due_on: "9999-12-31"))
    older = created(promise(copper, kg: "10", due_on: "2027-04-01"))
    newer = created(promise(copper, kg: "10", due_on: "2027-04-01"))
    overdue = created(promise(copper, kg: "10", due_on: "2026-12-31"))

    for sale in [overdue, older, newer, last] {
      expect first_at_risk() == sale
      _ = created(scene.adjust("'grade_id':{copper}", "9.999"))
      expect first_at_risk() == sale
      _ = created(scene.adjust("'grade_id':{copper}", "0.001"))
    }

    expect warning_count() == 0
  })
}

test "a sale that's partly delivered keeps its place, for what's still owed" {
  with_server(() => {
    copper = scene.add_grade("Bright", "copper", "8")
    _ = created(scene.adjust("'grade_id':{copper}", "10"))
    older = created(promise(copper, kg: "10"))
    newer = created(promise(copper, kg: "10"))
    _ = created(deliver(older, "4"))
    expect first_at_risk() == newer

    _ = created(deliver(newer, "1"))  // That leaves 5 kg for the 6 that the older one is owed.
    expect owner().get("/warnings").json_at("items.0.first_at_risk")
      == scene.body("'sale_id':{older},'grade_id':{copper},'due_on':'2027-04-01','kg':6.000")
  })
}

test "the 101st promise counts as much as the first" {
  with_server(() => {
    copper = scene.open_priced_yard().copper
    _ = created(scene.adjust("'grade_id':{copper}", "100"))
    for _ in 0..100 { expect promise(copper, kg: "1").json_at("warning") == "null" }

    last = promise(copper, kg: "1")
    listed = owner().get("/warnings")
    expect listed.int_at("items.size") == 1 and listed.json_at("items.0") == last.json_at("warning")
    expect listed.json_at("items.0.promised_kg") == "101.000"
    expect listed.json_at("items.0.short_kg") == "1.000"
    expect listed.int_at("items.0.first_at_risk.sale_id") == created(last)
  })
}
