import keys
import tasks
import server/scenarios
import ./scene { created, deliver, owner, promise, with_server }

with scenarios
with Keys, KeyChecks = scene.test_keys()

fn warning_count() -> Int { owner().get("/warnings").int_at("items.size") }

test "a gram more than the pile and the heaps hold is warned of" {
  with_server(() => {
    yard = scene.open_yard()
    _ = yard.sort(owner())  // There's 12 kg of copper in the pile, and 108 in the heap.
    later = promise(yard.copper, kg: "120", due_on: "2027-05-01")
    expect later.json_at("warning") == "null" and warning_count() == 0

    sooner = promise(yard.copper, kg: "0.001", due_on: "2027-04-01")
    expect sooner.json_at("warning.short_kg") == "0.001"
    expect promise(yard.aluminum, kg: "80").json_at("warning") == "null"
    expect owner().get("/warnings").int_at("items.0.first_at_risk.sale_id") == created(later)

    _ = deliver(created(later), "12")  // That lowers the promise and the pile alike.
    expect owner().get("/warnings").json_at("items.0.short_kg") == "0.001"
    _ = owner().post("/sales/{created(sooner)}/cancel", "")
    expect warning_count() == 0
  })
}

test "scrap that has never been sorted covers no promise" {
  with_server(() => {
    yard = scene.open_yard()
    expect promise(yard.copper, kg: "1").json_at("warning.short_kg") == "1.000"
    expect owner().get("/warnings").json_at("unestimated_kg") == "1000.000"
  })
}

test "a poor job brings a warning for a promise that was covered" {
  with_server(() => {
    yard = scene.open_yard()
    _ = yard.sort(owner())
    _ = promise(yard.copper, kg: "100")
    expect warning_count() == 0

    dirt = "'heap_id':{yard.heap},'hours':1,'input_kg':100,'outputs':[],'waste_kg':100"
    _ = created(owner().post("/jobs", scene.body(dirt)))
    expect owner().get("/warnings").json_at("items.0.short_kg") == "40.000"  // 100 - 12 - 6% of 800
  })
}

test "of two promises made at once, the one that overcommits is told so" {
  with_server(() => {
    yard = scene.open_yard()
    _ = yard.sort(owner())
    replies = tasks.map_index(2, _ => promise(yard.copper, kg: "70").json_at("warning"))
    expect replies.count(warning => warning == "null") == 1
  })
}
