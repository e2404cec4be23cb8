import keys
import server/scenarios
import ./scene { body, created, owner, with_server }
import ./yard { copper, motor_bay, motor_job, motors, with_yard }

with scenarios
with Keys, keys.KeyChecks = scene.test_keys()

test "there are no rates until they're set, and then the latest apply" {
  with_server(() => {
    expect owner().get("/rates").text_at("code") == "rates_not_set"
    scene.set_rates(labor: "18", disposal: "0.1", margin: "10")
    scene.set_rates(labor: "20", disposal: "0.15", margin: "12.5")
    expect owner().get("/rates").body
      == body("'labor_per_hour':20.00,'disposal_per_kg':0.1500,'margin_percent':12.50")
    expect owner().put("/rates", body("'labor_per_hour':20")).status() == 400
  })
}

test "the yard buys, sorts, sells and voids before there are any rates" {
  with_yard(kg: "1000", is_priced: false, () => {
    job = created(motor_job.send())
    expect scene.yield_of(motors).int_at("learned.jobs") == 1
    expect owner().get("/stock").json_at("copper.in_heaps_kg") == "108.000"

    sale = created(scene.promise(copper, kg: "121"))
    expect owner().get("/warnings").json_at("items.0.short_kg") == "1.000"
    delivery = created(scene.deliver(sale, "5"))
    for (records, id) in [("deliveries", delivery), ("jobs", job), ("purchases", 1)] {
      expect scene.void(records, id).status() == 200
    }

    _ = created(scene.adjust("'heap_id':{motor_bay}", "5"))
  })
}
