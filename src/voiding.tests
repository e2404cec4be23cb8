import keys
import tasks
import server/scenarios
import ./scene { created, deliver, heap_kg, owner, pile_kg, promise, void }
import ./yard { copper, motor_bay, motor_job, motors, steel, with_yard }

with scenarios
with Keys, KeyChecks = scene.test_keys()

test "records are voided in reverse, and stay in the lists" {
  with_yard(kg: "100", () => {
    job = created(motor_job.send())
    delivery = created(deliver(created(promise(steel, kg: "5")), "5"))
    expect void("purchases", 1).text_at("code") == "not_enough"
    expect void("jobs", job).text_at("code") == "not_enough"
    expect pile_kg(copper) == "12.000" and heap_kg(motor_bay) == "0.000"

    expect void("deliveries", delivery).status() == 200 and pile_kg(steel) == "70.000"
    expect owner().get("/sales").text_at("items.0.status") == "open"

    expect void("jobs", job).status() == 200
    expect pile_kg(copper) == "0.000" and heap_kg(motor_bay) == "100.000"
    expect scene.yield_of(motors).json_at("learned") == "null"

    expect void("purchases", 1).status() == 200 and heap_kg(motor_bay) == "0.000"
    for records in ["purchases", "jobs", "deliveries"] {
      expect owner().get("/{records}").int_at("items.0.voided_by") == 1
      expect void(records, 1).text_at("code") == "already_void"
      expect void(records, 99).status() == 404
    }
  })
}

test "a job that's voided twice at once is undone once" {
  with_yard(kg: "1000", () => {
    _ = motor_job.send()
    job = created(motor_job.send())
    expect tasks.map_index(2, _ => void("jobs", job).status()).sorted() == [200, 409]
    expect pile_kg(copper) == "12.000" and heap_kg(motor_bay) == "900.000"
  })
}

test "a job can't be voided while its metal is being delivered" {
  with_yard(kg: "100", () => {
    job = created(motor_job.send())
    sale = created(promise(copper, kg: "12"))
    statuses = simulate(only: [], () => tasks.map_index(2, turn => {
      if turn == 0 { void("jobs", job).status() } else { deliver(sale, "12").status() }
    }))

    expect statuses == [200, 409] or statuses == [409, 201]
    expect pile_kg(copper) == "0.000"
    expect heap_kg(motor_bay) == if statuses[0] == 200 { "100.000" } else { "0.000" }
  })
}

test "a purchase can't be voided while its scrap is being sorted" {
  with_yard(kg: "100", () => {
    statuses = simulate(only: [], () => tasks.map_index(2, turn => {
      if turn == 0 { void("purchases", 1).status() } else { motor_job.send().status() }
    }))

    expect statuses == [200, 409] or statuses == [409, 201]
    expect heap_kg(motor_bay) == "0.000"
    expect pile_kg(copper) == if statuses[0] == 200 { "0.000" } else { "12.000" }
  })
}
