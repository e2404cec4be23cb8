import keys
import tasks
import server/scenarios
import ./scene { created, deliver, heap_kg, owner, pile_kg, promise, void }
import ./yard { copper, copper_job, motor_bay, motor_job, motors, steel, with_yard }

with scenarios
with Keys, KeyChecks = scene.test_keys()

test "records are voided in reverse, and stay in the lists" {
  with_yard(kg: "100", () => {
    job = created(motor_job.send())
    delivery = created(deliver(created(promise(steel, kg: "5")), "5"))
    expect void("purchases", 1).text_at("code") == "not_enough"
    expect void("jobs", job).text_at("code") == "not_enough"
    expect pile_kg(copper) == "12.000" and heap_kg(motor_bay) == "0.000"

    expect void("deliveries", delivery).status() == 200 and pile_kg(steel) == "70.000"
    expect owner().get("/sales").text_at("items.0.status") == "open"

    expect void("jobs", job).status() == 200
    expect pile_kg(copper) == "0.000" and heap_kg(motor_bay) == "100.000"
    expect scene.yield_of(motors).json_at("learned") == "null"

    expect void("purchases", 1).status() == 200 and heap_kg(motor_bay) == "0.000"
    for records in ["purchases", "jobs", "deliveries"] {
      expect owner().get("/{records}").int_at("items.0.voided_by") == 1
      expect void(records, 1).text_at("code") == "already_void"
      expect void(records, 99).status() == 404
    }
  })
}

test "a void that would overfill a heap or a pile changes nothing" {
  with_yard(() => {
    job = created(copper_job(100, 12).send())
    delivery = created(deliver(created(promise(copper, kg: "10")), "10"))
    _ = created(scene.adjust("'heap_id':{motor_bay}", "9990100"))
    _ = created(scene.adjust("'grade_id':{copper}", "9999998"))
    for (records, id) in [("jobs", job), ("deliveries", delivery)] {
      refused = void(records, id)
      expect refused.status() == 409 and refused.text_at("code") == "too_much"
      expect not owner().get("/{records}").contains("voided_")
    }

    expect heap_kg(motor_bay) == "10000000.000" and pile_kg(copper) == "10000000.000"
    expect owner().get("/sales").text_at("items.0.status") == "delivered"
    for records in ["jobs", "purchases", "deliveries"] {
      unknown = void(records, 99)
      expect unknown.status() == 404 and unknown.text_at("error") == "it wasn't found"
    }
  })
}

test "a voided record says who voided it, and still says who recorded it" {
  with_yard(() => {
    crew = scene.hire_crew()
    purchase = created(scene.buy(crew.clerk, motor_bay, "10"))
    job = created(copper_job(100, 12).send(by: crew.hand))
    delivery = created(deliver(created(promise(copper, kg: "10")), "10", by: crew.clerk))
    recorded = [("deliveries", delivery, 3), ("jobs", job, 4), ("purchases", purchase, 3)]
    for (records, id, recorded_by) in recorded {
      voided = void(records, id, by: crew.partner)
      expect voided.status() == 200 and voided.int_at("recorded_by") == recorded_by
      expect voided.int_at("voided_by") == 2 and voided.text_at("voided_at").starts_with("2027-")
    }

    for (records, id, _) in recorded {
      expect void(records, id, by: crew.partner).text_at("code") == "already_void"
    }
  })
}

test "a job that's voided twice at once is undone once" {
  with_yard(kg: "1000", () => {
    _ = motor_job.send()
    job = created(motor_job.send())
    expect tasks.map_index(2, _ => void("jobs", job).status()).sorted() == [200, 409]
    expect pile_kg(copper) == "12.000" and heap_kg(motor_bay) == "900.000"
  })
}

test "a job can't be voided while its metal is being delivered" {
  with_yard(kg: "100", is_priced: false, () => {
    job = created(motor_job.send())
    sale = created(promise(copper, kg: "12"))
    statuses = simulate(only: [], () => tasks.map_index(2, turn => {
      if turn == 0 { void("jobs", job).status() } else { deliver(sale, "12").status() }
    }))

    expect statuses == [200, 409] or statuses == [409, 201]
    expect pile_kg(copper) == "0.000"
    expect heap_kg(motor_bay) == if statuses[0] == 200 { "100.000" } else { "0.000" }
  })
}

test "a purchase can't be voided while its scrap is being sorted" {
  with_yard(kg: "100", is_priced: false, () => {
    statuses = simulate(only: [], () => tasks.map_index(2, turn => {
      if turn == 0 { void("purchases", 1).status() } else { motor_job.send().status() }
    }))

    expect statuses == [200, 409] or statuses == [409, 201]
    expect heap_kg(motor_bay) == "0.000"
    expect pile_kg(copper) == if statuses[0] == 200 { "0.000" } else { "12.000" }
  })
}
