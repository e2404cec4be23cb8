import keys
import tasks
import server/scenarios
import ./scene { created, deliver, heap_kg, owner, pile_kg, promise, void, with_server }

with scenarios
with Keys, KeyChecks = scene.test_keys()

test "records are voided in reverse, and stay in the lists" {
  with_server(() => {
    yard = scene.open_yard(kg: "100")
    job = created(yard.sort(owner()))
    delivery = created(deliver(created(promise(yard.steel, kg: "5")), "5"))
    expect void("purchases", 1).text_at("code") == "not_enough"
    expect void("jobs", job).text_at("code") == "not_enough"
    expect pile_kg(yard.copper) == "12.000" and heap_kg(yard.heap) == "0.000"

    expect void("deliveries", delivery).status() == 200 and pile_kg(yard.steel) == "70.000"
    expect owner().get("/sales").text_at("items.0.status") == "open"

    expect void("jobs", job).status() == 200
    expect pile_kg(yard.copper) == "0.000" and heap_kg(yard.heap) == "100.000"
    expect scene.yield_of(yard.motors).json_at("learned") == "null"

    expect void("purchases", 1).status() == 200 and heap_kg(yard.heap) == "0.000"
    for records in ["purchases", "jobs", "deliveries"] {
      expect owner().get("/{records}").int_at("items.0.voided_by") == 1
      expect void(records, 1).text_at("code") == "already_void"
      expect void(records, 99).status() == 404
    }
  })
}

test "a job that's voided twice at once is undone once" {
  with_server(() => {
    yard = scene.open_yard()
    _ = yard.sort(owner())
    job = created(yard.sort(owner()))
    expect tasks.map_index(2, _ => void("jobs", job).status()).sorted() == [200, 409]
    expect pile_kg(yard.copper) == "12.000" and heap_kg(yard.heap) == "900.000"
  })
}

test "a job can't be voided while its metal is being delivered" {
  with_server(() => {
    yard = scene.open_yard(kg: "100")
    job = created(yard.sort(owner()))
    sale = created(promise(yard.copper, kg: "12"))
    statuses = simulate(only: [], () => tasks.map_index(2, turn => {
      if turn == 0 { void("jobs", job).status() } else { deliver(sale, "12").status() }
    }))

    expect statuses == [200, 409] or statuses == [409, 201]
    expect pile_kg(yard.copper) == "0.000"
    expect heap_kg(yard.heap) == if statuses[0] == 200 { "100.000" } else { "0.000" }
  })
}

test "a purchase can't be voided while its scrap is being sorted" {
  with_server(() => {
    yard = scene.open_yard(kg: "100")
    statuses = simulate(only: [], () => tasks.map_index(2, turn => {
      if turn == 0 { void("purchases", 1).status() } else { yard.sort(owner()).status() }
    }))

    expect statuses == [200, 409] or statuses == [409, 201]
    expect heap_kg(yard.heap) == "0.000"
    expect pile_kg(yard.copper) == if statuses[0] == 200 { "0.000" } else { "12.000" }
  })
}
