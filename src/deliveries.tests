import keys
import tasks
import server/scenarios
import ./scene { created, deliver, owner, pile_kg, promise, with_server }

with scenarios
with Keys, KeyChecks = scene.test_keys()

test "a sale is delivered in loads, which come only from the pile" {
  with_server(() => {
    yard = scene.open_yard()
    _ = yard.sort(owner())
    sale = created(promise(yard.copper, kg: "20"))
    expect pile_kg(yard.copper) == "12.000"
    expect deliver(sale, "12.001").text_at("code") == "not_enough"
    expect deliver(sale, "12").status() == 201 and pile_kg(yard.copper) == "0.000"

    _ = yard.sort(owner())
    expect deliver(sale, "8.001").text_at("code") == "more_than_owed"
    expect deliver(sale, "8").status() == 201 and pile_kg(yard.copper) == "4.000"
    expect owner().get("/sales?status=delivered").json_at("items.0.delivered_kg") == "20.000"
    expect owner().get("/deliveries?sale_id={sale}").int_at("items.size") == 2
    expect owner().post("/sales/{sale}/cancel", "").text_at("code") == "sale_closed"
  })
}

test "a canceled sale keeps its deliveries, and takes no more" {
  with_server(() => {
    yard = scene.open_yard()
    _ = yard.sort(owner())
    sale = created(promise(yard.copper, kg: "10"))
    _ = deliver(sale, "4")
    expect owner().post("/sales/{sale}/cancel", "").text_at("status") == "canceled"
    expect deliver(sale, "1").text_at("code") == "sale_closed"
    expect pile_kg(yard.copper) == "8.000"
  })
}

test "two buyers can't be given the same metal at once" {
  with_server(() => {
    yard = scene.open_yard()
    _ = yard.sort(owner())
    promised = [created(promise(yard.copper, kg: "10")), created(promise(yard.copper, kg: "10"))]
    expect tasks.map_index(2, i => deliver(promised[i], "10").status()).sorted() == [201, 409]
    expect pile_kg(yard.copper) == "2.000"
  })
}
