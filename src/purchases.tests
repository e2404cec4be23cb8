import keys
import tasks
import server/scenarios { Reply, TestClient }
import ./scene { body, buy, created, heap_kg, hire, owner, with_server }
import ./yard { motor_bay, with_yard }

with scenarios
with Keys, KeyChecks = scene.test_keys()

test "a purchase is priced, and goes onto its heap" {
  with_server(() => {
    (clerk, kind) = (hire("cleo", "clerk"), scene.add_kind("Motors"))
    (heap, other) = (scene.add_heap("Bay 1", kind), scene.add_heap("Bay 2", kind))
    bought = buy(clerk, heap, kg: "120.5", price: "0.85")
    expect bought.json_at("paid") == "102.43" and bought.int_at("recorded_by") == 2
    _ = buy(clerk, other, kg: "7")
    expect heap_kg(heap) == "120.500" and heap_kg(other) == "7.000"
    expect clerk.get("/purchases?heap_id={heap}").int_at("items.size") == 1
  })
}

test "a purchase needs a clerk, a heap and a weight" {
  with_server(() => {
    heap = scene.add_heap("Bay 1", scene.add_kind("Motors"))
    expect buy(hire("hal", "hand"), heap, kg: "1").status() == 403
    expect buy(owner(), heap + 1, kg: "1").status() == 404
    for kg in ["0", "-1", "0.0001", "1000000.001"] { expect buy(owner(), heap, kg).status() == 400 }

    expect heap_kg(heap) == "0.000"
    expect owner().post("/heaps", body("'name':'Bay 2','kind_id':99")).status() == 404
  })
}

test "purchases made at the same time all reach the heap" {
  with_server(() => {
    heap = scene.add_heap("Bay 1", scene.add_kind("Motors"))
    statuses = tasks.map_index(4, _ => buy(owner(), heap, kg: "10").status())
    expect statuses.all(status => status == 201) and heap_kg(heap) == "40.000"
  })
}

test "a retry doesn't buy twice, even if a reply is lost" {
  with_server(() => {
    heap = scene.add_heap("Bay 1", scene.add_kind("Motors"))
    clerk = hire("cleo", "clerk").with_header("idempotency-key", "ticket 7")
    _ = simulate(only: [:lost_reply], () => buy(clerk, heap, kg: "10"))
    expect buy(clerk, heap, kg: "10").status() == 201
    expect heap_kg(heap) == "10.000"
  })
}

fn buy_with_key(clerk: TestClient) -> Reply {
  buy(clerk.with_header("idempotency-key", "ticket 7"), motor_bay, kg: "100", price: "0.4")
}

test "an idempotency key belongs to an account, and outlasts its token" {
  with_yard(() => {
    clerk = hire("cleo", "clerk")
    expect created(buy_with_key(clerk)) == 2
    renewed = scene.new_token("cleo", 2)
    expect buy_with_key(clerk).status() == 401
    expect created(buy_with_key(renewed)) == 2 and heap_kg(motor_bay) == "10100.000"
    expect created(buy_with_key(hire("carl", "clerk"))) == 3 and heap_kg(motor_bay) == "10200.000"
  })
}
