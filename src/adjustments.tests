import keys
import server/scenarios
import ./scene { adjust, heap_kg, owner, pile_kg, with_server }

with scenarios
with Keys, KeyChecks = scene.test_keys()

test "an adjustment changes one heap or one pile, and teaches no yield" {
  with_server(() => {
    yard = scene.open_yard()
    expect adjust("'heap_id':{yard.heap}", "-400").status() == 201
    expect adjust("'grade_id':{yard.copper}", "25").status() == 201
    expect adjust("'heap_id':{yard.heap},'grade_id':{yard.copper}", "1").status() == 400
    expect adjust("'heap_id':{yard.heap}", "0").status() == 400

    expect heap_kg(yard.heap) == "600.000" and pile_kg(yard.copper) == "25.000"
    expect owner().get("/adjustments").int_at("items.size") == 2
    expect scene.yield_of(yard.motors).json_at("learned") == "null"
  })
}

test "an adjustment can't leave less than nothing, or more than the limit" {
  with_server(() => {
    yard = scene.open_yard()
    expect adjust("'heap_id':{yard.heap}", "-1000.001").text_at("code") == "not_enough"
    expect adjust("'grade_id':{yard.copper}", "10000000").status() == 201
    expect yard.sort(owner()).text_at("code") == "too_much"
    expect heap_kg(yard.heap) == "1000.000"
  })
}
