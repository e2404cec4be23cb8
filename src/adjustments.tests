import keys
import server/scenarios
import ./scene { adjust, heap_kg, owner, pile_kg }
import ./yard { copper, motor_bay, motor_job, motors, with_yard }

with scenarios
with Keys, KeyChecks = scene.test_keys()

test "an adjustment changes one heap or one pile, and teaches no yield" {
  with_yard(kg: "1000", () => {
    expect adjust("'heap_id':{motor_bay}", "-400").status() == 201
    expect adjust("'grade_id':{copper}", "25").status() == 201
    expect adjust("'heap_id':{motor_bay},'grade_id':{copper}", "1").status() == 400
    expect adjust("'heap_id':{motor_bay}", "0").status() == 400

    expect heap_kg(motor_bay) == "600.000" and pile_kg(copper) == "25.000"
    expect owner().get("/adjustments").int_at("items.size") == 2
    expect scene.yield_of(motors).json_at("learned") == "null"
  })
}

test "an adjustment can't leave less than nothing, or more than the limit" {
  with_yard(kg: "1000", () => {
    expect adjust("'heap_id':{motor_bay}", "-1000.001").text_at("code") == "not_enough"
    expect adjust("'grade_id':{copper}", "10000000").status() == 201
    expect motor_job.send().text_at("code") == "too_much"
    expect heap_kg(motor_bay) == "1000.000"
  })
}
