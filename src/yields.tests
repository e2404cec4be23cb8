import keys
import server/scenarios { Reply }
import ./scene { Yard, body, owner, with_server }

with scenarios
with Keys, KeyChecks = scene.test_keys()

fn learned(kind: Int) -> Reply { owner().get("/kinds/{kind}/yield") }

// Sorts `input` kilograms in an hour, into copper and waste.
fn sort_for_copper(yard: Yard, input: Int, copper: Int) {
  outputs = scene.outputs([(yard.copper, "{copper}")])
  job = "'heap_id':{yard.heap},'hours':1,'input_kg':{input},{outputs},'waste_kg':{input - copper}"
  _ = scene.created(owner().post("/jobs", body(job)))
}

test "a kind's yield is learned from its own jobs, by weight" {
  with_server(() => {
    yard = scene.open_yard()
    expect learned(yard.motors).json_at("learned") == "null"

    _ = yard.sort(owner())
    sort_for_copper(yard, input: 300, copper: 60)
    reply = learned(yard.motors)
    expect reply.json_at("learned.grades.0.percent") == "18.00"  // 72 of 400
    expect reply.json_at("learned.grades.1.percent") == "2.00"   // 8 of 400
    expect reply.json_at("learned.waste_percent") == "62.50"
    expect reply.json_at("learned.hours_per_tonne") == "7.50"

    expect learned(scene.add_kind("Cable")).json_at("learned") == "null"
    expect learned(99).status() == 404
  })
}

test "a job is forgotten once there are 20 newer ones" {
  with_server(() => {
    yard = scene.open_yard()
    sort_for_copper(yard, input: 10, copper: 9)
    for _ in 0..19 { sort_for_copper(yard, input: 10, copper: 1) }
    expect learned(yard.motors).json_at("learned.grades.0.percent") == "14.00"
    sort_for_copper(yard, input: 10, copper: 1)
    expect learned(yard.motors).json_at("learned.grades.0.percent") == "10.00"
  })
}
