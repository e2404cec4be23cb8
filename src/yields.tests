import keys
import server/scenarios
import ./scene { Yard, body, ceiling_and_sample, created, new_job, owner, with_server, yield_of }
import ./units { Kg }
import ./yard {
  add_stages, motor_bay, motors, stator_job, stators, stripping_job, winding_bay, with_yard,
}

with scenarios
with Keys, KeyChecks = scene.test_keys()

// Sorts `input` kilograms into copper and waste.
fn sort_for_copper(opened: Yard, input: Kg, copper: Kg, hours: Labor = 1) {
  outputs = scene.outputs([(opened.copper, "{copper}")])
  job = "'heap_id':{opened.heap},'hours':{hours},'input_kg':{input},{outputs},'waste_kg':{input - copper}"
  _ = created(owner().post("/jobs", body(job)))
}

test "a kind's yield is learned from its own jobs, by weight" {
  with_server(() => {
    opened = scene.open_yard()
    expect yield_of(opened.motors).json_at("learned") == "null"

    _ = opened.sort(owner())
    sort_for_copper(opened, input: 300, copper: 60)
    reply = yield_of(opened.motors)
    expect reply.json_at("learned.grades.0.percent") == "18.00"  // 72 of 400
    expect reply.json_at("learned.grades.1.percent") == "2.00"   // 8 of 400
    expect reply.json_at("learned.waste_percent") == "62.50"
    expect reply.json_at("learned.hours_per_tonne") == "7.50"

    expect yield_of(scene.add_kind("Cable")).json_at("learned") == "null"
    expect yield_of(99).status() == 404
  })
}

test "a job is forgotten once there are 20 newer ones that come to 1,000 kg" {
  with_server(() => {
    opened = scene.open_yard(kg: "1050")
    sort_for_copper(opened, input: 50, copper: 45)
    for _ in 0..19 { sort_for_copper(opened, input: 50, copper: 5) }
    expect yield_of(opened.motors).json_at("learned.grades.0.percent") == "14.00"
    sort_for_copper(opened, input: 50, copper: 5)
    expect yield_of(opened.motors).json_at("learned.grades.0.percent") == "10.00"
  })
}

fn yard_with_big_job() -> Yard {
  opened = scene.open_priced_yard()
  sort_for_copper(opened, input: 10_000, copper: 1200, hours: 100)
  opened
}

test "twenty small trials don't push out a big job" {
  with_server(() => {
    opened = yard_with_big_job()
    expect ceiling_and_sample(motors) == ["0.6048", "1", "10000.000"]
    for _ in 0..20 { sort_for_copper(opened, input: 1, copper: 0.6, hours: 0.01) }
    expect ceiling_and_sample(motors) == ["0.6117", "21", "10020.000"]
    expect yield_of(opened.motors).int_at("learned.jobs") == 21

    counted = owner().get("/stock")
    expect counted.json_at("heaps.0.kg") == "39980.000"
    expect counted.json_at("heaps.0.copper_kg") == "4835.904"
  })
}

test "older jobs join until there's 1,000 kg, and another joins if one is voided" {
  voided = each(2, 26)  // The oldest of the small jobs, and the newest.
  with_server(() => {
    opened = yard_with_big_job()
    for _ in 0..25 { sort_for_copper(opened, input: 40, copper: 6, hours: 0.4) }
    expect ceiling_and_sample(motors) == ["0.8235", "25", "1000.000"]
    expect scene.void("jobs", voided).status() == 200
    expect ceiling_and_sample(motors) == ["0.6239", "25", "10960.000"]
  })
}

test "no older job joins 20 that have the weight" {
  with_server(() => {
    opened = yard_with_big_job()
    for _ in 0..21 { sort_for_copper(opened, input: 100, copper: 15) }
    expect ceiling_and_sample(motors) == ["0.8235", "20", "2000.000"]
  })
}

test "a yield shows what was passed on to each kind, and only its own jobs' grades" {
  with_yard(() => {
    add_stages()
    for job in [stripping_job, stator_job] { _ = created(job.send()) }
    stripped = yield_of(motors)
    expect stripped.json_at("learned.to_kinds") == "[{body("'kind_id':{stators},'percent':50.00")}]"
    expect stripped.json_at("learned.grades.0.percent") == "2.00"
    expect stripped.json_at("learned.waste_percent") == "38.00"
    expect stripped.json_at("learned.hours_per_tonne") == "5.00"
    expect yield_of(stators).json_at("learned.to_kinds") == "[]"

    // A kind's heaps are added up, and a share of 0.005% is rounded up.
    more = scene.add_heap("More stators", stators)
    _ = new_job(motor_bay, "1000", to_heaps: [(winding_bay, "0.1"), (more, "999.9")]).send()

    expect yield_of(motors).json_at("learned.to_kinds")
      == "[{body("'kind_id':2,'percent':75.00")},{body("'kind_id':3,'percent':0.01")}]"
  })
}
