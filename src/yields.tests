import keys
import server/scenarios
import ./scene { body, ceiling_and_sample, created, new_job, owner, yield_of }
import ./yard {
  add_stages, copper_job, motor_bay, motor_job, motors, stator_job, stators, stripping_job,
  winding_bay, with_yard,
}

with scenarios
with Keys, KeyChecks = scene.test_keys()

test "a kind's yield is learned from its own jobs, by weight" {
  with_yard(() => {
    expect yield_of(motors).json_at("learned") == "null"

    _ = motor_job.send()
    _ = created(copper_job(300, 60).send())
    reply = yield_of(motors)
    expect reply.json_at("learned.grades.0.percent") == "18.00"  // 72 of 400
    expect reply.json_at("learned.grades.1.percent") == "2.00"   // 8 of 400
    expect reply.json_at("learned.waste_percent") == "62.50"
    expect reply.json_at("learned.hours_per_tonne") == "7.50"

    expect yield_of(scene.add_kind("Cable")).json_at("learned") == "null"
    expect yield_of(99).status() == 404
  })
}

test "a job is forgotten once there are 20 newer ones that come to 1,000 kg" {
  with_yard(kg: "1050", () => {
    _ = created(copper_job(50, 45).send())
    for _ in 0..19 { _ = created(copper_job(50, 5).send()) }
    expect yield_of(motors).json_at("learned.grades.0.percent") == "14.00"
    _ = created(copper_job(50, 5).send())
    expect yield_of(motors).json_at("learned.grades.0.percent") == "10.00"
  })
}

const big_job = copper_job(10_000, 1200, hours: 100)

test "twenty small trials don't push out a big job" {
  with_yard(kg: "50000", () => {
    _ = created(big_job.send())
    expect ceiling_and_sample(motors) == ["0.6048", "1", "10000.000"]
    for _ in 0..20 { _ = created(copper_job(1, 0.6, hours: 0.01).send()) }
    expect ceiling_and_sample(motors) == ["0.6117", "21", "10020.000"]
    expect yield_of(motors).int_at("learned.jobs") == 21

    counted = owner().get("/stock")
    expect counted.json_at("heaps.0.kg") == "39980.000"
    expect counted.json_at("heaps.0.copper_kg") == "4835.904"
  })
}

test "older jobs join until there's 1,000 kg, and another joins if one is voided" {
  voided = each(2, 26)  // The oldest of the small jobs, and the newest.
  with_yard(kg: "50000", () => {
    _ = created(big_job.send())
    for _ in 0..25 { _ = created(copper_job(40, 6, hours: 0.4).send()) }
    expect ceiling_and_sample(motors) == ["0.8235", "25", "1000.000"]
    expect scene.void("jobs", voided).status() == 200
    expect ceiling_and_sample(motors) == ["0.6239", "25", "10960.000"]
  })
}

test "no older job joins 20 that have the weight" {
  with_yard(kg: "50000", () => {
    _ = created(big_job.send())
    for _ in 0..21 { _ = created(copper_job(100, 15).send()) }
    expect ceiling_and_sample(motors) == ["0.8235", "20", "2000.000"]
  })
}

test "a yield shows what was passed on to each kind, and only its own jobs' grades" {
  with_yard(() => {
    add_stages()
    for job in [stripping_job, stator_job] { _ = created(job.send()) }
    stripped = yield_of(motors)
    expect stripped.json_at("learned.to_kinds") == "[{body("'kind_id':{stators},'percent':50.00")}]"
    expect stripped.json_at("learned.grades.0.percent") == "2.00"
    expect stripped.json_at("learned.waste_percent") == "38.00"
    expect stripped.json_at("learned.hours_per_tonne") == "5.00"
    expect yield_of(stators).json_at("learned.to_kinds") == "[]"

    // A kind's heaps are added up, and a share of 0.005% is rounded up.
    more = scene.add_heap("More stators", stators)
    _ = new_job(motor_bay, "1000", to_heaps: [(winding_bay, "0.1"), (more, "999.9")]).send()

    expect yield_of(motors).json_at("learned.to_kinds")
      == "[{body("'kind_id':2,'percent':75.00")},{body("'kind_id':3,'percent':0.01")}]"
  })
}
