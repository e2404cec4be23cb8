import keys
import server/scenarios
import ./scene { created, new_job, owner }
import ./yard {
  add_stages, copper, motor_bay, passing_job, stator_bay, stator_job, stators, stripping_job,
  winding_bay, with_yard,
}

with scenarios
with Keys, KeyChecks = scene.test_keys()

fn copper_by_heap() -> List<Text> {
  reply = owner().get("/stock")
  List.filled_by(reply.int_at("heaps.size"), at => reply.json_at("heaps.{at}.copper_kg"))
}

fn unestimated() -> Text {
  kg = owner().get("/stock").json_at("unestimated_kg")
  expect owner().get("/warnings").json_at("unestimated_kg") == kg
  kg
}

test "weight that's bound for a kind with no job is unestimated" {
  with_yard(() => {
    add_stages()
    _ = created(stripping_job.send())
    expect copper_by_heap() == ["180.000", "null"] and unestimated() == "5000.000"
    expect owner().get("/stock").json_at("aluminum.in_heaps_kg") == "900.000"
  })
}

test "the stock and the warnings count a later stage's metal, whether or not it pays" {
  unsorted_price = each("0.8", "2")
  with_yard(() => {
    add_stages()
    for job in [stripping_job, stator_job] { _ = created(job.send()) }
    scene.set_unsorted_price(stators, unsorted_price)
    expect scene.pile_kg(copper) == "70.000"
    expect copper_by_heap() == ["1305.000", "75.000"] and unestimated() == "0.000"

    expect scene.promise(copper, "1450").json_at("warning") == "null"
    expect scene.promise(copper, "0.001").json_at("warning.short_kg") == "0.001"
    expect owner().get("/warnings").json_at("items.0.short_kg") == "0.001"
  })
}

test "each stage of an estimate is rounded down to the gram" {
  with_yard(() => {
    add_stages()
    _ = created(stripping_job.send())
    _ = created(
      new_job(stator_bay, "300", hours: "2", to_heaps: [(winding_bay, "100")], waste: "200").send()
    )
    expect unestimated() == "1666.660"
    _ = created(new_job(winding_bay, "70", outputs: [(copper, "60")], waste: "10").send())
    expect copper_by_heap() == ["1465.704", "57.142", "25.714"] and unestimated() == "0.000"
  })
}

test "an estimate looks through a kind whose heaps are all empty" {
  with_yard(() => {
    add_stages()
    _ = created(stripping_job.send())
    _ = created(passing_job(stator_bay, winding_bay, "500").send())
    _ = created(new_job(winding_bay, "500", outputs: [(copper, "100")], waste: "400").send())
    expect copper_by_heap() == ["1080.000"] and unestimated() == "0.000"
  })
}

test "the weight for several kinds with no job is rounded as one" {
  with_yard(() => {
    add_stages()
    _ = created(
      new_job(motor_bay, "3", to_heaps: [(stator_bay, "1"), (winding_bay, "1")], waste: "1").send()
    )
    expect unestimated() == "6666.666"  // Two thirds of 9,997 kg, and the 2 kg.
    _ = created(scene.adjust("'heap_id':{motor_bay}", "-9996.998"))
    expect unestimated() == "2.001"
  })
}

test "jobs can pass on more than a heap can hold" {
  first = Sample {
    jobs: 20,
    input: 20_000_000,
    hours: 1,
    waste: 0,
    recovered: [],
    passed: [Passed { kind_id: Id(2), unsorted_price_per_kg: 0, kg: 20_000_000 }],
  }

  gold = sample.Recovered { grade_id: Id(1), metal: :other, price_per_kg: 1, kg: 20_000_000 }
  last = Sample { jobs: 20, input: 20_000_000, hours: 1, waste: 0, recovered: [gold] }
  known = of_each(Map.of_pairs([(Id(1), first), (Id(2), last)]))
  expect known[Id(1)].hidden_in(units.max_held).map(each => each.kg) == [units.max_held]
}
