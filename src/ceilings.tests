import keys
import server/scenarios
import ./scene { body, buy, ceiling, created, new_job, owner }
import ./yard {
  add_stages, copper, motor_bay, motor_job, motors, stator_bay, stator_job, stators, stripping_job,
  winding_bay, windings, with_yard,
}

with scenarios
with Keys, KeyChecks = scene.test_keys()

test "a ceiling needs rates and something to go by, and then follows the prices" {
  with_yard(is_priced: false, () => {
    expect owner().get("/ceilings").text_at("code") == "rates_not_set"
    scene.set_rates(labor: "20", disposal: "0.1", margin: "10")
    expect ceiling(motors) == "null"

    _ = motor_job.send()
    expect ceiling(motors) == "0.7290"  // (96 + 12 + 14 - 40 - 1) * 0.9 / 100
    _ = owner().patch("/grades/{copper}", body("'price_per_kg':7"))
    expect ceiling(motors) == "0.6210"
    scene.set_unsorted_price(motors, "1")
    expect ceiling(motors) == "0.9000"
  })
}

test "a purchase keeps the ceiling of its day, and is marked if it's above that" {
  with_yard(is_priced: false, () => {
    scene.set_rates(labor: "20", disposal: "0.1", margin: "10")
    _ = motor_job.send()
    expect buy(owner(), motor_bay, kg: "5", price: "0.729").json_at("is_over_ceiling") == "false"
    expect buy(owner(), motor_bay, kg: "5", price: "0.7291").json_at("is_over_ceiling") == "true"

    scene.set_rates(labor: "1", disposal: "0", margin: "0")
    over = owner().get("/purchases?is_over_ceiling=true")
    expect over.int_at("items.size") == 1 and over.json_at("items.0.ceiling_per_kg") == "0.7290"
  })
}

test "a kind that has never been sorted is priced by what it fetches unsorted" {
  with_yard(kg: "50000", () => {
    cable = scene.add_kind("Cable", unsorted_price: "1.2345")
    heap = scene.add_heap("Bay 2", cable)
    expect buy(owner(), heap, kg: "5", price: "50").json_at("is_over_ceiling") == "true"
    expect buy(owner(), heap, kg: "5", price: "1.1110").json_at("is_over_ceiling") == "false"
    expect buy(owner(), heap, kg: "5", price: "1.1111").json_at("is_over_ceiling") == "true"
    expect owner().get("/ceilings").json_at("items.1")
      == body("'kind_id':{cable},'name':'Cable','ceiling_per_kg':1.1110,'jobs':0,'sorted_kg':0.000")
    expect owner().get("/advice").int_at("unknown.1.id") == heap
    expect owner().get("/stock").json_at("heaps.1.copper_kg") == "null"

    scene.set_unsorted_price(cable, "0")
    expect ceiling(cable) == "null"
    expect buy(owner(), heap, kg: "5", price: "50").json_at("is_over_ceiling") == "false"
  })
}

test "an unsorted price that's rounded down to nothing is still a ceiling" {
  with_yard(() => {
    scene.set_unsorted_price(motors, "0.0001")
    expect ceiling(motors) == "0.0000"
    expect buy(owner(), motor_bay, kg: "5", price: "0.0001").json_at("is_over_ceiling") == "true"
  })
}

test "what's passed on is worth the better of its unsorted price and sorting it" {
  with_yard(() => {
    add_stages()
    _ = created(stripping_job.send())
    expect ceiling(motors) == "0.5148"  // (160 + 150 + 500 * 0.8 - 100 - 38) * 0.9 / 1000

    _ = created(stator_job.send())
    expect ceiling(motors) == "0.8410" and ceiling(stators) == "1.3725"
    scene.set_unsorted_price(stators, "2")
    expect ceiling(motors) == "1.0548"
  })
}

test "a ceiling looks through three stages, for a purchase too" {
  with_yard(() => {
    add_stages()
    _ = created(stripping_job.send())
    _ = new_job(stator_bay, "300", hours: "2", to_heaps: [(winding_bay, "100")], waste: "200")
      .send()

    expect ceiling(motors) == "0.5148"

    _ = new_job(winding_bay, "70", outputs: [(copper, "60")], waste: "10").send()
    expect [motors, stators, windings].map(kind => ceiling(kind)) == ["1.0483", "1.7871", "5.9014"]
    expect owner().get("/advice").json_at("sort.0.sorted_value") == "11725.65"
    expect buy(owner(), motor_bay, kg: "5", price: "1.0483").json_at("is_over_ceiling") == "false"
    expect buy(owner(), motor_bay, kg: "5", price: "1.0484").json_at("is_over_ceiling") == "true"
  })
}
