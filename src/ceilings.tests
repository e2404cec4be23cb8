import keys
import server/scenarios
import ./scene { body, buy, owner, with_server }

with scenarios
with Keys, KeyChecks = scene.test_keys()

fn first_ceiling() -> Text { owner().get("/ceilings").json_at("items.0.ceiling_per_kg") }

test "a ceiling needs rates and a job, and then follows the prices" {
  with_server(() => {
    yard = scene.open_yard()
    expect owner().get("/ceilings").text_at("code") == "rates_not_set"
    scene.set_rates(labor: "20", disposal: "0.1", margin: "10")
    expect first_ceiling() == "null"

    _ = yard.sort(owner())
    expect first_ceiling() == "0.7290"  // (96 + 12 + 14 - 40 - 1) * 0.9 / 100
    _ = owner().patch("/grades/{yard.copper}", body("'price_per_kg':7"))
    expect first_ceiling() == "0.6210"
    _ = owner().patch("/kinds/{yard.motors}", body("'unsorted_price_per_kg':1"))
    expect first_ceiling() == "0.9000"
  })
}

test "a purchase keeps the ceiling of its day, and is marked if it's above that" {
  with_server(() => {
    yard = scene.open_yard()
    scene.set_rates(labor: "20", disposal: "0.1", margin: "10")
    _ = yard.sort(owner())
    expect buy(owner(), yard.heap, kg: "5", price: "0.729").json_at("is_over_ceiling") == "false"
    expect buy(owner(), yard.heap, kg: "5", price: "0.7291").json_at("is_over_ceiling") == "true"

    scene.set_rates(labor: "1", disposal: "0", margin: "0")
    over = owner().get("/purchases?is_over_ceiling=true")
    expect over.int_at("items.size") == 1 and over.json_at("items.0.ceiling_per_kg") == "0.7290"
  })
}
