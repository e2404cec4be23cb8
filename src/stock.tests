import keys
import tasks
import server/scenarios
import ./scene { body, owner, with_server }

with scenarios
with Keys, KeyChecks = scene.test_keys()

test "a heap has no estimate until its kind has been sorted" {
  with_server(() => {
    yard = scene.open_yard()
    _ = scene.buy(owner(), scene.add_heap("Bay 2", yard.motors), kg: "50.001")
    _ = scene.buy(owner(), scene.add_heap("Drums", scene.add_kind("Cable")), kg: "30")
    expect owner().get("/stock").json_at("unestimated_kg") == "1080.001"

    _ = yard.sort(owner())
    reply = owner().get("/stock")
    expect reply.json_at("heaps.0.copper_kg") == "108.000"
    expect reply.json_at("heaps.1.aluminum_kg") == "4.000"
    expect reply.json_at("heaps.2.copper_kg") == "null"
      and reply.json_at("unestimated_kg") == "30.000"
    expect reply.json_at("copper") == body("'in_piles_kg':12.000,'in_heaps_kg':114.000")
    expect reply.json_at("aluminum") == body("'in_piles_kg':8.000,'in_heaps_kg':76.000")
  })
}

test "a metal's total takes in each of its grades, and each heap's estimate is rounded down" {
  with_server(() => {
    yard = scene.open_yard(kg: "4")
    bright = scene.add_grade("Bright", "copper", "9")
    _ = scene.buy(owner(), scene.add_heap("Bay 2", yard.motors), kg: "1")
    piles = scene.outputs([(yard.copper, "2"), (bright, "0.5")])
    _ = owner().post("/jobs", body("'heap_id':1,'hours':1,'input_kg':3,{piles},'waste_kg':0.5"))

    reply = owner().get("/stock")
    expect reply.json_at("heaps.0.copper_kg") == "0.832"  // 0.666 + 0.166
    expect reply.json_at("grades.0.in_heaps_kg") == "1.332"
    expect reply.json_at("grades.3.in_heaps_kg") == "0.332"
    expect reply.json_at("copper") == body("'in_piles_kg':2.500,'in_heaps_kg':1.664")
  })
}

fn all_copper() -> Kg {
  copper = json.decode<MetalStock>(owner().get("/stock").json_at("copper"))
  copper.in_piles_kg + copper.in_heaps_kg
}

test "metal is counted once while it's being sorted, and afterward" {
  with_server(() => {
    yard = scene.open_yard(kg: "400")
    _ = yard.sort(owner())
    _ = simulate(only: [], () => tasks.map_index(6, turn => {
      if turn % 2 == 0 { expect yard.sort(owner()).status() == 201 }
      expect all_copper() == 48
    }))

    reply = owner().get("/stock")
    expect reply.json_at("copper") == body("'in_piles_kg':48.000,'in_heaps_kg':0.000")
    expect reply.int_at("heaps.size") == 0
  })
}

// This is short, so that the simulation can try many more orders of the two requests.
test "a stocktake sees all of a job or none of it" {
  with_server(() => {
    yard = scene.open_yard(kg: "200")
    _ = yard.sort(owner())
    _ = simulate(only: [], () => tasks.map_index(2, turn => {
      if turn == 0 { expect yard.sort(owner()).status() == 201 } else { expect all_copper() == 24 }
    }))
  })
}
