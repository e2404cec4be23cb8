import keys
import tasks
import server/scenarios
import ./scene { body, new_job, owner }
import ./yard { copper, motor_bay, motor_job, motors, with_yard }

with scenarios
with Keys, KeyChecks = scene.test_keys()

test "a heap has no estimate until its kind has been sorted" {
  with_yard(kg: "1000", () => {
    _ = scene.buy(owner(), scene.add_heap("Bay 2", motors), kg: "50.001")
    _ = scene.buy(owner(), scene.add_heap("Drums", scene.add_kind("Cable")), kg: "30")
    expect owner().get("/stock").json_at("unestimated_kg") == "1080.001"

    _ = motor_job.send()
    reply = owner().get("/stock")
    expect reply.json_at("heaps.0.copper_kg") == "108.000"
    expect reply.json_at("heaps.1.aluminum_kg") == "4.000"
    expect reply.json_at("heaps.2.copper_kg") == "null"
      and reply.json_at("unestimated_kg") == "30.000"
    expect reply.json_at("copper") == body("'in_piles_kg':12.000,'in_heaps_kg':114.000")
    expect reply.json_at("aluminum") == body("'in_piles_kg':8.000,'in_heaps_kg':76.000")
  })
}

test "a metal's total takes in each of its grades, and each heap's estimate is rounded down" {
  with_yard(kg: "4", () => {
    bright = scene.add_grade("Bright", "copper", "9")
    _ = scene.buy(owner(), scene.add_heap("Bay 2", motors), kg: "1")
    job = new_job(motor_bay, "3", outputs: [(copper, "2"), (bright, "0.5")], waste: "0.5")
    _ = scene.created(job.send())

    reply = owner().get("/stock")
    expect reply.json_at("heaps.0.copper_kg") == "0.832"  // 0.666 + 0.166
    expect reply.json_at("grades.0.in_heaps_kg") == "1.332"
    expect reply.json_at("grades.3.in_heaps_kg") == "0.332"
    expect reply.json_at("copper") == body("'in_piles_kg':2.500,'in_heaps_kg':1.664")
  })
}

fn all_copper() -> Kg {
  counted = json.decode<MetalStock>(owner().get("/stock").json_at("copper"))
  counted.in_piles_kg + counted.in_heaps_kg
}

test "metal is counted once while it's being sorted, and afterward" {
  with_yard(kg: "400", is_priced: false, () => {
    _ = motor_job.send()
    _ = simulate(only: [], () => tasks.map_index(6, turn => {
      if turn % 2 == 0 { expect motor_job.send().status() == 201 }
      expect all_copper() == 48
    }))

    reply = owner().get("/stock")
    expect reply.json_at("copper") == body("'in_piles_kg':48.000,'in_heaps_kg':0.000")
    expect reply.int_at("heaps.size") == 0
  })
}

// This is short, so that the simulation can try many more orders of the two requests.
test "a stocktake sees all of a job or none of it" {
  with_yard(kg: "200", is_priced: false, () => {
    _ = motor_job.send()
    _ = simulate(only: [], () => tasks.map_index(2, turn => {
      if turn == 0 { expect motor_job.send().status() == 201 } else { expect all_copper() == 24 }
    }))
  })
}
