// Correcting a heap. loops.tests has the corrections that would make a loop.
import keys
import tasks
import server/scenarios { Reply }
import ./scene {
  JobRequest, body, ceiling, change_kind, created, hire, new_job, owner, read_all, yield_of,
}
import ./yard {
  add_stages, copper, copper_job, motor_bay, motors, passing_job, stator_bay, stator_job, stators,
  windings, with_yard,
}

with scenarios
with Keys, KeyChecks = scene.test_keys()

const transformers = 4
const bay_4 = 4

// Bay 4 is entered as Motors, but holds transformers. It and Bay 1 have each had a job.
fn add_mistaken_bay() {
  add_stages()
  _ = scene.add_kind("Transformers", unsorted_price: "0.6")
  _ = created(scene.buy(owner(), scene.add_heap("Bay 4", motors), "5000"))
  _ = created(copper_job(1000, 120, hours: 10).send())
  _ = created(JobRequest { ..copper_job(1000, 300, hours: 10), heap: bay_4 }.send())
  expect ceiling(motors) == "1.2609" and ceiling(transformers) == "0.5400"
}

fn correct() { expect change_kind(bay_4, transformers).status() == 200 }
fn patch(heap: Int, fields: Str) -> Reply { owner().patch("/heaps/{heap}", body(fields)) }

fn learned_from(kind: Int) -> Text {
  taught = yield_of(kind)
  "{taught.int_at("learned.jobs")} jobs, {taught.json_at("learned.input_kg")} kg"
}

fn reports() -> List<Text> {
  read_all(["/heaps", "/stock", "/ceilings", "/advice", "/warnings"])
    + [motors, transformers, stators, windings].map(kind => yield_of(kind).body)
}

test "the reports follow a correction at once, and are as they were once it's changed back" {
  with_yard(kg: "5000", () => {
    add_mistaken_bay()
    at_first = reports()
    reply = change_kind(bay_4, transformers)
    expect reply.status() == 200
    expect reply.body == body("'id':4,'name':'Bay 4','kind_id':{transformers},'kg':4000.000")
    expect ceiling(motors) == "0.6048" and ceiling(transformers) == "1.9170"
    for kind in [motors, transformers] { expect learned_from(kind) == "1 jobs, 1000.000 kg" }

    stock = owner().get("/stock")
    expect stock.json_at("copper.in_piles_kg") == "420.000"
    expect [0, 1].map(at => stock.json_at("heaps.{at}.copper_kg")) == ["480.000", "1200.000"]

    advice = owner().get("/advice")
    expect advice.int_at("sort.size") == 2
    expect advice.int_at("sort.0.heap_id") == bay_4 and advice.json_at("sort.0.profit") == "6120.00"
    expect advice.int_at("sort.1.heap_id") == motor_bay
      and advice.json_at("sort.1.profit") == "688.00"

    expect change_kind(bay_4, motors).status() == 200
    expect reports() == at_first
  })
}

test "a kind that loses its last heap has no yield" {
  with_yard(kg: "5000", () => {
    add_mistaken_bay()
    correct()
    expect change_kind(motor_bay, transformers).status() == 200
    expect yield_of(motors).json_at("learned") == "null" and ceiling(motors) == "0.4500"
    expect learned_from(transformers) == "2 jobs, 2000.000 kg" and ceiling(transformers) == "1.2609"
  })
}

test "an empty heap takes its jobs with it, and the warnings follow" {
  with_yard(kg: "5000", () => {
    add_mistaken_bay()
    _ = created(scene.adjust("'heap_id':{bay_4}", "-4000"))
    expect scene.promise(copper, "1000").json_at("warning") == "null"
    correct()
    expect owner().get("/warnings").json_at("items.0.short_kg") == "100.000"
  })
}

test "a purchase keeps the ceiling and the mark that it was recorded with" {
  with_yard(kg: "5000", () => {
    add_mistaken_bay()
    earlier = scene.buy(owner(), bay_4, "100", price: "1.5")
    expect earlier.json_at("ceiling_per_kg") == "1.2609"
    expect earlier.json_at("is_over_ceiling") == "true"
    correct()
    expect owner().get("/purchases").json_at("items.0") == earlier.body

    later = scene.buy(owner(), bay_4, "100", price: "1.5")
    expect later.json_at("ceiling_per_kg") == "1.9170"
    expect later.json_at("is_over_ceiling") == "false"
  })
}

test "its jobs take their places among the new kind's in the order that they were recorded" {
  with_yard(kg: "5000", () => {
    add_mistaken_bay()
    bay = scene.add_heap("Bay 5", transformers)
    _ = created(scene.buy(owner(), bay, "1000"))
    jobs = List.filled_by(20, _ => created(JobRequest { ..copper_job(50, 10), heap: bay }.send()))
    correct()
    expect learned_from(transformers) == "20 jobs, 1000.000 kg"
    expect ceiling(transformers) == "1.0080"

    expect scene.void("jobs", jobs[7]).status() == 200
    expect learned_from(transformers) == "20 jobs, 1950.000 kg"
    expect ceiling(transformers) == "1.4741"
  })
}

test "what was passed to a heap counts as passed to its new kind" {
  with_yard(kg: "5000", () => {
    add_mistaken_bay()
    correct()
    _ = created(
      new_job(
        motor_bay,
        "1000",
        hours: "5",
        outputs: [(copper, "20")],
        to_heaps: [(stator_bay, "500")],
        waste: "480",
      ).send()
    )
    expect ceiling(motors) == "0.4878"

    expect change_kind(stator_bay, windings).status() == 200
    expect yield_of(motors).json_at("learned.to_kinds")
      == "[{body("'kind_id':{windings},'percent':25.00")}]"
    expect ceiling(motors) == "0.4500"

    _ = created(stator_job.send())
    expect [motors, stators, windings].map(kind => ceiling(kind)) == ["0.6509", "0.7200", "1.3725"]
  })
}

test "a field that's left out stays, and a heap may be given its own name and kind" {
  with_yard(kg: "5000", () => {
    add_mistaken_bay()
    for fields in ["'name':'Back bay'", "'name':'Back bay','kind_id':{motors}", ""] {
      reply = patch(bay_4, fields)
      expect reply.status() == 200
      expect reply.body == body("'id':4,'name':'Back bay','kind_id':{motors},'kg':4000.000")
      expect owner().get("/heaps/{bay_4}").body == reply.body
    }
  })
}

test "a correction that's refused changes nothing" {
  with_yard(kg: "5000", () => {
    add_mistaken_bay()
    at_first = reports()
    for role in ["clerk", "hand"] {
      expect hire(role, role).patch("/heaps/{bay_4}", body("'kind_id':{transformers}")).status()
        == 403
    }

    taken = patch(bay_4, "'name':'Bay 1','kind_id':{transformers}")
    expect taken.status() == 409 and taken.text_at("code") == "name_taken"
    for name in ["Back bay", "Bay 1"] {
      expect patch(bay_4, "'name':'{name}','kind_id':99").status() == 404
    }

    for fields in ["'kind_id':{transformers}", "'name':' '"] {
      expect patch(99, fields).status() == 404
    }

    for fields in [
      "'name':' '",
      "'name':' ','kind_id':99",
      "'kind_id':{transformers},'kg':4000",
      "'name':null",
      "'kind_id':null",
      `'name':'a\u0000b','kind_id':4`,
    ] {
      expect patch(bay_4, fields).status() == 400
    }

    expect reports() == at_first
  })
}

test "a correction moves no weight, and alters no record" {
  with_yard(kg: "5000", () => {
    add_mistaken_bay()
    _ = created(passing_job(bay_4, stator_bay, "100").send())
    _ = created(scene.deliver(created(scene.promise(copper, "50")), "20"))
    _ = created(scene.adjust("'heap_id':{bay_4}", "-1"))
    records: [Str; 6] = ["/purchases", "/jobs", "/deliveries", "/adjustments", "/sales", "/grades"]
    at_first = read_all(records)
    expect patch(bay_4, "'name':'Back bay','kind_id':{transformers}").status() == 200
    expect change_kind(stator_bay, windings).status() == 200
    expect read_all(records) == at_first
    expect [motor_bay, bay_4, stator_bay].map(bay => scene.heap_kg(bay))
      == ["4000.000", "3899.000", "100.000"]
  })
}

test "a correction loses nothing of a purchase or a job that's recorded at the same moment" {
  set_time_limit(5m)
  with_yard(kg: "5000", () => {
    add_mistaken_bay()
    statuses = simulate(only: [], () => tasks.map_index(3, turn => match turn {
      0 => change_kind(bay_4, transformers).status()
      1 => scene.buy(owner(), bay_4, "100").status()
      else => new_job(bay_4, "10", waste: "10").send().status()
    }))

    expect statuses == [200, 201, 201] and scene.heap_kg(bay_4) == "4090.000"
    expect learned_from(motors) == "1 jobs, 1000.000 kg"
    expect learned_from(transformers) == "2 jobs, 1010.000 kg"
  })
}
