// Correcting a heap. loops.tests has the corrections that would make a loop.
import keys
import tasks
import server/scenarios { Reply }
import ./motor_yard { copper, job }
import ./scene { body, ceiling, change_kind, created, hire, owner, read_all, with_server, yield_of }

with scenarios
with Keys, KeyChecks = scene.test_keys()

const motors = 1
const transformers = 2
const stators = 3
const windings = 4

// Bay 2 is entered as Motors, but holds transformers. Each bay's id is its number.
fn with_yard(case: fn()) {
  with_server(() => {
    scene.set_rates(labor: "20", disposal: "0.1", margin: "10")
    _ = scene.add_grade("Copper", "copper", "8")
    prices = [("Motors", "0.5"), ("Transformers", "0.6"), ("Stators", "0.8"), ("Windings", "0")]
    for (name, price) in prices {
      _ = created(owner().post("/kinds", body("'name':'{name}','unsorted_price_per_kg':{price}")))
    }

    for at, kind in [motors, motors, stators] { _ = scene.add_heap("Bay {at + 1}", kind) }
    for bay in [1, 2] { _ = created(scene.buy(owner(), bay, "5000")) }
    _ = created(job(1, "1000", hours: "10", outputs: [(copper, "120")], waste: "880"))
    _ = created(job(2, "1000", hours: "10", outputs: [(copper, "300")], waste: "700"))
    expect ceiling(motors) == "1.2609" and ceiling(transformers) == "0.5400"
    case()
  })
}

fn correct() { expect change_kind(2, transformers).status() == 200 }
fn patch(heap: Int, fields: Str) -> Reply { owner().patch("/heaps/{heap}", body(fields)) }

fn learned_from(kind: Int) -> Text {
  taught = yield_of(kind)
  "{taught.int_at("learned.jobs")} jobs, {taught.json_at("learned.input_kg")} kg"
}

fn reports() -> List<Text> {
  read_all(["/heaps", "/stock", "/ceilings", "/advice", "/warnings"])
    + [motors, transformers, stators, windings].map(kind => yield_of(kind).body)
}

test "the reports follow a correction at once, and are as they were once it's changed back" {
  with_yard(() => {
    at_first = reports()
    reply = change_kind(2, transformers)
    expect reply.status() == 200
    expect reply.body == body("'id':2,'name':'Bay 2','kind_id':{transformers},'kg':4000.000")
    expect ceiling(motors) == "0.6048" and ceiling(transformers) == "1.9170"
    for kind in [motors, transformers] { expect learned_from(kind) == "1 jobs, 1000.000 kg" }

    stock = owner().get("/stock")
    expect stock.json_at("copper.in_piles_kg") == "420.000"
    expect [0, 1].map(at => stock.json_at("heaps.{at}.copper_kg")) == ["480.000", "1200.000"]

    advice = owner().get("/advice")
    expect advice.int_at("sort.size") == 2
    expect advice.int_at("sort.0.heap_id") == 2 and advice.json_at("sort.0.profit") == "6120.00"
    expect advice.int_at("sort.1.heap_id") == 1 and advice.json_at("sort.1.profit") == "688.00"

    expect change_kind(2, motors).status() == 200
    expect reports() == at_first
  })
}

test "a kind that loses its last heap has no yield" {
  with_yard(() => {
    correct()
    expect change_kind(1, transformers).status() == 200
    expect yield_of(motors).json_at("learned") == "null" and ceiling(motors) == "0.4500"
    expect learned_from(transformers) == "2 jobs, 2000.000 kg" and ceiling(transformers) == "1.2609"
  })
}

test "an empty heap takes its jobs with it, and the warnings follow" {
  with_yard(() => {
    _ = created(scene.adjust("'heap_id':2", "-4000"))
    expect scene.promise(copper, "1000").json_at("warning") == "null"
    correct()
    expect owner().get("/warnings").json_at("items.0.short_kg") == "100.000"
  })
}

test "a purchase keeps the ceiling and the mark that it was recorded with" {
  with_yard(() => {
    earlier = scene.buy(owner(), 2, "100", price: "1.5")
    expect earlier.json_at("ceiling_per_kg") == "1.2609"
    expect earlier.json_at("is_over_ceiling") == "true"
    correct()
    expect owner().get("/purchases").json_at("items.0") == earlier.body

    later = scene.buy(owner(), 2, "100", price: "1.5")
    expect later.json_at("ceiling_per_kg") == "1.9170"
    expect later.json_at("is_over_ceiling") == "false"
  })
}

test "its jobs take their places among the new kind's in the order that they were recorded" {
  with_yard(() => {
    bay = scene.add_heap("Bay 4", transformers)
    _ = created(scene.buy(owner(), bay, "1000"))
    jobs = List.filled_by(20, _ => created(job(bay, "50", outputs: [(copper, "10")], waste: "40")))
    correct()
    expect learned_from(transformers) == "20 jobs, 1000.000 kg"
    expect ceiling(transformers) == "1.0080"

    expect scene.void("jobs", jobs[7]).status() == 200
    expect learned_from(transformers) == "20 jobs, 1950.000 kg"
    expect ceiling(transformers) == "1.4741"
  })
}

test "what was passed to a heap counts as passed to its new kind" {
  with_yard(() => {
    correct()
    _ = created(
      job(1, "1000", hours: "5", outputs: [(copper, "20")], to_heaps: [(3, "500")], waste: "480")
    )
    expect ceiling(motors) == "0.4878"

    expect change_kind(3, windings).status() == 200
    expect yield_of(motors).json_at("learned.to_kinds")
      == "[{body("'kind_id':{windings},'percent':25.00")}]"
    expect ceiling(motors) == "0.4500"

    _ = created(job(3, "200", hours: "4", outputs: [(copper, "50")], waste: "150"))
    expect [motors, stators, windings].map(kind => ceiling(kind)) == ["0.6509", "0.7200", "1.3725"]
  })
}

test "a field that's left out stays, and a heap may be given its own name and kind" {
  with_yard(() => {
    for fields in ["'name':'Back bay'", "'name':'Back bay','kind_id':{motors}", ""] {
      reply = patch(2, fields)
      expect reply.status() == 200
      expect reply.body == body("'id':2,'name':'Back bay','kind_id':{motors},'kg':4000.000")
      expect owner().get("/heaps/2").body == reply.body
    }
  })
}

test "a correction that's refused changes nothing" {
  with_yard(() => {
    at_first = reports()
    for role in ["clerk", "hand"] {
      expect hire(role, role).patch("/heaps/2", body("'kind_id':{transformers}")).status() == 403
    }

    taken = patch(2, "'name':'Bay 1','kind_id':{transformers}")
    expect taken.status() == 409 and taken.text_at("code") == "name_taken"
    for name in ["Back bay", "Bay 1"] {
      expect patch(2, "'name':'{name}','kind_id':99").status() == 404
    }

    for fields in ["'kind_id':{transformers}", "'name':' '"] {
      expect patch(99, fields).status() == 404
    }

    for fields in [
      "'name':' '",
      "'name':' ','kind_id':99",
      "'kind_id':{transformers},'kg':4000",
      "'name':null",
      "'kind_id':null",
      `'name':'a\u0000b','kind_id':2`,
    ] {
      expect patch(2, fields).status() == 400
    }

    expect reports() == at_first
  })
}

test "a correction moves no weight, and alters no record" {
  with_yard(() => {
    _ = created(job(2, "100", to_heaps: [(3, "100")]))
    _ = created(scene.deliver(created(scene.promise(copper, "50")), "20"))
    _ = created(scene.adjust("'heap_id':2", "-1"))
    records: [Str; 6] = ["/purchases", "/jobs", "/deliveries", "/adjustments", "/sales", "/grades"]
    at_first = read_all(records)
    expect patch(2, "'name':'Back bay','kind_id':{transformers}").status() == 200
    expect change_kind(3, windings).status() == 200
    expect read_all(records) == at_first
    expect [1, 2, 3].map(bay => scene.heap_kg(bay)) == ["4000.000", "3899.000", "100.000"]
  })
}

test "a correction loses nothing of a purchase or a job that's recorded at the same moment" {
  set_time_limit(5m)
  with_yard(() => {
    statuses = simulate(only: [], () => tasks.map_index(3, turn => match turn {
      0 => change_kind(2, transformers).status()
      1 => scene.buy(owner(), 2, "100").status()
      else => job(2, "10", waste: "10").status()
    }))

    expect statuses == [200, 201, 201] and scene.heap_kg(2) == "4090.000"
    expect learned_from(motors) == "1 jobs, 1000.000 kg"
    expect learned_from(transformers) == "2 jobs, 1010.000 kg"
  })
}
