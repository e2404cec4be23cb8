import keys
import tasks
import server/scenarios { Reply, TestClient }
import ./scene { Yard, body, heap_kg, hire, owner, pile_kg, with_server }

with scenarios
with Keys, KeyChecks = scene.test_keys()

// Sorts 100 kg into `copper` and 10 kg of aluminum.
fn sort_100(yard: Yard, copper: Str, rest: Str) -> Reply {
  outputs = scene.outputs([(yard.copper, copper), (yard.aluminum, "10")])
  owner().post("/jobs", body("'heap_id':{yard.heap},'hours':2,'input_kg':100,{outputs},{rest}"))
}

test "a job moves its weight from the heap to the piles" {
  with_server(() => {
    yard = scene.open_yard()
    id = scene.created(yard.sort(hire("hal", "hand")))
    expect heap_kg(yard.heap) == "900.000"
    expect [yard.copper, yard.aluminum, yard.steel].map(grade => pile_kg(grade))
      == ["12.000", "8.000", "70.000"]
    expect owner().get("/jobs/{id}").json_at("outputs.0")
      == body("'grade_id':{yard.copper},'kg':12.000")
    expect owner().get("/jobs?heap_id={yard.heap}").int_at("items.0.recorded_by") == 2
    expect yard.sort(hire("cleo", "clerk")).status() == 403
  })
}

test "a job has to balance to the gram, and explain its difference" {
  with_server(() => {
    yard = scene.open_yard()
    expect sort_100(yard, "20", "'waste_kg':69.999").text_at("code") == "unbalanced"
    expect sort_100(yard, "20", "'waste_kg':68,'difference_kg':2").text_at("code")
      == "reason_needed"
    why = "'difference_reason':'rain'"
    expect sort_100(yard, "20", "'waste_kg':68,'difference_kg':-2,{why}").text_at("code")
      == "unbalanced"
    expect heap_kg(yard.heap) == "1000.000" and pile_kg(yard.copper) == "0.000"

    expect sort_100(yard, "20", "'waste_kg':68,'difference_kg':2,{why}").status() == 201
    expect sort_100(yard, "20", "'waste_kg':72,'difference_kg':-2,{why}").status() == 201
    expect heap_kg(yard.heap) == "800.000" and pile_kg(yard.copper) == "40.000"
  })
}

test "a difference can't make metal or waste out of nothing" {
  with_server(() => {
    yard = scene.open_yard()
    why = "'difference_reason':'scale'"
    expect sort_100(yard, "91", "'waste_kg':0,'difference_kg':-1,{why}").text_at("code")
      == "outweighs_input"
    expect sort_100(yard, "1", "'waste_kg':101,'difference_kg':-12,{why}").text_at("code")
      == "outweighs_input"
  })
}

// Records a job that gave `copper`, and blames its difference on `reason`.
fn sort_with_difference(
  hand: TestClient,
  input: Str = "100",
  copper: Str = "12",
  waste: Str,
  difference: Str,
  reason: Str = "scales",
) -> Reply {
  hand.post("/jobs", body("""
    'heap_id':1,'hours':1,'input_kg':{input},{scene.outputs([(1, copper)])},'waste_kg':{waste},
    'difference_kg':{difference},'difference_reason':'{reason}'
    """))
}

test "a difference may be 5% of the input either way, whoever records it" {
  is_owner = each(false, true)
  with_server(() => {
    yard = scene.open_priced_yard()
    hand = if is_owner { owner() } else { hire("hal", "hand") }
    expect sort_with_difference(hand, waste: "83", difference: "5").status() == 201
    expect sort_with_difference(hand, waste: "93", difference: "-5").status() == 201

    for (refused, most) in [
      (sort_with_difference(hand, waste: "82.999", difference: "5.001"), "5.000"),
      (sort_with_difference(hand, waste: "93.001", difference: "-5.001"), "5.000"),
      (sort_with_difference(hand, copper: "100", waste: "88", difference: "-88"), "5.000"),
      (sort_with_difference(hand, input: "1012", waste: "0", difference: "1000"), "50.600"),
      (sort_with_difference(hand, input: "20.019", waste: "7.018", difference: "1.001"), "1.000"),
    ] {
      expect refused.status() == 422 and refused.text_at("code") == "difference_too_large"
      expect refused.text_at("error").contains(" {most} kg")
    }

    expect sort_with_difference(hand, waste: "50", difference: "20").text_at("code") == "unbalanced"
    expect heap_kg(yard.heap) == "49800.000" and pile_kg(yard.copper) == "24.000"
    expect owner().get("/jobs").int_at("items.size") == 2
  })
}

test "a job's other faults are reported before a difference that's too large" {
  with_server(() => {
    yard = scene.open_yard()
    rest = "'waste_kg':50,'difference_kg':20"
    expect sort_100(yard, "20", rest).text_at("code") == "reason_needed"
    expect sort_100(Yard { ..yard, copper: yard.aluminum }, "20", "{rest},'difference_reason':'x'")
        .text_at("code")
      == "repeated_grade"
    expect sort_with_difference(owner(), waste: "101", difference: "-13").text_at("code")
      == "outweighs_input"
    for reason in [" ", `a\u0000b`] {
      expect sort_with_difference(owner(), waste: "68", difference: "20", reason: reason).status()
        == 400
    }
  })
}

test "a job may yield only waste, but not an unknown or a repeated grade" {
  with_server(() => {
    yard = scene.open_yard()
    expect sort_100(Yard { ..yard, copper: 99 }, "20", "'waste_kg':70").status() == 404
    expect sort_100(Yard { ..yard, copper: yard.aluminum }, "20", "'waste_kg':70").text_at("code")
      == "repeated_grade"
    expect heap_kg(yard.heap) == "1000.000"

    dirt = body("'heap_id':{yard.heap},'hours':1,'input_kg':5,'outputs':[],'waste_kg':5")
    expect owner().post("/jobs", dirt).json_at("outputs") == "[]"
  })
}

test "hands who work at the same time can't sort the same scrap twice" {
  with_server(() => {
    yard = scene.open_yard(kg: "250")
    statuses = tasks.map_index(4, _ => yard.sort(owner()).status())
    expect statuses.sorted() == [201, 201, 409, 409]
    expect heap_kg(yard.heap) == "50.000" and pile_kg(yard.copper) == "24.000"
  })
}

test "hands who list the same grades in different orders don't deadlock" {
  set_time_limit(5m)
  with_server(() => {
    yard = scene.open_yard()
    other = Yard {
      ..yard,
      heap: scene.add_heap("Bay 2", yard.motors),
      copper: yard.steel,
      steel: yard.copper,
    }

    _ = scene.created(scene.buy(owner(), other.heap, kg: "100"))
    since = scenarios.checkpoint()
    statuses =
      simulate(only: [], () => tasks.map([yard, other], each => each.sort(owner()).status()))
    expect statuses == [201, 201] and not since.was_logged("deadlock")
    expect pile_kg(yard.copper) == "82.000" and pile_kg(yard.steel) == "82.000"
  })
}

test "a job that's retried is saved whole and once, whatever fails" {
  set_time_limit(5m)
  with_server(() => {
    yard = scene.open_yard()
    hand = owner().with_header("idempotency-key", "job 1")
    _ = simulate(() => yard.sort(hand))
    expect scenarios.becomes_true(5m, () => yard.sort(hand).end is :status(201))
    expect heap_kg(yard.heap) == "900.000" and pile_kg(yard.copper) == "12.000"
  })
}
