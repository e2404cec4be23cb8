// Jobs that pass weight on to other heaps.
import keys
import tasks
import server/scenarios
import ./motor_yard { copper, job, motors, pass, sort, stators, strip, weights, windings }
import ./scene { body, created, owner, void, with_server }

with scenarios
with Keys, KeyChecks = scene.test_keys()

fn listed(query: Str) -> List<Int> {
  reply = owner().get("/jobs?{query}")
  List.filled_by(reply.int_at("items.size"), at => reply.int_at("items.{at}.id"))
}

test "a job adds what it passes on to those heaps, and is listed under each" {
  with_server(() => {
    motor_yard.open_yard()
    first = strip()
    expect weights() == ["9000.000", "500.000", "0.000", "20.000", "100.000"]
    expect listed("to_heap_id={stators}") == [first] and listed("to_heap_id={motors}") == []

    second = job(motors, "10", to_heaps: [(windings, "3.001"), (stators, "6.999")])
    expect second.json_at("to_heaps")
      == "[{body("'heap_id':2,'kg':6.999")},{body("'heap_id':3,'kg':3.001")}]"
    expect owner().get("/jobs/{sort()}").json_at("to_heaps") == "[]"
    third = created(pass(stators, windings))
    expect void("jobs", third).status() == 200
    expect listed("to_heap_id={stators}") == [created(second), first]
    expect listed("to_heap_id={windings}") == [third, created(second)]
    expect listed("to_heap_id={windings}&heap_id={stators}") == [third]
  })
}

test "what's passed on is weighed like an output, and a refused job changes nothing" {
  with_server(() => {
    motor_yard.open_yard()
    twice = job(motors, "100", to_heaps: [(stators, "50"), (stators, "50")])
    expect twice.status() == 400 and twice.text_at("code") == "repeated_heap"
    expect pass(motors, 99, "100").status() == 404
    expect job(motors, "100", to_heaps: [(stators, "50")], waste: "40").text_at("code")
      == "unbalanced"

    why = ",'difference_reason':'scales','difference_kg':"
    heavy =
      job(motors, "100", outputs: [(copper, "60")], to_heaps: [(stators, "41")], more: "{why}-1")
    expect heavy.text_at("code") == "outweighs_input"
    expect job(motors, "100", to_heaps: [(stators, "94.999")], more: "{why}5.001").text_at("code")
      == "difference_too_large"
    for kg in ["0", "-1", "0.0001", "1000000.001"] {
      expect job(motors, "100", to_heaps: [(stators, kg)], waste: "100").status() == 400
    }

    _ = created(scene.adjust("'heap_id':{stators}", "10000000"))
    full = pass(motors, stators, "100")
    expect full.status() == 409 and full.text_at("code") == "too_much"
    expect weights() == ["10000.000", "10000000.000", "0.000", "0.000", "0.000"]
    expect listed("") == []
  })
}

test "a job can pass weight to 20 heaps, and no more" {
  with_server(() => {
    motor_yard.open_yard()
    shares = List.filled_by(21, n => (scene.add_heap("Bay {n}", stators), "1"[..]))
    expect job(motors, "21", to_heaps: shares).status() == 400
    expect job(motors, "20", to_heaps: shares[1..]).int_at("to_heaps.size") == 20
  })
}

test "a void takes back what was passed on, if it's still there" {
  with_server(() => {
    motor_yard.open_yard()
    (first, second) = (strip(), sort())
    refused = void("jobs", first)
    expect refused.status() == 409 and refused.text_at("code") == "not_enough"
    expect weights() == ["9000.000", "300.000", "0.000", "70.000", "100.000"]

    expect void("jobs", second).status() == 200 and void("jobs", first).status() == 200
    expect weights() == ["10000.000", "0.000", "0.000", "0.000", "0.000"]
    expect scene.ceiling(motors) == "0.4500"
  })
}

test "a job can't be voided while what it passed on is being sorted" {
  with_server(() => {
    motor_yard.open_yard()
    first = strip()
    statuses = simulate(only: [], () => tasks.map_index(2, turn => {
      if turn == 0 { void("jobs", first).status() } else { pass(stators, windings).status() }
    }))

    expect statuses == [200, 409] or statuses == [409, 201]
    expect weights()[..3]
      == if statuses[0] == 200 {
        ["10000.000", "0.000", "0.000"]
      } else {
        ["9000.000", "490.000", "10.000"]
      }
  })
}

test "hands who list the same heaps in different orders don't deadlock" {
  set_time_limit(5m)
  with_server(() => {
    motor_yard.open_yard()
    other = scene.add_heap("More motors", motors)
    _ = created(scene.adjust("'heap_id':{other}", "10"))
    since = scenarios.checkpoint()
    statuses = simulate(
      only: [],
      () => tasks.map(
        [(motors, stators, windings), (other, windings, stators)],
        ((from, first, second)) => job(from, "10", to_heaps: [(first, "7"), (second, "3")])
          .status(),
      ),
    )

    expect statuses == [201, 201] and not since.was_logged("deadlock")
    expect weights()[..3] == ["9990.000", "10.000", "10.000"]
  })
}
