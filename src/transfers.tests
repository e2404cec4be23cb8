// Jobs that pass weight on to other heaps.
import keys
import tasks
import server/scenarios
import ./scene { JobRequest, body, created, new_job, owner, void }
import ./yard {
  add_stages, copper, motor_bay, motors, passing_job, stator_bay, stator_job, stators,
  stripping_job, weights, winding_bay, with_yard,
}

with scenarios
with Keys, KeyChecks = scene.test_keys()

fn listed(query: Str) -> List<Int> {
  reply = owner().get("/jobs?{query}")
  List.filled_by(reply.int_at("items.size"), at => reply.int_at("items.{at}.id"))
}

test "a job adds what it passes on to those heaps, and is listed under each" {
  with_yard(() => {
    add_stages()
    first = created(stripping_job.send())
    expect weights() == ["9000.000", "500.000", "0.000", "20.000", "100.000"]
    expect listed("to_heap_id={stator_bay}") == [first] and listed("to_heap_id={motor_bay}") == []

    second =
      new_job(motor_bay, "10", to_heaps: [(winding_bay, "3.001"), (stator_bay, "6.999")]).send()
    expect second.json_at("to_heaps")
      == "[{body("'heap_id':2,'kg':6.999")},{body("'heap_id':3,'kg':3.001")}]"
    expect owner().get("/jobs/{created(stator_job.send())}").json_at("to_heaps") == "[]"
    third = created(passing_job(stator_bay, winding_bay).send())
    expect void("jobs", third).status() == 200
    expect listed("to_heap_id={stator_bay}") == [created(second), first]
    expect listed("to_heap_id={winding_bay}") == [third, created(second)]
    expect listed("to_heap_id={winding_bay}&heap_id={stator_bay}") == [third]
  })
}

test "what's passed on is weighed like an output, and a refused job changes nothing" {
  with_yard(() => {
    add_stages()
    twice = new_job(motor_bay, "100", to_heaps: [(stator_bay, "50"), (stator_bay, "50")]).send()
    expect twice.status() == 400 and twice.text_at("code") == "repeated_heap"
    expect passing_job(motor_bay, 99, "100").send().status() == 404
    short = new_job(motor_bay, "100", to_heaps: [(stator_bay, "50")], waste: "40")
    expect short.send().text_at("code") == "unbalanced"

    light = new_job(
      motor_bay,
      "100",
      to_heaps: [(stator_bay, "94.999")],
      difference: "5.001",
      reason: "scales",
    )
    heavy = JobRequest {
      ..light,
      outputs: [(copper, "60")],
      to_heaps: [(stator_bay, "41")],
      difference: "-1",
    }

    expect heavy.send().text_at("code") == "outweighs_input"
    expect light.send().text_at("code") == "difference_too_large"
    for kg in ["0", "-1", "0.0001", "1000000.001"] {
      expect new_job(motor_bay, "100", to_heaps: [(stator_bay, kg)], waste: "100").send().status()
        == 400
    }

    _ = created(scene.adjust("'heap_id':{stator_bay}", "10000000"))
    full = passing_job(motor_bay, stator_bay, "100").send()
    expect full.status() == 409 and full.text_at("code") == "too_much"
    expect weights() == ["10000.000", "10000000.000", "0.000", "0.000", "0.000"]
    expect listed("") == []
  })
}

test "a job can pass weight to 20 heaps, and no more" {
  with_yard(() => {
    add_stages()
    shares: List<(Int, Text)> = List.filled_by(21, n => (scene.add_heap("Bin {n}", stators), "1"))
    expect new_job(motor_bay, "21", to_heaps: shares).send().status() == 400
    expect new_job(motor_bay, "20", to_heaps: copy shares[1..]).send().int_at("to_heaps.size") == 20
  })
}

test "a void takes back what was passed on, if it's still there" {
  with_yard(() => {
    add_stages()
    (first, second) = (created(stripping_job.send()), created(stator_job.send()))
    refused = void("jobs", first)
    expect refused.status() == 409 and refused.text_at("code") == "not_enough"
    expect weights() == ["9000.000", "300.000", "0.000", "70.000", "100.000"]

    expect void("jobs", second).status() == 200 and void("jobs", first).status() == 200
    expect weights() == ["10000.000", "0.000", "0.000", "0.000", "0.000"]
    expect scene.ceiling(motors) == "0.4500"
  })
}

test "a job can't be voided while what it passed on is being sorted" {
  with_yard(is_priced: false, () => {
    add_stages()
    first = created(stripping_job.send())
    statuses = simulate(only: [], () => tasks.map_index(2, turn => {
      if turn == 0 {
        void("jobs", first).status()
      } else {
        passing_job(stator_bay, winding_bay).send().status()
      }
    }))

    expect statuses == [200, 409] or statuses == [409, 201]
    expect weights()[..3]
      == if statuses[0] == 200 {
        ["10000.000", "0.000", "0.000"]
      } else {
        ["9000.000", "490.000", "10.000"]
      }
  })
}

test "hands who list the same heaps in different orders don't deadlock" {
  set_time_limit(5m)
  with_yard(is_priced: false, () => {
    add_stages()
    other = scene.add_heap("More motors", motors)
    _ = created(scene.adjust("'heap_id':{other}", "10"))
    since = scenarios.checkpoint()
    statuses = simulate(
      only: [],
      () => tasks.map(
        [(motor_bay, stator_bay, winding_bay), (other, winding_bay, stator_bay)],
        ((from, first, second)) => new_job(from, "10", to_heaps: [(first, "7"), (second, "3")])
          .send()
          .status(),
      ),
    )

    expect statuses == [201, 201] and not since.was_logged("deadlock")
    expect weights()[..3] == ["9990.000", "10.000", "10.000"]
  })
}
