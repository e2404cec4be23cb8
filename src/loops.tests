import keys
import tasks
import server/scenarios { Reply }
import ./motor_yard { job, motors, pass, stators, strip, void, weights, windings }
import ./scene { created, owner, with_server }

with scenarios
with Keys, KeyChecks = scene.test_keys()

fn is_loop(reply: Reply) -> Bool {
  reply.status() == 409 and reply.text_at("code") == "kind_loop"
}

test "no kind may lead back to itself, though chains may branch and rejoin" {
  with_server(() => {
    motor_yard.open_yard()
    _ = strip()
    expect is_loop(pass(stators, motors))
    expect is_loop(pass(motors, motors))
    expect is_loop(pass(motors, scene.add_heap("More motors", motors)))

    middle = created(pass(stators, windings))
    expect is_loop(pass(windings, motors))
    expect pass(motors, windings).status() == 201
    expect is_loop(pass(windings, stators))
    expect void(middle).status() == 200
    expect pass(windings, stators).status() == 201
    expect weights()[..3] == ["8990.000", "510.000", "0.000"]
  })
}

test "a loop is refused whichever of a job's heaps would close it" {
  with_server(() => {
    motor_yard.open_yard()
    _ = strip()
    later = scene.add_heap("More motors", motors)
    for back in [motors, later] {
      expect is_loop(job(stators, "10", to_heaps: [(windings, "5"), (back, "5")]))
    }
  })
}

test "a job that its kind no longer learns from still leads on" {
  with_server(() => {
    motor_yard.open_yard()
    _ = strip()
    for _ in 0..20 { _ = created(job(motors, "50", waste: "50")) }
    expect owner().get("/kinds/{motors}/yield").json_at("learned.input_kg") == "1000.000"
    expect is_loop(pass(stators, motors))
  })
}

test "a 400 or a 422 comes before a loop, and a lack of weight after" {
  with_server(() => {
    motor_yard.open_yard()
    expect job(motors, "10", to_heaps: [(motors, "5"), (motors, "5")]).text_at("code")
      == "repeated_heap"
    expect job(motors, "10", to_heaps: [(motors, "9")]).text_at("code") == "unbalanced"

    why = ",'difference_kg':1,'difference_reason':"
    expect job(motors, "10", to_heaps: [(motors, "9")], more: "{why}'dust'").text_at("code")
      == "difference_too_large"
    expect job(motors, "100", to_heaps: [(motors, "99")], more: why + `'a\u0000b'`).status() == 400
    expect job(motors, "10", to_heaps: [(motors, "5"), (99, "5")]).status() == 404
    expect is_loop(pass(windings, windings))
  })
}

// The jobs share no heap, so only the links that they read can tell them of each other.
test "jobs that are recorded at the same moment can't close a loop between them" {
  set_time_limit(5m)
  length = each(2, 3)
  with_server(() => {
    motor_yard.open_yard()
    sources = List.filled_by(length, at => scene.add_heap("Bay {at}", at + 1))
    for heap in sources { _ = created(scene.adjust("'heap_id':{heap}", "10")) }
    replies = simulate(
      only: [],
      () => tasks.map_index(length, at => pass(sources[at], (at + 1) % length + 1)),
    )
    expect replies.count(reply => reply.status() == 201) == length - 1
    expect replies.count(reply => is_loop(reply)) == 1
  })
}
