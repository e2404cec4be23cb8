import keys
import tasks
import server/scenarios { Reply }
import ./motor_yard { job, motors, pass, stators, strip, weights, windings }
import ./scene { body, change_kind, created, owner, void, with_server }

with scenarios
with Keys, KeyChecks = scene.test_keys()

fn is_loop(reply: Reply) -> Bool {
  reply.status() == 409 and reply.text_at("code") == "kind_loop"
}

test "no kind may lead back to itself, though chains may branch and rejoin" {
  with_server(() => {
    motor_yard.open_yard()
    _ = strip()
    expect is_loop(pass(stators, motors))
    expect is_loop(pass(motors, motors))
    expect is_loop(pass(motors, scene.add_heap("More motors", motors)))

    middle = created(pass(stators, windings))
    expect is_loop(pass(windings, motors))
    expect pass(motors, windings).status() == 201
    expect is_loop(pass(windings, stators))
    expect void("jobs", middle).status() == 200
    expect pass(windings, stators).status() == 201
    expect weights()[..3] == ["8990.000", "510.000", "0.000"]
  })
}

test "a loop is refused whichever of a job's heaps would close it" {
  with_server(() => {
    motor_yard.open_yard()
    _ = strip()
    later = scene.add_heap("More motors", motors)
    for back in [motors, later] {
      expect is_loop(job(stators, "10", to_heaps: [(windings, "5"), (back, "5")]))
    }
  })
}

test "a job that its kind no longer learns from still leads on" {
  with_server(() => {
    motor_yard.open_yard()
    _ = strip()
    for _ in 0..20 { _ = created(job(motors, "50", waste: "50")) }
    expect scene.yield_of(motors).json_at("learned.input_kg") == "1000.000"
    expect is_loop(pass(stators, motors))
  })
}

test "a 400 or a 422 comes before a loop, and a lack of weight after" {
  with_server(() => {
    motor_yard.open_yard()
    expect job(motors, "10", to_heaps: [(motors, "5"), (motors, "5")]).text_at("code")
      == "repeated_heap"
    expect job(motors, "10", to_heaps: [(motors, "9")]).text_at("code") == "unbalanced"

    why = ",'difference_kg':1,'difference_reason':"
    expect job(motors, "10", to_heaps: [(motors, "9")], more: "{why}'dust'").text_at("code")
      == "difference_too_large"
    expect job(motors, "100", to_heaps: [(motors, "99")], more: why + `'a\u0000b'`).status() == 400
    expect job(motors, "10", to_heaps: [(motors, "5"), (99, "5")]).status() == 404
    expect is_loop(pass(windings, windings))
  })
}

// The jobs share no heap, so only the links that they read can tell them of each other.
test "jobs that are recorded at the same moment can't close a loop between them" {
  set_time_limit(5m)
  length = each(2, 3)
  with_server(() => {
    motor_yard.open_yard()
    sources = List.filled_by(length, at => scene.add_heap("Bay {at}", at + 1))
    for heap in sources { _ = created(scene.adjust("'heap_id':{heap}", "10")) }
    replies = simulate(
      only: [],
      () => tasks.map_index(length, at => pass(sources[at], (at + 1) % length + 1)),
    )
    expect replies.count(reply => reply.status() == 201) == length - 1
    expect replies.count(reply => is_loop(reply)) == 1
  })
}

test "a heap can't be corrected to a kind that would lead back to itself" {
  with_server(() => {
    motor_yard.open_yard()
    _ = strip()
    last = created(pass(stators, windings))
    before = owner().get("/heaps").body
    for (heap, kind) in [
      (motors, stators),
      (stators, motors),
      (windings, motors),
      (motors, windings),
    ] {
      expect is_loop(change_kind(heap, kind))
    }

    expect is_loop(owner().patch("/heaps/{windings}", body("'name':'Bin','kind_id':{motors}")))
    expect owner()
        .patch("/heaps/{windings}", body("'name':'Motors','kind_id':{motors}"))
        .text_at("code")
      == "name_taken"
    expect owner().get("/heaps").body == before

    expect void("jobs", last).status() == 200
    expect change_kind(windings, motors).status() == 200
  })
}

test "a correction is refused for a job that's no longer learned from, at a heap that's empty" {
  with_server(() => {
    motor_yard.open_yard()
    _ = strip()
    for _ in 0..20 { _ = created(job(motors, "50", waste: "50")) }
    _ = created(job(stators, "500", waste: "500"))
    expect is_loop(change_kind(stators, motors))
  })
}

test "a corrected heap takes its links with it, and leaves none behind" {
  with_server(() => {
    motor_yard.open_yard()
    _ = strip()
    for (heap, kind) in [(stators, windings), (motors, stators), (stators, motors)] {
      expect change_kind(heap, kind).status() == 200
    }

    // The two have swapped kinds, so Stators now lead to Motors.
    expect is_loop(pass(stators, scene.add_heap("More stators", stators)))
    expect pass(motors, scene.add_heap("More motors", motors)).status() == 201
  })
}

// One change makes Motors lead to Windings, and the other makes Windings lead to Motors.
test "a correction can't close a loop with a job or another correction at the same moment" {
  set_time_limit(5m)
  is_job = each(true, false)
  with_server(() => {
    motor_yard.open_yard()
    _ = strip()
    bin = scene.add_heap("Bin", scene.add_kind("Cores"))
    _ = created(scene.adjust("'heap_id':{windings}", "20"))
    if not is_job { _ = created(pass(windings, bin)) }
    more_motors = scene.add_heap("More motors", motors)
    replies = simulate(only: [], () => tasks.map_index(2, turn => {
      if turn == 0 { return change_kind(stators, windings) }
      if is_job { pass(windings, more_motors) } else { change_kind(bin, motors) }
    }))

    expect replies.count(reply => reply.status() is 200 | 201) == 1
    expect replies.count(reply => is_loop(reply)) == 1
    expect owner().get("/stock").status() == 200
  })
}
