import keys
import tasks
import server/scenarios { Reply }
import ./scene { JobRequest, body, change_kind, created, new_job, owner, void }
import ./yard {
  add_stages, motor_bay, motors, passing_job, stator_bay, stators, stripping_job, weights,
  winding_bay, windings, with_yard,
}

with scenarios
with Keys, KeyChecks = scene.test_keys()

fn is_loop(reply: Reply) -> Bool {
  reply.status() == 409 and reply.text_at("code") == "kind_loop"
}

test "no kind may lead back to itself, though chains may branch and rejoin" {
  with_yard(() => {
    add_stages()
    _ = created(stripping_job.send())
    expect is_loop(passing_job(stator_bay, motor_bay).send())
    expect is_loop(passing_job(motor_bay, motor_bay).send())
    expect is_loop(passing_job(motor_bay, scene.add_heap("More motors", motors)).send())

    middle = created(passing_job(stator_bay, winding_bay).send())
    expect is_loop(passing_job(winding_bay, motor_bay).send())
    expect passing_job(motor_bay, winding_bay).send().status() == 201
    expect is_loop(passing_job(winding_bay, stator_bay).send())
    expect void("jobs", middle).status() == 200
    expect passing_job(winding_bay, stator_bay).send().status() == 201
    expect weights()[..3] == ["8990.000", "510.000", "0.000"]
  })
}

test "a loop is refused whichever of a job's heaps would close it" {
  with_yard(() => {
    add_stages()
    _ = created(stripping_job.send())
    later = scene.add_heap("More motors", motors)
    for back in [motor_bay, later] {
      expect is_loop(new_job(stator_bay, "10", to_heaps: [(winding_bay, "5"), (back, "5")]).send())
    }
  })
}

test "a job that its kind no longer learns from still leads on" {
  with_yard(() => {
    add_stages()
    _ = created(stripping_job.send())
    for _ in 0..20 { _ = created(new_job(motor_bay, "50", waste: "50").send()) }

    expect scene.yield_of(motors).json_at("learned.input_kg") == "1000.000"
    expect is_loop(passing_job(stator_bay, motor_bay).send())
  })
}

test "a 400 or a 422 comes before a loop, and a lack of weight after" {
  with_yard(() => {
    add_stages()
    twice = new_job(motor_bay, "10", to_heaps: [(motor_bay, "5"), (motor_bay, "5")])
    expect twice.send().text_at("code") == "repeated_heap"
    short = new_job(motor_bay, "10", to_heaps: [(motor_bay, "9")])
    expect short.send().text_at("code") == "unbalanced"

    dusty = JobRequest { ..short, difference: "1", reason: "dust" }
    expect dusty.send().text_at("code") == "difference_too_large"
    with_nul =
      new_job(motor_bay, "100", to_heaps: [(motor_bay, "99")], difference: "1", reason: `a\u0000b`)
    expect with_nul.send().status() == 400
    expect new_job(motor_bay, "10", to_heaps: [(motor_bay, "5"), (99, "5")]).send().status() == 404
    expect is_loop(passing_job(winding_bay, winding_bay).send())
  })
}

// The jobs share no heap, so only the links that they read can tell them of each other.
test "jobs that are recorded at the same moment can't close a loop between them" {
  set_time_limit(5m)
  length = each(2, 3)
  with_yard(is_priced: false, () => {
    add_stages()
    sources = List.filled_by(length, at => scene.add_heap("Bin {at}", at + 1))
    for heap in sources { _ = created(scene.adjust("'heap_id':{heap}", "10")) }
    replies = simulate(
      only: [],
      () => tasks.map_index(length, at => passing_job(sources[at], (at + 1) % length + 1).send()),
    )
    expect replies.count(reply => reply.status() == 201) == length - 1
    expect replies.count(reply => is_loop(reply)) == 1
  })
}

test "a heap can't be corrected to a kind that would lead back to itself" {
  with_yard(() => {
    add_stages()
    _ = created(stripping_job.send())
    last = created(passing_job(stator_bay, winding_bay).send())
    before = owner().get("/heaps").body
    for (heap, kind) in [
      (motor_bay, stators),
      (stator_bay, motors),
      (winding_bay, motors),
      (motor_bay, windings),
    ] {
      expect is_loop(change_kind(heap, kind))
    }

    expect is_loop(owner().patch("/heaps/{winding_bay}", body("'name':'Bin','kind_id':{motors}")))
    expect owner()
        .patch("/heaps/{winding_bay}", body("'name':'Bay 1','kind_id':{motors}"))
        .text_at("code")
      == "name_taken"
    expect owner().get("/heaps").body == before

    expect void("jobs", last).status() == 200
    expect change_kind(winding_bay, motors).status() == 200
  })
}

test "a correction is refused for a job that's no longer learned from, at a heap that's empty" {
  with_yard(() => {
    add_stages()
    _ = created(stripping_job.send())
    for _ in 0..20 { _ = created(new_job(motor_bay, "50", waste: "50").send()) }

    _ = created(new_job(stator_bay, "500", waste: "500").send())
    expect is_loop(change_kind(stator_bay, motors))
  })
}

test "a corrected heap takes its links with it, and leaves none behind" {
  with_yard(() => {
    add_stages()
    _ = created(stripping_job.send())
    for (heap, kind) in [(stator_bay, windings), (motor_bay, stators), (stator_bay, motors)] {
      expect change_kind(heap, kind).status() == 200
    }

    // The two have swapped kinds, so Stators now lead to Motors.
    expect is_loop(passing_job(stator_bay, scene.add_heap("More stators", stators)).send())
    expect passing_job(motor_bay, scene.add_heap("More motors", motors)).send().status() == 201
  })
}

// One change makes Motors lead to Windings, and the other makes Windings lead to Motors.
test "a correction can't close a loop with a job or another correction at the same moment" {
  set_time_limit(5m)
  is_job = each(true, false)
  with_yard(is_priced: false, () => {
    add_stages()
    _ = created(stripping_job.send())
    bin = scene.add_heap("Bin", scene.add_kind("Cores"))
    _ = created(scene.adjust("'heap_id':{winding_bay}", "20"))
    if not is_job { _ = created(passing_job(winding_bay, bin).send()) }
    more_motors = scene.add_heap("More motors", motors)
    replies = simulate(only: [], () => tasks.map_index(2, turn => {
      if turn == 0 { return change_kind(stator_bay, windings) }
      if is_job { passing_job(winding_bay, more_motors).send() } else { change_kind(bin, motors) }
    }))

    expect replies.count(reply => reply.status() is 200 | 201) == 1
    expect replies.count(reply => is_loop(reply)) == 1
    expect owner().get("/stock").status() == 200
  })
}
