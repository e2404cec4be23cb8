import keys
import tasks
import server/scenarios { Reply }
import ./scene { JobRequest, body, created, heap_kg, hire, new_job, owner, pile_kg }
import ./yard { aluminum, copper, motor_bay, motor_job, motors, steel, with_yard }

with scenarios
with Keys, KeyChecks = scene.test_keys()

fn code_of(job: JobRequest) -> Text { job.send().text_at("code") }

test "a job moves its weight from the heap to the piles" {
  with_yard(kg: "1000", () => {
    id = created(motor_job.send(by: hire("hal", "hand")))
    expect heap_kg(motor_bay) == "900.000"
    expect [copper, aluminum, steel].map(grade => pile_kg(grade)) == ["12.000", "8.000", "70.000"]
    expect owner().get("/jobs/{id}").json_at("outputs.0") == body("'grade_id':{copper},'kg':12.000")
    expect owner().get("/jobs?heap_id={motor_bay}").int_at("items.0.recorded_by") == 2
    expect motor_job.send(by: hire("cleo", "clerk")).status() == 403
  })
}

test "a job has to balance to the gram, and explain its difference" {
  with_yard(kg: "1000", () => {
    job = new_job(motor_bay, "100", outputs: [(copper, "20"), (aluminum, "10")], waste: "69.999")
    expect code_of(job) == "unbalanced"
    expect code_of(JobRequest { ..job, waste: "68", difference: "2" }) == "reason_needed"
    wet = JobRequest { ..job, reason: "rain" }
    expect code_of(JobRequest { ..wet, waste: "68", difference: "-2" }) == "unbalanced"
    expect heap_kg(motor_bay) == "1000.000" and pile_kg(copper) == "0.000"

    expect JobRequest { ..wet, waste: "68", difference: "2" }.send().status() == 201
    expect JobRequest { ..wet, waste: "72", difference: "-2" }.send().status() == 201
    expect heap_kg(motor_bay) == "800.000" and pile_kg(copper) == "40.000"
  })
}

test "a difference can't make metal or waste out of nothing" {
  with_yard(() => {
    for (copper_kg, waste, difference) in [("91", "0", "-1"), ("1", "101", "-12")] {
      job = new_job(motor_bay, "100", outputs: [(copper, copper_kg), (aluminum, "10")])
      expect code_of(JobRequest { ..job, waste, difference, reason: "scale" }) == "outweighs_input"
    }
  })
}

// Its weights only balance once it's given some waste and a difference.
const uneven = new_job(motor_bay, "100", outputs: [(copper, "12")], reason: "scales")

test "a difference may be 5% of the input either way, whoever records it" {
  is_owner = each(false, true)
  with_yard(kg: "50000", () => {
    hand = if is_owner { owner() } else { hire("hal", "hand") }
    expect JobRequest { ..uneven, waste: "83", difference: "5" }.send(by: hand).status() == 201
    expect JobRequest { ..uneven, waste: "93", difference: "-5" }.send(by: hand).status() == 201

    for (job, most) in [
      (JobRequest { ..uneven, waste: "82.999", difference: "5.001" }, "5.000"),
      (JobRequest { ..uneven, waste: "93.001", difference: "-5.001" }, "5.000"),
      (
        JobRequest { ..uneven, outputs: [(copper, "100")], waste: "88", difference: "-88" },
        "5.000",
      ),
      (JobRequest { ..uneven, input: "1012", waste: "0", difference: "1000" }, "50.600"),
      (JobRequest { ..uneven, input: "20.019", waste: "7.018", difference: "1.001" }, "1.000"),
    ] {
      refused = job.send(by: hand)
      expect refused.status() == 422 and refused.text_at("code") == "difference_too_large"
      expect refused.text_at("error").contains(" {most} kg")
    }

    unbalanced = JobRequest { ..uneven, waste: "50", difference: "20" }
    expect unbalanced.send(by: hand).text_at("code") == "unbalanced"
    expect heap_kg(motor_bay) == "49800.000" and pile_kg(copper) == "24.000"
    expect owner().get("/jobs").int_at("items.size") == 2
  })
}

test "a job's other faults are reported before a difference that's too large" {
  with_yard(() => {
    large = JobRequest { ..uneven, waste: "68", difference: "20" }
    expect code_of(large) == "difference_too_large"
    expect code_of(JobRequest { ..large, reason: none }) == "reason_needed"
    expect code_of(JobRequest { ..large, outputs: [(aluminum, "2"), (aluminum, "10")] })
      == "repeated_grade"
    expect code_of(JobRequest { ..uneven, waste: "101", difference: "-13" }) == "outweighs_input"
    for reason in [" ", `a\u0000b`] { expect JobRequest { ..large, reason }.send().status() == 400 }
  })
}

const plain = new_job(motor_bay, "100", waste: "100")

fn refusal_of(job: JobRequest) -> Text {
  reply = job.send()
  "{reply.status()} {reply.text_at("error")}"
}

test "a NUL in the reason comes before a large difference or a loop, and after other faults" {
  with_yard(() => {
    nul = JobRequest { ..plain, reason: `a\u0000b` }
    for job in [
      nul,
      JobRequest { ..nul, waste: "90", difference: "10" },
      JobRequest { ..nul, waste: "0", to_heaps: [(motor_bay, "100")] },
    ] {
      expect refusal_of(job) == "400 a value is invalid"
    }

    unbalanced = JobRequest { ..nul, waste: "99" }.send()
    expect unbalanced.status() == 422 and unbalanced.text_at("code") == "unbalanced"
    expect JobRequest { ..nul, heap: 99 }.send().status() == 404
    heavy = JobRequest { ..nul, input: "20000", waste: "20000" }.send()
    expect heavy.status() == 409 and heavy.text_at("code") == "not_enough"
    expect heap_kg(motor_bay) == "10000.000" and owner().get("/jobs").int_at("items.size") == 0
  })
}

test "an unknown job comes after a 400, a 403 or a 422, and before other faults" {
  with_yard(() => {
    mend = JobRequest { ..plain, in_place_of: 99 }
    for job in [
      mend,
      JobRequest { ..mend, heap: 99 },
      JobRequest { ..mend, waste: "0", to_heaps: [(motor_bay, "100")] },
      JobRequest { ..mend, input: "20000", waste: "20000" },
    ] {
      expect refusal_of(job) == "404 there's no such job"
    }

    hand = hire("hal", "hand")
    unbalanced = JobRequest { ..mend, waste: "99" }
    expect code_of(unbalanced) == "unbalanced" and unbalanced.send(by: hand).status() == 403
    expect JobRequest { ..mend, hours: "0" }.send(by: hand).status() == 400
  })
}

fn ids_in(page: Reply) -> List<Int> {
  List.filled_by(page.int_at("items.size"), at => page.int_at("items.{at}.id"))
}

test "jobs are listed a page at a time, by id, whatever places they have taken" {
  with_yard(() => {
    job = new_job(motor_bay, "10", waste: "10")
    for _ in 0..100 { _ = created(job.send()) }
    _ = created(JobRequest { ..job, in_place_of: 1 }.send())

    first = owner().get("/jobs")
    expect ids_in(first) == List.filled_by(100, at => 101 - at)
    last = owner().get("/jobs?after={first.text_at("next")}")
    expect ids_in(last) == [1] and not last.body.contains(`"next"`)
    expect ids_in(owner().get("/jobs?limit=2")) == [101, 100]
  })
}

test "a job may yield only waste, but not an unknown or a repeated grade" {
  with_yard(kg: "1000", () => {
    unknown = new_job(motor_bay, "100", outputs: [(99, "20"), (aluminum, "10")], waste: "70")
    expect unknown.send().status() == 404
    expect code_of(JobRequest { ..unknown, outputs: [(aluminum, "20"), (aluminum, "10")] })
      == "repeated_grade"
    expect heap_kg(motor_bay) == "1000.000"

    expect new_job(motor_bay, "5", waste: "5").send().json_at("outputs") == "[]"
  })
}

test "hands who work at the same time can't sort the same scrap twice" {
  with_yard(kg: "250", () => {
    statuses = tasks.map_index(4, _ => motor_job.send().status())
    expect statuses.sorted() == [201, 201, 409, 409]
    expect heap_kg(motor_bay) == "50.000" and pile_kg(copper) == "24.000"
  })
}

test "hands who list the same grades in different orders don't deadlock" {
  set_time_limit(5m)
  with_yard(is_priced: false, () => {
    other = JobRequest {
      ..motor_job,
      heap: scene.add_heap("Bay 2", motors),
      outputs: [(steel, "12"), (aluminum, "8"), (copper, "70")],
    }

    _ = created(scene.buy(owner(), other.heap, kg: "100"))
    since = scenarios.checkpoint()
    statuses = simulate(only: [], () => tasks.map([motor_job, other], job => job.send().status()))
    expect statuses == [201, 201] and not since.was_logged("deadlock")
    expect pile_kg(copper) == "82.000" and pile_kg(steel) == "82.000"
  })
}

test "a job that's retried is saved whole and once, whatever fails" {
  set_time_limit(5m)
  with_yard(kg: "1000", is_priced: false, () => {
    hand = owner().with_header("idempotency-key", "job 1")
    _ = simulate(() => motor_job.send(by: hand))
    expect scenarios.becomes_true(5m, () => motor_job.send(by: hand).end is :status(201))
    expect heap_kg(motor_bay) == "900.000" and pile_kg(copper) == "12.000"
  })
}
