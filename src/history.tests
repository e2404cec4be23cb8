// Tests of the place that a job has among the others.
import keys
import server/scenarios { Reply }
import ./scene { JobRequest, ceiling_and_sample, created, heap_kg, owner, pile_kg, void }
import ./yard { motor_bay, copper, copper_job, motors, with_yard }
import ./units { Kg, Labor }

with scenarios
with Keys, KeyChecks = scene.test_keys()

fn large_job(hours: Labor, in_place_of: Int? = none) -> JobRequest {
  JobRequest { ..copper_job(4000, 1200, hours), in_place_of }
}

fn add_small_job() { _ = created(copper_job(100, 12).send()) }

fn shortage() -> Text { owner().get("/warnings").json_at("items.0.short_kg") }

// Job 1 is large and rich, and twenty small ones follow. Job 22 mends it, and this returns that.
fn mend_old_job() -> Reply {
  _ = created(large_job(hours: 40).send())
  for _ in 0..20 { add_small_job() }
  _ = created(scene.promise(copper, kg: "2400"))
  expect ceiling_and_sample(motors) == ["0.6048", "20", "2000.000"] and shortage() == "480.000"

  expect void("jobs", 1).status() == 200
  large_job(hours: 41, in_place_of: 1).send()
}

test "mending an old job moves neither the ceiling nor a warning" {
  with_yard(() => {
    mended = mend_old_job()
    expect mended.status() == 201 and mended.int_at("in_place_of") == 1
    expect ceiling_and_sample(motors) == ["0.6048", "20", "2000.000"] and shortage() == "480.000"

    expect owner().get("/jobs/22").int_at("in_place_of") == 1
    expect not owner().get("/jobs/21").contains("in_place_of")
    listed = owner().get("/jobs")
    expect listed.int_at("items.0.in_place_of") == 1
    for at in 0..22 { expect listed.int_at("items.{at}.id") == 22 - at }
  })
}

test "a job can take a place that was itself taken, and is the newest of those that share it" {
  with_yard(() => {
    first = created(mend_old_job())
    expect void("jobs", 2).status() == 200
    expect ceiling_and_sample(motors) == ["1.4913", "20", "5900.000"]

    second = large_job(hours: 42, in_place_of: first).send()
    expect second.int_at("in_place_of") == first
    expect ceiling_and_sample(motors) == ["1.4883", "20", "5900.000"]
    expect void("jobs", first).status() == 200
    expect ceiling_and_sample(motors) == ["1.4883", "20", "5900.000"]
    add_small_job()
    expect ceiling_and_sample(motors) == ["0.6048", "20", "2000.000"]
  })
}

test "only an owner can name a job, and it has to be on record" {
  with_yard(() => {
    crew = scene.hire_crew()
    _ = created(mend_old_job())
    expect large_job(hours: 41, in_place_of: 1).send(by: crew.hand).status() == 403
    expect large_job(hours: 41, in_place_of: 999).send(by: crew.hand).status() == 403
    for unknown in [999, 23, 0, -1] {
      expect large_job(hours: 41, in_place_of: unknown).send().status() == 404
    }

    expect heap_kg(motor_bay) == "4000.000" and pile_kg(copper) == "1440.000"
    light = copper_job(10, 1)
    _ = created(crew.hand.post("/jobs", scene.body("{light.fields()},'in_place_of':null")))
    _ = created(JobRequest { ..light, in_place_of: 1 }.send(by: crew.partner))
  })
}

// No two jobs yield the same, and a yield rests on the newest 25.
fn add_nth_job(n: Int, in_place_of: Int? = none) -> Int {
  created(JobRequest { ..copper_job(40, Kg(n)), in_place_of }.send())
}

fn reports() -> List<Text> {
  scene.read_all(["/ceilings", "/stock", "/advice", "/warnings", "/kinds/1/yield"])
}

type Nth = Int where 1 <= it <= 35
type Mends = List<Nth> where 3 <= it.size <= 12

test "voiding any jobs, and entering each again in its own place, changes no report" (
  mends: Mends,
) {
  set_time_limit(5m)
  with_yard(() => {
    var ids = List.filled_by(35, at => add_nth_job(at + 1))
    _ = created(scene.promise(copper, kg: "9000"))
    before = reports()
    for n in mends {
      expect void("jobs", ids[n - 1]).status() == 200
      ids[n - 1] = add_nth_job(n, in_place_of: ids[n - 1])
      expect reports() == before
    }
  })
}
