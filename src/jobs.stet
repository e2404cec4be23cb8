// Sorting jobs. Each takes scrap off one heap and adds metal to the piles, in one transaction.
import error
import json { Json }
import sql { Row }
import server/db { Page, Tx }
import server/http { Created }
import server/row
import server/row_ids { Id }
import server/verbs { Verbs }
import ./access { Hand, Heaps, Jobs, Owner, Worker }
import ./balance { Balanced, Difference, Input, Output, Outputs, Waste, Weights }
import ./grades
import ./heaps
import ./units { Hours, Paging, Reason }
import ./voiding

pub fn add_routes(edit router: http.Router<Text>) {
  router.read("GET /jobs", list_jobs)
  router.query("GET /jobs/:id", show_job)
  router.change("POST /jobs", add_job)
  router.change("POST /jobs/:id/void", void_job)
}

data Job is Json, Row {
  id: Id<Jobs>,
  heap_id: Id<Heaps>,
  hours: Hours,
  input_kg: Input,
  outputs: json.AsText<List<Output>>,
  waste_kg: Waste,
  difference_kg: Difference,
  difference_reason: Text?,
  recorded_by: Int,
  recorded_at: Moment,
  voided_by: Int?,
  voided_at: Moment?,
}

fn with_outputs() -> sql.Rows<Job> {
  """
    select job.*, (
      select coalesce(jsonb_agg(jsonb_build_object('grade_id', grade_id, 'kg', kg) order by grade_id), '[]')
      from {access.outputs()} where job_id = job.id) as outputs
    from {access.jobs()}
    """
}

fn find(edit tx: Tx, id: Id<Jobs>) -> Job { error.found(tx.find<Job>(with_outputs(), id)) }

data Filter is http.Query { heap_id: Int? = none }

fn list_jobs(_: Worker, filter: Filter, paging: Paging) -> Page<Job> {
  var rows = with_outputs()
  if filter.heap_id is some(heap_id) { rows = rows.where("heap_id = {heap_id}") }
  db.page<Job>(rows, "id desc", paging.page())
}

fn show_job(_: Worker, edit tx: Tx, id: Id<Jobs>) -> Job { find(edit tx, id) }

data NewJob is Json {
  heap_id: Id<Heaps>,
  hours: Hours,
  input_kg: Input,
  outputs: Outputs,
  waste_kg: Waste,
  difference_kg: Difference = 0,
  difference_reason: Reason? = none,
}

fn add_job(hand: Hand, edit tx: Tx, new: NewJob) -> Created<Job> {
  // The input leaves its heap before any metal reaches a pile, and weighs at least as much.
  claim before heaps.change_weight(_, heap_id, change) {
    heap_id == new.heap_id and change == -new.input_kg
  }

  claim before grades.change_pile(_, _, _) {
    heaps.change_weight returned _ and new.outputs.sum(output => output.kg) <= new.input_kg
  }

  // No job leaves more than 5% of its input to the difference.
  claim if succeeds {
    100 * new.difference_kg.units.abs() <= 5 * new.input_kg.units
  }

  // Each output goes to its own pile, once.
  claim before grades.change_pile(_, grade_id, change) {
    in_grade_order(new.outputs).get(grades.change_pile.calls.size) is some(output)
      and output.grade_id == grade_id
      and output.kg == change
  }

  claim if succeeds {
    heaps.change_weight.calls.size == 1
      and grades.change_pile.calls.size == new.outputs.size
      and grades.change_pile never failed
      and heaps.change_weight never failed
  }

  grade_ids = Set.of(new.outputs.map(output => output.grade_id))
  error.check(grade_ids.size == new.outputs.size, "list each grade once", code: "repeated_grade")
  error.check(
    new.difference_kg == 0 or new.difference_reason is not none,
    "a difference needs a difference_reason",
    code: "reason_needed",
  )

  balanced = balance.check(Weights {
    input: new.input_kg,
    outputs: new.outputs,
    waste: new.waste_kg,
    difference: new.difference_kg,
  }) catch e {
    // Saving a reason that has a NUL would get 400, and that goes before the limit.
    if e.code == "difference_too_large" and new.difference_reason is some(reason) {
      error.check(not reason.has(0), "a value is invalid")
    }

    fail e
  }

  id = save(edit tx, hand, new, balanced)
  Created(find(edit tx, id))
}

// Piles are changed in this order, so that two jobs can't deadlock over them.
fn in_grade_order(outputs: [Output]) -> List<Output> {
  claim result.is_sorted_by(output => output.grade_id)

  // No output is dropped, or has its weight changed.
  claim result.size == outputs.size
  claim every output: Output {
    result.count(each => each == output) == outputs.count(each => each == output)
  }

  outputs.sorted_by(output => output.grade_id)
}

data OutputRow is Row { job_id: Id<Jobs>, output: Output }

fn save(edit tx: Tx, hand: Hand, new: NewJob, balanced: Balanced) -> Id<Jobs> {
  weights = balanced.weights
  heaps.change_weight(edit tx, new.heap_id, -weights.input)
  for output in in_grade_order(weights.outputs) {
    grades.change_pile(edit tx, output.grade_id, output.kg)
  }

  job_id = row.required(tx.execute_one<Id<Jobs>>("""
    insert into {access.jobs_to_add(hand)}
      (heap_id, hours, input_kg, waste_kg, difference_kg, difference_reason, recorded_by)
    values ({new.heap_id}, {new.hours}, {weights.input}, {weights.waste}, {weights.difference},
      {new.difference_reason}, {hand.account_id})
    returning id
    """))
  _ = tx.insert_all(
    access.outputs_to_add(hand),
    weights.outputs.map(output => OutputRow { job_id, output }),
  )
  job_id
}

fn void_job(owner: Owner, edit tx: Tx, id: Id<Jobs>) -> Job {
  // Only a job that still stands is undone.
  claim before undo(_, job) {
    last find(_, id) returned found and identical(found, job) and job.voided_at is none
  }

  claim if succeeds { undo.calls.size == 1 and undo never failed }

  rows = access.jobs_to_void(owner)
  job = find(edit tx, id)
  voiding.refuse_twice(job.voided_at)
  undo(edit tx, job)

  by = access.account_id(owner.id)
  tx.must_change("update {rows} set voided_by = {by}, voided_at = now() where id = {id}")
  find(edit tx, id)
}

fn undo(edit tx: Tx, job: Job) {
  // The scrap can't go back on its heap while any of its metal stays in a pile.
  claim before heaps.change_weight(_, heap_id, change) {
    heap_id == job.heap_id and change == job.input_kg
  }

  claim before grades.change_pile(_, grade_id, change) {
    in_grade_order(job.outputs.value).get(grades.change_pile.calls.size) is some(output)
      and output.grade_id == grade_id
      and output.kg == -change
  }

  claim if succeeds {
    heaps.change_weight.calls.size == 1
      and grades.change_pile.calls.size == job.outputs.value.size
      and grades.change_pile never failed
      and heaps.change_weight never failed
  }

  heaps.change_weight(edit tx, job.heap_id, job.input_kg)
  for output in in_grade_order(job.outputs.value) {
    grades.change_pile(edit tx, output.grade_id, -output.kg)
  }
}
