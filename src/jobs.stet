// Sorting jobs. Each takes scrap off one heap, adds metal to the piles and may pass half-stripped
// scrap on to other heaps, in one transaction.
import error
import json { Json }
import sql { Row }
import server/db { Page, Tx }
import server/http { Created }
import server/row
import server/row_ids { Id }
import server/verbs { Verbs }
import ./access { Bearer, Hand, Heaps, Jobs, Owner, Worker }
import ./balance {
  Balanced, Difference, Input, Output, Outputs, Transfer, Transfers, Waste, Weights,
}
import ./grades
import ./heaps
import ./history { Place }
import ./loops
import ./units { Hours, Kg, Paging, Reason }
import ./voiding

pub fn add_routes(edit router: http.Router<Bearer>) {
  router.read("GET /jobs", list_jobs)
  router.query("GET /jobs/:id", show_job)
  router.change("POST /jobs", add_job)
  router.change("POST /jobs/:id/void", void_job)
}

data Job is Json, Row {
  id: Id<Jobs>,
  heap_id: Id<Heaps>,
  hours: Hours,
  input_kg: Input,
  outputs: json.AsText<List<Output>>,
  to_heaps: json.AsText<List<Transfer>>,
  waste_kg: Waste,
  difference_kg: Difference,
  difference_reason: Text?,
  in_place_of: Id<Jobs>?,
  recorded_by: Int,
  recorded_at: Moment,
  voided_by: Int?,
  voided_at: Moment?,
}

fn with_outputs() -> sql.Rows<Job> {
  """
    select job.*, (
      select coalesce(jsonb_agg(jsonb_build_object('grade_id', grade_id, 'kg', kg) order by grade_id), '[]')
      from {access.outputs()} where job_id = job.id) as outputs, (
      select coalesce(jsonb_agg(jsonb_build_object('heap_id', transfer.heap_id, 'kg', kg) order by transfer.heap_id), '[]')
      from {access.transfers()} where job_id = job.id) as to_heaps
    from {access.jobs()}
    """
}

fn find(edit tx: Tx, id: Id<Jobs>) -> Job { error.found(tx.find<Job>(with_outputs(), id)) }

data Filter is http.Query { heap_id: Int? = none, to_heap_id: Int? = none }

fn list_jobs(_: Worker, filter: Filter, paging: Paging) -> Page<Job> {
  var rows = with_outputs()
  if filter.heap_id is some(heap_id) { rows = rows.where("heap_id = {heap_id}") }
  if filter.to_heap_id is some(heap_id) {
    rows = rows.where(
      "id in (select job_id from {access.transfers()} where transfer.heap_id = {heap_id})"
    )
  }

  db.page<Job>(rows, "id desc", paging.page())
}

fn show_job(_: Worker, edit tx: Tx, id: Id<Jobs>) -> Job { find(edit tx, id) }

data NewJob is Json {
  heap_id: Id<Heaps>,
  hours: Hours,
  input_kg: Input,
  outputs: Outputs,
  to_heaps: Transfers = [],
  waste_kg: Waste,
  difference_kg: Difference = 0,
  difference_reason: Reason? = none,
  in_place_of: Id<Jobs>? = none,
}

fn add_job(hand: Hand, edit tx: Tx, new: NewJob) -> Created<Job> {
  // The input leaves its heap, and what's passed on reaches each of the others, once.
  spec moves = in_heap_order(new.heap_id, new.input_kg, new.to_heaps)
  claim before heaps.change_weight(_, heap_id, change) {
    moves.get(heaps.change_weight.calls.size) is some(move)
      and move.heap_id == heap_id
      and move.change == change
  }

  // The input has left before any metal reaches a pile.
  claim before grades.change_pile(_, _, _) {
    heaps.change_weight.calls.size == moves.size and heaps.change_weight never failed
  }

  // The piles and the other heaps never gain more than it weighs.
  claim before heaps.change_weight(_, _, _) {
    new.outputs.sum(output => output.kg) + new.to_heaps.sum(each => each.kg) <= new.input_kg
  }

  // Nothing moves until the job is known to make no loop.
  claim before heaps.change_weight(_, _, _) {
    loops.refuse(_, new.heap_id, new.to_heaps) returned _
  }

  // No job leaves more than 5% of its input to the difference.
  claim if succeeds {
    100 * new.difference_kg.units.abs() <= 5 * new.input_kg.units
  }

  // Only an owner's job takes another's place, and it's the place of the job that was named.
  claim before save(_, _, _, _, taken) {
    match new.in_place_of {
      some(named) =>
        hand.is_owner and last history.place_of(_, named) returned place and taken == some(place)
      none => taken is none
    }
  }

  // Each output goes to its own pile, once.
  claim before grades.change_pile(_, grade_id, change) {
    in_grade_order(new.outputs).get(grades.change_pile.calls.size) is some(output)
      and output.grade_id == grade_id
      and output.kg == change
  }

  claim if succeeds {
    heaps.change_weight.calls.size == 1 + new.to_heaps.size
      and grades.change_pile.calls.size == new.outputs.size
      and grades.change_pile never failed
      and heaps.change_weight never failed
  }

  if new.in_place_of is not none { hand.check_may_name_job() }

  grade_ids = Set.of(new.outputs.map(output => output.grade_id))
  error.check(grade_ids.size == new.outputs.size, "list each grade once", code: "repeated_grade")
  heap_ids = Set.of(new.to_heaps.map(each => each.heap_id))
  error.check(heap_ids.size == new.to_heaps.size, "list each heap once", code: "repeated_heap")
  error.check(
    new.difference_kg == 0 or new.difference_reason is not none,
    "a difference needs a difference_reason",
    code: "reason_needed",
  )

  (balanced, taken_place) = {
    checked = balance.check(Weights {
      input: new.input_kg,
      outputs: new.outputs,
      to_heaps: new.to_heaps,
      waste: new.waste_kg,
      difference: new.difference_kg,
    })

    place = new.in_place_of.map(named => history.place_of(edit tx, named))
    loops.refuse(edit tx, new.heap_id, new.to_heaps)
    (checked, place)
  } catch e {
    // Saving a reason that has a NUL would get 400, and that goes before these two.
    if e.code is "difference_too_large" | "kind_loop" and new.difference_reason is some(reason) {
      error.check(not reason.has(0), "a value is invalid")
    }

    fail e
  }

  id = save(edit tx, hand, new, balanced, taken_place)
  Created(find(edit tx, id))
}

data Move { heap_id: Id<Heaps>, change: Kg }

// What a job does to each of its heaps. They're changed in this order, so that two jobs can't
// deadlock over them.
fn in_heap_order(source: Id<Heaps>, input: Input, to_heaps: [Transfer]) -> List<Move> {
  claim result.is_sorted_by(move => move.heap_id)

  // A heap loses the input if it's the source, and gains just what's passed to it.
  claim result.size == 1 + to_heaps.size
  claim every id: Id<Heaps> {
    result.sum(move => if move.heap_id == id { move.change.units } else { 0 })
      == to_heaps.sum(each => if each.heap_id == id { each.kg.units } else { 0 })
        - if id == source { input.units } else { 0 }
  }

  var moves = to_heaps.map(each => Move { heap_id: each.heap_id, change: each.kg })
  moves.push(Move { heap_id: source, change: -input })
  moves.sorted_by(move => move.heap_id)
}

// Piles are changed in this order, so that two jobs can't deadlock over them.
fn in_grade_order(outputs: [Output]) -> List<Output> {
  claim result.is_sorted_by(output => output.grade_id)

  // No output is dropped, or has its weight changed.
  claim result.size == outputs.size
  claim every output: Output {
    result.count(each => each == output) == outputs.count(each => each == output)
  }

  outputs.sorted_by(output => output.grade_id)
}

data OutputRow is Row { job_id: Id<Jobs>, output: Output }
data TransferRow is Row { job_id: Id<Jobs>, transfer: Transfer }

fn save(edit tx: Tx, hand: Hand, new: NewJob, balanced: Balanced, taken_place: Place?) -> Id<Jobs> {
  weights = balanced.weights
  for move in in_heap_order(new.heap_id, weights.input, weights.to_heaps) {
    heaps.change_weight(edit tx, move.heap_id, move.change)
  }

  for output in in_grade_order(weights.outputs) {
    grades.change_pile(edit tx, output.grade_id, output.kg)
  }

  job_id = row.required(tx.execute_one<Id<Jobs>>("""
    insert into {access.jobs_to_add(hand)}
      (heap_id, hours, input_kg, waste_kg, difference_kg, difference_reason, in_place_of, taken_place,
        recorded_by)
    values ({new.heap_id}, {new.hours}, {weights.input}, {weights.waste}, {weights.difference},
      {new.difference_reason}, {new.in_place_of}, {taken_place}, {hand.account_id})
    returning id
    """))
  _ = tx.insert_all(
    access.outputs_to_add(hand),
    weights.outputs.map(output => OutputRow { job_id, output }),
  )
  _ = tx.insert_all(
    access.transfers_to_add(hand),
    weights.to_heaps.map(transfer => TransferRow { job_id, transfer }),
  )
  job_id
}

fn void_job(owner: Owner, edit tx: Tx, id: Id<Jobs>) -> Job {
  // Only a job that still stands is undone.
  claim before undo(_, job) {
    last find(_, id) returned found and identical(found, job) and job.voided_at is none
  }

  claim if succeeds { undo.calls.size == 1 and undo never failed }

  rows = access.jobs_to_void(owner)
  job = find(edit tx, id)
  voiding.refuse_twice(job.voided_at)
  undo(edit tx, job)

  by = owner.account_id
  tx.must_change("update {rows} set voided_by = {by}, voided_at = now() where id = {id}")
  find(edit tx, id)
}

fn undo(edit tx: Tx, job: Job) {
  // The scrap can't go back on its heap while any of it stays in a pile, or on another heap.
  spec moves = in_heap_order(job.heap_id, job.input_kg, job.to_heaps.value)
  claim before heaps.change_weight(_, heap_id, change) {
    moves.get(heaps.change_weight.calls.size) is some(move)
      and move.heap_id == heap_id
      and move.change == -change
  }

  claim before grades.change_pile(_, grade_id, change) {
    in_grade_order(job.outputs.value).get(grades.change_pile.calls.size) is some(output)
      and output.grade_id == grade_id
      and output.kg == -change
  }

  claim if succeeds {
    heaps.change_weight.calls.size == 1 + job.to_heaps.value.size
      and grades.change_pile.calls.size == job.outputs.value.size
      and grades.change_pile never failed
      and heaps.change_weight never failed
  }

  for move in in_heap_order(job.heap_id, job.input_kg, job.to_heaps.value) {
    heaps.change_weight(edit tx, move.heap_id, -move.change)
  }

  for output in in_grade_order(job.outputs.value) {
    grades.change_pile(edit tx, output.grade_id, -output.kg)
  }
}
