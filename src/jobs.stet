// Sorting jobs. Each takes scrap off one heap, adds metal to the piles and may pass half-stripped
// scrap on to other heaps, in one transaction.
import error
import json { Json }
import sql { Row }
import server/db { Page, Tx }
import server/http { Created }
import server/row
import server/row_ids { Id }
import server/verbs { Verbs }
import ./access { Hand, Heaps, Jobs, Owner, Worker }
import ./balance {
  Balanced, Difference, Input, Output, Outputs, Transfer, Transfers, Waste, Weights,
}
import ./grades
import ./heaps
import ./history { Place }
import ./loops
import ./tokens { Bearer }
import ./units { Hours, Kg, Paging, Reason }
import ./voiding

pub fn add_routes(edit router: http.Router<Bearer>) {
  router.read("GET /jobs", list_jobs)
  router.query("GET /jobs/:id", show_job)
  router.change("POST /jobs", add_job)
  router.change("POST /jobs/:id/void", void_job)
}

data Job is Json, Row {
  id: Id<Jobs>,
  heap_id: Id<Heaps>,
  hours: Hours,
  input_kg: Input,
  outputs: json.AsText<List<Output>>,
  to_heaps: json.AsText<List<Transfer>>,
  waste_kg: Waste,
  difference_kg: Difference,
  difference_reason: Text?,
  in_place_of: Id<Jobs>?,
  recorded_by: Int,
  recorded_at: Moment,
  voided_by: Int?,
  voided_at: Moment?,
}

fn with_outputs() -> sql.Rows<Job> {
  """
    select job.*, (
      select coalesce(jsonb_agg(jsonb_build_object('grade_id', grade_id, 'kg', kg) order by grade_id), '[]')
      from {access.outputs()} where job_id = job.id) as outputs, (
      select coalesce(jsonb_agg(jsonb_build_object('heap_id', transfer.heap_id, 'kg', kg) order by transfer.heap_id), '[]')
      from {access.transfers()} where job_id = job.id) as to_heaps
    from {access.jobs()}
    """
}

fn find(edit tx: Tx, id: Id<Jobs>) -> Job { error.found(tx.find<Job>(with_outputs(), id)) }

// ## Reading jobs

data Filter is http.Query { heap_id: Int? = none, to_heap_id: Int? = none }

fn list_jobs(_: Worker, filter: Filter, paging: Paging) -> Page<Job> {
  var rows = with_outputs()
  if filter.heap_id is some(heap_id) { rows = rows.where("heap_id = {heap_id}") }
  if filter.to_heap_id is some(heap_id) {
    rows = rows.where(
      "id in (select job_id from {access.transfers()} where transfer.heap_id = {heap_id})"
    )
  }

  db.page<Job>(rows, "id desc", paging.page())
}

fn show_job(_: Worker, edit tx: Tx, id: Id<Jobs>) -> Job { find(edit tx, id) }

// ## Adding a job

data NewJob is Json {
  heap_id: Id<Heaps>,
  hours: Hours,
  input_kg: Input,
  outputs: Outputs,
  to_heaps: Transfers = [],
  waste_kg: Waste,
  difference_kg: Difference = 0,
  difference_reason: Reason? = none,
  in_place_of: Id<Jobs>? = none,
}

// A job with several faults is refused for the first that's met here. A body that can't be read
// has had its 400 already.
fn add_job(hand: Hand, edit tx: Tx, new: NewJob) -> Created<Job> {
  // The weights that were sent are moved once, and only when they're known to make no loop.
  claim before move_weights(_, source, balanced) {
    source == new.heap_id
      and balanced.weights == new.weights()
      and loops.would_close(_, new.heap_id, new.to_heaps) returned false
      and move_weights never called
  }

  claim if succeeds { move_weights returned _ }

  // The piles and the other heaps never gain more than the input weighs.
  claim before move_weights(_, _, _) {
    new.outputs.sum(output => output.kg) + new.to_heaps.sum(each => each.kg) <= new.input_kg
  }

  // No job leaves more than 5% of its input to the difference.
  claim if succeeds {
    100 * new.difference_kg.units.abs() <= 5 * new.input_kg.units
  }

  // Only an owner's job takes another's place, and it's the place of the job that was named.
  claim before save(_, _, _, _, taken) {
    match new.in_place_of {
      some(named) =>
        hand.is_owner and last history.place_of(_, named) returned place and taken == some(place)
      none => taken is none
    }
  }

  // 403, and then 400.
  if new.in_place_of is not none { access.check_may_name_job(hand) }
  new.check_fields()

  // 422 if the weights don't add up, and then if the difference is too large.
  weights = new.weights()
  balance.check(weights)
  balanced = balance.within_limit(weights) else {
    new.check_reason_can_be_saved()
    fail balance.difference_too_large(weights.input)
  }

  // 404 for the job that's named. If weight is passed on, 404 for a heap, and then 409 for a loop.
  taken_place = new.in_place_of.map(named => history.place_of(edit tx, named))
  if loops.would_close(edit tx, new.heap_id, new.to_heaps) {
    new.check_reason_can_be_saved()
    fail loops.kind_loop()
  }

  // 404 or 409 for each heap and then each pile, and last 400 if the reason can't be saved.
  move_weights(edit tx, new.heap_id, balanced)
  id = save(edit tx, hand, new, balanced, taken_place)
  Created(find(edit tx, id))
}

fn NewJob.check_fields(self) {
  grade_ids = Set.of(@outputs.map(output => output.grade_id))
  error.check(grade_ids.size == @outputs.size, "list each grade once", code: "repeated_grade")
  heap_ids = Set.of(@to_heaps.map(each => each.heap_id))
  error.check(heap_ids.size == @to_heaps.size, "list each heap once", code: "repeated_heap")
  error.check(
    @difference_kg == 0 or @difference_reason is not none,
    "a difference needs a difference_reason",
    code: "reason_needed",
  )
}

// Postgres can't store a NUL, so `save` gets this same 400 for one. It goes before a difference
// that's too large and before a loop. In `check_fields`, it would go before every other fault too.
fn NewJob.check_reason_can_be_saved(self) {
  if @difference_reason is some(reason) { error.check(not reason.has(0), "a value is invalid") }
}

fn NewJob.weights(self) -> Weights {
  claim result.input == @input_kg and result.outputs == @outputs and result.to_heaps == @to_heaps
  claim result.waste == @waste_kg and result.difference == @difference_kg

  Weights {
    input: @input_kg,
    outputs: @outputs,
    to_heaps: @to_heaps,
    waste: @waste_kg,
    difference: @difference_kg,
  }
}

data OutputRow is Row { job_id: Id<Jobs>, output: Output }
data TransferRow is Row { job_id: Id<Jobs>, transfer: Transfer }

fn save(edit tx: Tx, hand: Hand, new: NewJob, balanced: Balanced, taken_place: Place?) -> Id<Jobs> {
  weights = balanced.weights
  job_id = row.required(tx.execute_one<Id<Jobs>>("""
    insert into {access.jobs_to_add(hand)}
      (heap_id, hours, input_kg, waste_kg, difference_kg, difference_reason, in_place_of, taken_place,
        recorded_by)
    values ({new.heap_id}, {new.hours}, {weights.input}, {weights.waste}, {weights.difference},
      {new.difference_reason}, {new.in_place_of}, {taken_place}, {hand.account_id})
    returning id
    """))
  _ = tx.insert_all(
    access.outputs_to_add(hand),
    weights.outputs.map(output => OutputRow { job_id, output }),
  )
  _ = tx.insert_all(
    access.transfers_to_add(hand),
    weights.to_heaps.map(transfer => TransferRow { job_id, transfer }),
  )
  job_id
}

// ## Voiding a job

fn void_job(owner: Owner, edit tx: Tx, id: Id<Jobs>) -> Job {
  // Only a job that still stands is undone.
  claim before undo(_, job) {
    last find(_, id) returned found and identical(found, job) and job.voided_at is none
  }

  claim if succeeds { undo.calls.size == 1 and undo never failed }

  job = find(edit tx, id)
  voiding.refuse_twice(job.voided_at)
  undo(edit tx, job)
  voiding.mark(owner, edit tx, access.jobs_to_void(owner), id)
  find(edit tx, id)
}

// ## Moving a job's weights

fn move_weights(edit tx: Tx, source: Id<Heaps>, balanced: Balanced) {
  spec job = balanced.weights

  // The input leaves its heap, and what's passed on reaches each of the others, once.
  spec moves = in_heap_order(source, job.input, job.to_heaps)
  claim before heaps.change_weight(_, heap_id, change) {
    moves.get(heaps.change_weight.calls.size) is some(move)
      and move.heap_id == heap_id
      and move.change == change
  }

  // The input has left before any metal reaches a pile.
  claim before grades.change_pile(_, _, _) {
    heaps.change_weight.calls.size == moves.size and heaps.change_weight never failed
  }

  // Each output goes to its own pile, once.
  claim before grades.change_pile(_, grade_id, change) {
    in_grade_order(job.outputs).get(grades.change_pile.calls.size) is some(output)
      and output.grade_id == grade_id
      and output.kg == change
  }

  claim if succeeds {
    heaps.change_weight.calls.size == 1 + job.to_heaps.size
      and grades.change_pile.calls.size == job.outputs.size
      and grades.change_pile never failed
      and heaps.change_weight never failed
  }

  weights = balanced.weights
  for move in in_heap_order(source, weights.input, weights.to_heaps) {
    heaps.change_weight(edit tx, move.heap_id, move.change)
  }

  for output in in_grade_order(weights.outputs) {
    grades.change_pile(edit tx, output.grade_id, output.kg)
  }
}

fn undo(edit tx: Tx, job: Job) {
  // The scrap can't go back on its heap while any of it stays in a pile, or on another heap.
  spec moves = in_heap_order(job.heap_id, job.input_kg, job.to_heaps.value)
  claim before heaps.change_weight(_, heap_id, change) {
    moves.get(heaps.change_weight.calls.size) is some(move)
      and move.heap_id == heap_id
      and move.change == -change
  }

  claim before grades.change_pile(_, grade_id, change) {
    in_grade_order(job.outputs.value).get(grades.change_pile.calls.size) is some(output)
      and output.grade_id == grade_id
      and output.kg == -change
  }

  claim if succeeds {
    heaps.change_weight.calls.size == 1 + job.to_heaps.value.size
      and grades.change_pile.calls.size == job.outputs.value.size
      and grades.change_pile never failed
      and heaps.change_weight never failed
  }

  for move in in_heap_order(job.heap_id, job.input_kg, job.to_heaps.value) {
    heaps.change_weight(edit tx, move.heap_id, -move.change)
  }

  for output in in_grade_order(job.outputs.value) {
    grades.change_pile(edit tx, output.grade_id, -output.kg)
  }
}

data Move { heap_id: Id<Heaps>, change: Kg }

// What a job does to each of its heaps. They're changed in this order, so that two jobs can't
// deadlock over them.
fn in_heap_order(source: Id<Heaps>, input: Input, to_heaps: [Transfer]) -> List<Move> {
  claim result.is_sorted_by(move => move.heap_id)

  // A heap loses the input if it's the source, and gains just what's passed to it.
  claim result.size == 1 + to_heaps.size
  claim every id: Id<Heaps> {
    result.sum(move => if move.heap_id == id { move.change.units } else { 0 })
      == to_heaps.sum(each => if each.heap_id == id { each.kg.units } else { 0 })
        - if id == source { input.units } else { 0 }
  }

  var moves = to_heaps.map(each => Move { heap_id: each.heap_id, change: each.kg })
  moves.push(Move { heap_id: source, change: -input })
  moves.sorted_by(move => move.heap_id)
}

// Piles are changed in this order, so that two jobs can't deadlock over them.
fn in_grade_order(outputs: [Output]) -> List<Output> {
  claim result.is_sorted_by(output => output.grade_id)

  // No output is dropped, or has its weight changed.
  claim result.size == outputs.size
  claim every output: Output {
    result.count(each => each == output) == outputs.count(each => each == output)
  }

  outputs.sorted_by(output => output.grade_id)
}
