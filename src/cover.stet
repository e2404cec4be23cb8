// Compares what's promised of each grade with what the yard can recover of it.
import json { Json }
import sql { Row }
import time { Date }
import server/row_ids { Id }
import ./access { Grades, Sales }
import ./stock { GradeStock }
import ./units { Held, Kg, Load }

// What's still to be delivered on an open sale.
pub data Owed is Json, Row { sale_id: Id<Sales>, grade_id: Id<Grades>, due_on: Date, kg: Load }

pub data Warning is Json {
  grade_id: Id<Grades>,
  name: Text,
  promised_kg: Kg,
  in_pile_kg: Held,
  in_heaps_kg: Kg,
  short_kg: Kg,
  first_at_risk: Owed,
}

spec fn is_filled_before(one: Owed, other: Owed) -> Bool {
  one.due_on < other.due_on or (one.due_on == other.due_on and one.sale_id < other.sale_id)
}

// Whether the metal lasts until this sale's turn, and runs out by the end of it.
spec fn runs_out_at(sale: Owed, owed: [Owed], recoverable: Kg) -> Bool {
  owed.has(sale)
    and owed.sum(each => if is_filled_before(each, sale) { each.kg } else { 0 }) <= recoverable
    and owed.sum(each => if is_filled_before(sale, each) { 0 } else { each.kg }) > recoverable
}

// Returns the first sale that can't be filled, if they're filled by due date, with the older of two
// on one day first.
fn first_unfilled(owed: [Owed], recoverable: Kg) -> Owed? {
  require recoverable >= 0
  claim (result is none) == (owed.sum(each => each.kg) <= recoverable)
  claim if result is some(sale) { runs_out_at(sale, owed, recoverable) }

  queue = owed.sorted_by(each => (each.due_on, each.sale_id))
  var left = recoverable
  for at, sale in queue {
    invariant 0 <= left and left == recoverable - queue[..at].sum(each => each.kg)

    if sale.kg > left {
      // The queue is in order, so no sale up to this one is filled after it.
      prove queue[..at + 1].sum(each => if is_filled_before(sale, each) { 0 } else { each.kg })
        == queue[..at + 1].sum(each => each.kg)
      prove queue[at + 1..].sum(each => if is_filled_before(sale, each) { 0 } else { each.kg }) >= 0
      prove runs_out_at(sale, queue, recoverable)
      return sale
    }

    left -= sale.kg
  }

  none
}

// `owed` has the open sales of every grade, in any order.
pub fn warning_for(grade: GradeStock, owed: [Owed]) -> Warning? {
  require grade.in_heaps_kg >= 0
  spec its_sales = owed.filter(each => each.grade_id == grade.grade_id)
  spec promised = its_sales.sum(each => each.kg)
  claim (result is not none) == (promised > grade.in_pile_kg + grade.in_heaps_kg)

  // Getting `short_kg` more is just enough to keep every promise.
  claim if result is some(warning) {
    warning.grade_id == grade.grade_id
      and grade.in_pile_kg + grade.in_heaps_kg + warning.short_kg == promised
  }

  claim if result is some(warning) {
    warning.promised_kg == promised
      and warning.in_pile_kg == grade.in_pile_kg
      and warning.in_heaps_kg == grade.in_heaps_kg
      and runs_out_at(warning.first_at_risk, its_sales, grade.in_pile_kg + grade.in_heaps_kg)
  }

  of_grade = owed.filter(each => each.grade_id == grade.grade_id)
  recoverable = grade.in_pile_kg + grade.in_heaps_kg
  first_at_risk = try first_unfilled(of_grade, recoverable)
  promised_kg = of_grade.sum(each => each.kg)
  Warning {
    grade_id: grade.grade_id,
    name: grade.name,
    promised_kg,
    in_pile_kg: grade.in_pile_kg,
    in_heaps_kg: grade.in_heaps_kg,
    short_kg: promised_kg - recoverable,
    first_at_risk,
  }
}
