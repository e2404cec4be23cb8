// Compares what's promised of each grade with what the yard can recover of it.
import json { Json }
import sql { Row }
import time { Date }
import server/row_ids { Id }
import ./access { Grades, Sales }
import ./stock { GradeStock }
import ./units { Held, Kg, Load }

// What's still to be delivered on an open sale.
pub data Owed is Json, Row { sale_id: Id<Sales>, grade_id: Id<Grades>, due_on: Date, kg: Load }

pub data Warning is Json {
  grade_id: Id<Grades>,
  name: Text,
  promised_kg: Kg,
  in_pile_kg: Held,
  in_heaps_kg: Kg,
  short_kg: Kg,
  first_at_risk: Owed,
}

// Returns the first sale that can't be filled, if they're filled in the order given.
fn first_unfilled(owed: [Owed], recoverable: Kg) -> Owed? {
  require recoverable >= 0
  claim (result is none) == (owed.sum(each => each.kg) <= recoverable)

  var left = recoverable
  for each in owed {
    if each.kg > left { return each }
    left -= each.kg
  }

  none
}

// `owed` has the open sales of every grade, in the order that they're due.
pub fn warning_for(grade: GradeStock, owed: [Owed]) -> Warning? {
  require grade.in_heaps_kg >= 0
  spec promised = owed.filter(each => each.grade_id == grade.grade_id).sum(each => each.kg)
  claim (result is not none) == (promised > grade.in_pile_kg + grade.in_heaps_kg)

  // Getting `short_kg` more is just enough to keep every promise.
  claim if result is some(warning) {
    warning.grade_id == grade.grade_id
      and grade.in_pile_kg + grade.in_heaps_kg + warning.short_kg == promised
  }

  of_grade = owed.filter(each => each.grade_id == grade.grade_id)
  recoverable = grade.in_pile_kg + grade.in_heaps_kg
  first_at_risk = try first_unfilled(of_grade, recoverable)
  promised_kg = of_grade.sum(each => each.kg)
  Warning {
    grade_id: grade.grade_id,
    name: grade.name,
    promised_kg,
    in_pile_kg: grade.in_pile_kg,
    in_heaps_kg: grade.in_heaps_kg,
    short_kg: promised_kg - recoverable,
    first_at_risk,
  }
}
