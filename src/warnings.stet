// Warns the owner of each grade that's promised beyond what the yard can recover.
import json { Json }
import server/db { Tx }
import server/http
import server/verbs { Verbs }
import ./access { Owner }
import ./cover { Owed, Warning }
import ./stock { Stock }
import ./tokens { Bearer }
import ./units { Kg }

pub fn add_routes(edit router: http.Router<Bearer>) {
  router.query("GET /warnings", (_: Owner, edit tx: Tx) => current(edit tx))
}

// Scrap that has no estimate counts for nothing, so `unestimated_kg` of it may hold more.
pub data Warnings is Json { items: List<Warning>, unestimated_kg: Kg }

pub fn current(edit tx: Tx) -> Warnings {
  owed = tx.all<Owed>("""
    select id as sale_id, grade_id, due_on, kg - delivered_kg as kg
    from {access.sales()} where status = 'open'
    """)
  compare(stock.take_stock(edit tx), owed)
}

spec fn is_short(grade: stock.GradeStock, owed: [Owed]) -> Bool {
  promised = owed.filter(each => each.grade_id == grade.grade_id).sum(each => each.kg)
  promised > grade.in_pile_kg + grade.in_heaps_kg
}

fn compare(counted: Stock, owed: [Owed]) -> Warnings {
  // No shortage goes unreported, whatever the other grades have to spare, and no alarm is false.
  claim every grade in counted.grades {
    if is_short(grade, owed) {
      any warning in result.items { warning.grade_id == grade.grade_id }
    }
  }

  claim every warning in result.items {
    any grade in counted.grades {
      grade.grade_id == warning.grade_id
        and is_short(grade, owed)
        and cover.warning_for(grade, owed) == warning
    }
  }

  claim result.unestimated_kg == counted.unestimated_kg

  Warnings {
    items: counted.grades.filter_map(grade => cover.warning_for(grade, owed)),
    unestimated_kg: counted.unestimated_kg,
  }
}
