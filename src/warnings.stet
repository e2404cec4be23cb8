// Warns the owner of each grade that's promised beyond what the yard can recover.
import json { Json }
import server/db { Tx }
import server/http
import server/verbs { Verbs }
import ./access { Owner }
import ./cover { Owed, Warning }
import ./stock
import ./units { Kg }

pub fn add_routes(edit router: http.Router<Text>) {
  router.query("GET /warnings", (_: Owner, edit tx: Tx) => current(edit tx))
}

// Heaps that have no estimate count for nothing, so `unestimated_kg` of scrap may hold more.
pub data Warnings is Json { items: List<Warning>, unestimated_kg: Kg }

pub fn current(edit tx: Tx) -> Warnings {
  owed = tx.all<Owed>("""
    select id as sale_id, grade_id, due_on, kg - delivered_kg as kg
    from {access.sales()} where status = 'open' order by due_on, id
    """)
  counted = stock.take_stock(edit tx)
  Warnings {
    items: counted.grades.filter_map(grade => cover.warning_for(grade, owed)),
    unestimated_kg: counted.unestimated_kg,
  }
}
