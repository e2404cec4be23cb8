// The owner's corrections to a heap or a pile, for weight that no other record explains: opening
// stock, a stocktake, theft, or a heap that was sold unsorted.
import error
import json { Json }
import sql { Row }
import server/db { Page, Tx }
import server/http { Created }
import server/row
import server/row_ids { Id }
import server/verbs { Verbs }
import ./access { Adjustments, Grades, Heaps, Owner }
import ./grades
import ./heaps
import ./tokens { Bearer }
import ./units { Kg, Paging, Reason }

pub fn add_routes(edit router: http.Router<Bearer>) {
  router.read("GET /adjustments", list_adjustments)
  router.change("POST /adjustments", add_adjustment)
}

type Change = Kg
  where it != 0 and -units.max_held <= it <= units.max_held,
    "must be up to 10000000 either way, and not 0"

data Adjustment is Json, Row {
  id: Id<Adjustments>,
  heap_id: Id<Heaps>?,
  grade_id: Id<Grades>?,
  change_kg: Change,
  reason: Text,
  recorded_by: Int,
  recorded_at: Moment,
}

fn list_adjustments(owner: Owner, paging: Paging) -> Page<Adjustment> {
  db.page<Adjustment>(access.adjustments(owner), "id desc", paging.page())
}

data NewAdjustment is Json {
  heap_id: Id<Heaps>? = none,
  grade_id: Id<Grades>? = none,
  change_kg: Change,
  reason: Reason,
}

fn add_adjustment(owner: Owner, edit tx: Tx, new: NewAdjustment) -> Created<Adjustment> {
  // Its weight goes to a heap or to a pile, and never to both.
  claim heaps.change_weight never called or grades.change_pile never called

  match (new.heap_id, new.grade_id) {
    (some(heap_id), none) => heaps.change_weight(edit tx, heap_id, new.change_kg)
    (none, some(grade_id)) => grades.change_pile(edit tx, grade_id, new.change_kg)
    else => fail error.bad_request("give either a heap_id or a grade_id")
  }

  by = owner.account_id
  Created(row.required(tx.execute_one<Adjustment>("""
    insert into {access.adjustments_to_add(owner)}
      (heap_id, grade_id, change_kg, reason, recorded_by)
    values ({new.heap_id}, {new.grade_id}, {new.change_kg}, {new.reason}, {by}) returning *
    """)))
}
