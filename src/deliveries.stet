// Loads that are weighed out to buyers. Each comes off a pile, and counts toward a sale.
import error
import json { Json }
import sql { Row }
import server/db { Page, Tx }
import server/http { Created }
import server/row
import server/row_ids { Id }
import server/verbs { Verbs }
import ./access { Clerk, Deliveries, Grades, Owner, Sales }
import ./grades
import ./sales
import ./tokens { Bearer }
import ./units { Load, Paging }
import ./voiding

pub fn add_routes(edit router: http.Router<Bearer>) {
  router.read("GET /deliveries", list_deliveries)
  router.change("POST /deliveries", add_delivery)
  router.change("POST /deliveries/:id/void", void_delivery)
}

data Delivery is Json, Row {
  id: Id<Deliveries>,
  sale_id: Id<Sales>,
  grade_id: Id<Grades>,
  kg: Load,
  recorded_by: Int,
  recorded_at: Moment,
  voided_by: Int?,
  voided_at: Moment?,
}

data Filter is http.Query { sale_id: Int? = none }

fn list_deliveries(clerk: Clerk, filter: Filter, paging: Paging) -> Page<Delivery> {
  var rows = access.deliveries(clerk)
  if filter.sale_id is some(sale_id) { rows = rows.where("sale_id = {sale_id}") }
  db.page<Delivery>(rows, "id desc", paging.page())
}

data NewDelivery is Json { sale_id: Id<Sales>, kg: Load }

fn add_delivery(clerk: Clerk, edit tx: Tx, new: NewDelivery) -> Created<Delivery> {
  // The whole load comes off its own sale's pile, and counts toward that sale and no other.
  claim before grades.change_pile(_, grade_id, change) {
    last sales.find(_, new.sale_id) returned found
      and grade_id == found.grade_id
      and change == -new.kg
  }

  claim before sales.change_delivered(_, sale_id, change) {
    last sales.find(_, new.sale_id) returned found and sale_id == found.id and change == new.kg
  }

  claim if succeeds {
    grades.change_pile.calls.size == 1
      and sales.change_delivered.calls.size == 1
      and grades.change_pile never failed
  }

  // No sale goes more than 5% over, and a clerk adds nothing to one that has closed.
  claim if succeeds {
    last sales.find(_, new.sale_id) returned found
      and 20 * (found.delivered_kg + new.kg - found.kg).units <= found.kg.units
      and (clerk.is_owner or found.status == :open)
  }

  sale = sales.find(edit tx, new.sale_id)
  sale.check_load(new.kg, is_by_owner: clerk.is_owner)
  grades.change_pile(edit tx, sale.grade_id, -new.kg)
  sales.change_delivered(edit tx, sale.id, new.kg)
  Created(row.required(tx.execute_one<Delivery>("""
    insert into {access.deliveries_to_add(clerk)} (sale_id, grade_id, kg, recorded_by)
    values ({sale.id}, {sale.grade_id}, {new.kg}, {clerk.account_id}) returning *
    """)))
}

fn void_delivery(owner: Owner, edit tx: Tx, id: Id<Deliveries>) -> Delivery {
  rows = access.deliveries_to_void(owner)
  delivery = error.found(tx.find<Delivery>(rows, id))
  voiding.refuse_twice(delivery.voided_at)
  grades.change_pile(edit tx, delivery.grade_id, delivery.kg)
  sales.change_delivered(edit tx, delivery.sale_id, -delivery.kg)
  voiding.mark(owner, edit tx, rows, id)
  row.required(tx.find<Delivery>(rows, id))
}
