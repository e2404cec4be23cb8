// Metal that the owner has promised to buyers. A promise takes nothing from a pile until it's
// delivered.
import error
import format
import json { Json }
import sql { Row }
import time { Date }
import server/db { Page, Tx }
import server/http { Created }
import server/row
import server/row_ids { Id }
import server/verbs { Verbs }
import ./access { Clerk, Grades, Owner, Sales }
import ./cover { Warning }
import ./grades
import ./tokens { Bearer }
import ./units { Kg, Load, Name, Paging }
import ./warnings

pub fn add_routes(edit router: http.Router<Bearer>) {
  router.read("GET /sales", list_sales)
  router.change("POST /sales", add_sale)
  router.change("POST /sales/:id/cancel", cancel)
}

pub type Status = open | delivered | canceled
pub Status is Json
pub Status is Row

pub data Sale is Json, Row {
  id: Id<Sales>,
  grade_id: Id<Grades>,
  buyer: Text,
  kg: Load,
  due_on: Date,
  delivered_kg: Kg,
  status: Status,
}

pub fn find(edit tx: Tx, id: Id<Sales>) -> Sale {
  tx.find<Sale>(access.sales(), id) else fail error.not_found("there's no such sale")
}

fn Sale.check_open(self) {
  if @status != :open {
    fail error.conflict("that sale is {@status}", code: "sale_closed")
  }
}

// How far a sale's loads may go over its weight, in all.
const max_over_percent = 5

// Only the owner adds to a sale that has closed, as when mending a delivery.
pub fn Sale.check_load(self, load: Load, is_by_owner: Bool) {
  claim succeeds
    == ((@status == :open or is_by_owner)
      and 100 * (@delivered_kg.units + load.units) <= 105 * @kg.units)

  if not is_by_owner { @check_open() }
  most = Kg.units(@kg.units * (100 + max_over_percent) / 100) - @delivered_kg
  if load > most {
    fail error.conflict("this load may weigh at most {most} kg", code: "more_than_owed")
  }
}

// The database refuses this unless the same transaction saves the delivery that explains it.
pub fn change_delivered(edit tx: Tx, id: Id<Sales>, change: Kg) {
  tx.must_change(
    "update {access.sales_to_fill()} set delivered_kg = delivered_kg + {change} where id = {id}"
  )
}

data Filter is http.Query { status: Status? = none }

fn list_sales(_: Clerk, filter: Filter, paging: Paging) -> Page<Sale> {
  var rows = access.sales()
  if filter.status is some(status) { rows = rows.where("status = {status}") }
  db.page<Sale>(rows, "id desc", paging.page())
}

data NewSale is Json { grade_id: Id<Grades>, buyer: Name, kg: Load, due_on: Date }

// `warning` says if the sale's grade is now promised beyond what the yard can recover.
data Promised { sale: format.Flat<Sale>, warning: Warning? }
Promised is Json { writes_null = true }

fn add_sale(owner: Owner, edit tx: Tx, new: NewSale) -> Created<Promised> {
  grade = grades.find(edit tx, new.grade_id)
  id = row.required(tx.execute_one<Id<Sales>>("""
    insert into {access.sales_to_manage(owner)} (grade_id, buyer, kg, due_on)
    values ({grade.id}, {new.buyer}, {new.kg}, {new.due_on}) returning id
    """))

  warning = warnings.current(edit tx).items.first_where(each => each.grade_id == grade.id)
  Created(Promised { sale: format.Flat(find(edit tx, id)), warning })
}

// Drops what's still owed. What has been delivered stays delivered.
fn cancel(owner: Owner, edit tx: Tx, id: Id<Sales>) -> Sale {
  sale = find(edit tx, id)
  sale.check_open()
  tx.must_change(
    "update {access.sales_to_manage(owner)} set is_canceled = true where id = {sale.id}"
  )
  find(edit tx, id)
}
