// What the clerk buys over the scale. Each purchase goes onto a heap.
import error
import json { Json }
import sql { Row }
import server/db { Page, Tx }
import server/http { Created }
import server/row
import server/row_ids { Id }
import server/verbs { Verbs }
import ./access { Clerk, Heaps, Owner, Purchases }
import ./ceilings
import ./heaps
import ./tokens { Bearer }
import ./units { Load, Money, Name, Paging, Price }
import ./voiding

pub fn add_routes(edit router: http.Router<Bearer>) {
  router.read("GET /purchases", list_purchases)
  router.change("POST /purchases", add_purchase)
  router.change("POST /purchases/:id/void", void_purchase)
}

data Purchase is Json, Row {
  id: Id<Purchases>,
  heap_id: Id<Heaps>,
  seller: Text,
  kg: Load,
  price_per_kg: Price,
  paid: Money,
  ceiling_per_kg: Price?,  // As it stood at the time, if there was one.
  is_over_ceiling: Bool,
  recorded_by: Int,
  recorded_at: Moment,
  voided_by: Int?,
  voided_at: Moment?,
}

data Filter is http.Query { heap_id: Int? = none, is_over_ceiling: Bool? = none }

fn list_purchases(clerk: Clerk, filter: Filter, paging: Paging) -> Page<Purchase> {
  var rows = access.purchases(clerk)
  if filter.heap_id is some(heap_id) { rows = rows.where("heap_id = {heap_id}") }
  if filter.is_over_ceiling is some(is_over) { rows = rows.where("is_over_ceiling = {is_over}") }
  db.page<Purchase>(rows, "id desc", paging.page())
}

// Rounds to the nearest cent, and a tie goes to the seller.
fn amount_due(kg: Load, price: Price) -> Money {
  spec exact = kg.units * price.units  // in ten-millionths, of which a cent is 100,000
  claim -50_000 < result.units * 100_000 - exact <= 50_000

  Money.units(kg.units.mul_div(price.units, 100_000, :half_up) else panic("a load's price fits"))
}

expect amount_due(12.5, 0.85) == 10.63
expect amount_due(1_000_000, 1_000_000) == 1_000_000_000_000

data NewPurchase is Json { heap_id: Id<Heaps>, seller: Name, kg: Load, price_per_kg: Price }

fn add_purchase(clerk: Clerk, edit tx: Tx, new: NewPurchase) -> Created<Purchase> {
  heap = heaps.find(edit tx, new.heap_id)
  ceiling = ceilings.price_for(edit tx, heap.kind_id)
  paid = amount_due(new.kg, new.price_per_kg)

  heaps.change_weight(edit tx, heap.id, new.kg)
  Created(row.required(tx.execute_one<Purchase>("""
    insert into {access.purchases_to_add(clerk)}
      (heap_id, seller, kg, price_per_kg, paid, ceiling_per_kg, recorded_by)
    values ({heap.id}, {new.seller}, {new.kg}, {new.price_per_kg}, {paid}, {ceiling},
      {clerk.account_id})
    returning *
    """)))
}

fn void_purchase(owner: Owner, edit tx: Tx, id: Id<Purchases>) -> Purchase {
  rows = access.purchases_to_void(owner)
  purchase = error.found(tx.find<Purchase>(rows, id))
  voiding.refuse_twice(purchase.voided_at)
  heaps.change_weight(edit tx, purchase.heap_id, -purchase.kg)
  voiding.mark(owner, edit tx, rows, id)
  row.required(tx.find<Purchase>(rows, id))
}
