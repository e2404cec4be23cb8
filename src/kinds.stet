// The kinds of mixed scrap that the yard buys, such as motors or cable.
import error
import json { Json }
import sql { Row }
import server/db { Tx }
import server/http { Created }
import server/row_ids { Id }
import server/verbs { Verbs }
import ./access { Kinds, Owner, Worker }
import ./naming
import ./tokens { Bearer }
import ./units { Name, Price }

pub fn add_routes(edit router: http.Router<Bearer>) {
  router.query("GET /kinds", list_kinds)
  router.change("POST /kinds", add_kind)
  router.change("PATCH /kinds/:id", edit_kind)
}

// `unsorted_price_per_kg` is what a dealer would pay the yard for this scrap as it is.
pub data Kind is Json, Row { id: Id<Kinds>, name: Name, unsorted_price_per_kg: Price }

pub fn all(edit tx: Tx) -> List<Kind> { tx.all<Kind>("select * from {access.kinds()} order by id") }

pub fn find(edit tx: Tx, id: Id<Kinds>) -> Kind {
  tx.find<Kind>(access.kinds(), id) else fail error.not_found("there's no such kind")
}

data KindList is Json { items: List<Kind> }

fn list_kinds(_: Worker, edit tx: Tx) -> KindList { KindList { items: all(edit tx) } }

data Details is Json { name: Name, unsorted_price_per_kg: Price = 0 }

fn add_kind(owner: Owner, edit tx: Tx, new: Details) -> Created<Kind> {
  Created(
    tx.execute_one<Kind>("""
      insert into {access.kinds_to_manage(owner)} (name, unsorted_price_per_kg)
      values ({new.name}, {new.unsorted_price_per_kg})
      on conflict (name) do nothing returning *
      """)
      else fail naming.taken("kind")
  )
}

fn edit_kind(owner: Owner, edit tx: Tx, id: Id<Kinds>, patch: http.Patch<Details>) -> Kind {
  kind = find(edit tx, id)
  new = patch.applied_to(Details {
    name: kind.name,
    unsorted_price_per_kg: kind.unsorted_price_per_kg,
  })

  edited = Kind { id, name: new.name, unsorted_price_per_kg: new.unsorted_price_per_kg }
  naming.save(edit tx, access.kinds_to_manage(owner), kind, edited, "kind")
  edited
}
