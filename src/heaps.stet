// Unsorted heaps. Each holds one kind of scrap, and can be emptied and filled again.
import error
import json { Json }
import sql { Row }
import server/db { Db, Page, Tx }
import server/http { Created }
import server/row_ids { Id }
import server/verbs { Verbs }
import ./access { Clerk, Heaps, Kinds, Owner, Worker }
import ./holding
import ./kinds
import ./loops
import ./naming
import ./tokens { Bearer }
import ./units { Held, Kg, Name, Paging }

pub fn add_routes(edit router: http.Router<Bearer>) {
  router.read("GET /heaps", list_heaps)
  router.query("GET /heaps/:id", show_heap)
  router.change("POST /heaps", add_heap)
  router.change("PATCH /heaps/:id", correct_heap)
}

pub data Heap is Json, Row { id: Id<Heaps>, name: Text, kind_id: Id<Kinds>, kg: Held }

pub fn find(edit tx: Tx, id: Id<Heaps>) -> Heap {
  tx.find<Heap>(access.heaps(), id) else fail error.not_found("there's no such heap")
}

pub fn not_empty(edit tx: Tx) -> List<Heap> {
  tx.all<Heap>("select * from {access.heaps()} where kg > 0 order by id")
}

// The database refuses this unless the same transaction saves the record that explains it.
pub fn change_weight(edit tx: Tx, id: Id<Heaps>, change: Kg) {
  kg = holding.after(find(edit tx, id).kg, change, "heap")
  tx.must_change("update {access.heaps_to_reweigh()} set kg = {kg} where id = {id}")
}

fn list_heaps(_: Worker, paging: Paging) -> Page<Heap> {
  db.page<Heap>(access.heaps(), "id", paging.page())
}

fn show_heap(_: Worker, edit tx: Tx, id: Id<Heaps>) -> Heap { find(edit tx, id) }

data Details is Json { name: Name, kind_id: Id<Kinds> }

fn add_heap(clerk: Clerk, edit tx: Tx, new: Details) -> Created<Heap> {
  kind = kinds.find(edit tx, new.kind_id)
  Created(
    tx.execute_one<Heap>("""
      insert into {access.heaps_to_add(clerk)} (name, kind_id) values ({new.name}, {kind.id})
      on conflict (name) do nothing returning *
      """)
      else fail naming.taken("heap")
  )
}

// Records only name their heap, and nothing that's learned from them is stored. So once a heap has
// a new kind, every report counts it as if it always had.
fn correct_heap(owner: Owner, edit tx: Tx, id: Id<Heaps>, patch: http.Patch<Details>) -> Heap {
  // It saves this heap alone, with the weight that it had.
  claim before Tx.save<Heaps, sql.Everyone, Heap>(_, _, stored, saved) {
    last find(_, id) returned found
      and stored == found
      and saved.id == found.id
      and saved.kg == found.kg
  }

  // Nothing is saved after the links have been read, and a new kind is never kept without that.
  claim before Tx.save(_, _, _, _) { loops.refuse_through never called }
  claim if succeeds {
    last find(_, id) returned found
      and last Tx.save<Heaps, sql.Everyone, Heap>(_, _, _, result) returned _
      and (result.kind_id == found.kind_id or loops.refuse_through(_, result.kind_id) returned _)
  }

  // That save is its only write, so no purchase, job or delivery is altered.
  claim Tx.save.calls.size <= 1
  claim never uses Db.write except [Tx.save, Tx.savepoint]

  heap = find(edit tx, id)

  // allow(slow-guard): it tests one name, which passed the same test when it was saved.
  new = patch.applied_to(Details { name: heap.name, kind_id: heap.kind_id })
  kind = kinds.find(edit tx, new.kind_id)
  corrected = Heap { ..heap, name: new.name, kind_id: kind.id }
  naming.save(edit tx, access.heaps_to_correct(owner), heap, corrected, "heap")

  // The links now go by the new kind. If they make a loop, the save is rolled back.
  if corrected.kind_id != heap.kind_id { loops.refuse_through(edit tx, corrected.kind_id) }
  corrected
}
