// Keeps any kind from leading back to itself, since its estimate would then rest on its own.
import error
import graph
import sql { Row }
import server/db { Tx }
import server/row_ids { Id }
import ./access { Heaps, Kinds }
import ./balance { Transfer }
import ./heaps

// Some job that isn't voided passed weight from a heap of one kind to a heap of the other.
data Link is Row { from_kind: Id<Kinds>, to_kind: Id<Kinds> }

// `tx` has to be serializable, or two jobs could each add half of a loop.
pub fn refuse(edit tx: Tx, source: Id<Heaps>, to_heaps: [Transfer]) {
  if to_heaps.is_empty() { return }
  own_kind = heaps.find(edit tx, source).kind_id
  next_kinds = to_heaps.map(each => heaps.find(edit tx, each.heap_id).kind_id)
  if reached(next_kinds, all_links(edit tx)).has(own_kind) {
    fail error.conflict("that would make a kind lead back to itself", code: "kind_loop")
  }
}

// Jobs that have left their kind's sample count too, since a void can bring them back into it.
fn all_links(edit tx: Tx) -> List<Link> {
  tx.all<Link>("""
    with placed as (select id, kind_id from {access.heaps()})
    select distinct source.kind_id as from_kind, target.kind_id as to_kind
    from {access.transfers()} join {access.jobs()} on job.id = transfer.job_id
      join placed source on source.id = job.heap_id
      join placed target on target.id = transfer.heap_id
    where job.voided_at is null
    """)
}

// Returns `starts`, and every kind that they lead to.
fn reached(starts: [Id<Kinds>], links: [Link]) -> Set<Id<Kinds>> {
  graph.reachable(starts, kind => {
    links.filter(link => link.from_kind == kind).map(link => link.to_kind)
  })
}
