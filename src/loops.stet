// Keeps any kind from leading back to itself, since its estimate would then rest on its own.
import error
import graph
import sql { Row }
import server/db { Tx }
import server/row_ids { Id }
import ./access { Heaps, Kinds }
import ./balance { Transfer }
import ./heaps

// Some job that isn't voided passed weight from a heap of one kind to a heap of the other.
data Link is Row { from_kind: Id<Kinds>, to_kind: Id<Kinds> }

spec fn is_chain(chain: [Id<Kinds>], links: [Link]) -> Bool {
  chain.size > 0 and every at in 1..chain.size {
    links.has(Link { from_kind: chain[at - 1], to_kind: chain[at] })
  }
}

// Whether a job would make a loop. `tx` has to be serializable, or two jobs could each add half of
// a loop.
pub fn would_close(edit tx: Tx, source: Id<Heaps>, to_heaps: [Transfer]) -> Bool {
  // A job is only let through if no chain of links, however long, goes from a kind that it passes
  // weight to back to its own. A chain may be just one kind.
  claim if succeeds and not result and not to_heaps.is_empty() {
    last kinds_of returned kinds
      and last all_links returned links
      and every chain: List<Id<Kinds>> {
        if is_chain(chain, links) and kinds.next.has(chain[0]) {
          chain[chain.size - 1] != kinds.own
        }
      }
  }

  if to_heaps.is_empty() { return false }
  kinds = kinds_of(edit tx, source, to_heaps)
  leads_to(kinds.own, kinds.next, all_links(edit tx))
}

// This is for a heap that has just been given this kind. Each link that moved with it now starts or
// ends there, so any new loop goes through it. `tx` has to be serializable here too.
pub fn refuse_through(edit tx: Tx, kind_id: Id<Kinds>) {
  // It's only let through if no chain of links, however long, leaves this kind and comes back.
  claim if succeeds {
    last all_links returned links and every chain: List<Id<Kinds>> {
      if is_chain(chain, links) and links.has(Link { from_kind: kind_id, to_kind: chain[0] }) {
        chain[chain.size - 1] != kind_id
      }
    }
  }

  links = all_links(edit tx)
  if leads_to(kind_id, next_kinds(kind_id, links), links) { fail kind_loop() }
}

pub fn kind_loop() -> error.Error {
  error.conflict("that would make a kind lead back to itself", code: "kind_loop")
}

data JobKinds { own: Id<Kinds>, next: List<Id<Kinds>> }

fn kinds_of(edit tx: Tx, source: Id<Heaps>, to_heaps: [Transfer]) -> JobKinds {
  JobKinds {
    own: heaps.find(edit tx, source).kind_id,
    next: to_heaps.map(each => heaps.find(edit tx, each.heap_id).kind_id),
  }
}

// Jobs that have left their kind's sample count too, since a void can bring them back into it.
fn all_links(edit tx: Tx) -> List<Link> {
  tx.all<Link>("""
    with placed as (select id, kind_id from {access.heaps()})
    select distinct source.kind_id as from_kind, target.kind_id as to_kind
    from {access.transfers()} join {access.jobs()} on job.id = transfer.job_id
      join placed source on source.id = job.heap_id
      join placed target on target.id = transfer.heap_id
    where job.voided_at is null
    """)
}

fn next_kinds(kind_id: Id<Kinds>, links: [Link]) -> List<Id<Kinds>> {
  links.filter(link => link.from_kind == kind_id).map(link => link.to_kind)
}

fn leads_to(goal: Id<Kinds>, starts: [Id<Kinds>], links: [Link]) -> Bool {
  claim result or every chain: List<Id<Kinds>> {
    if is_chain(chain, links) and starts.has(chain[0]) { chain[chain.size - 1] != goal }
  }

  reached = graph.reachable(starts, kind => next_kinds(kind, links))

  prove every link in links {
    if reached.has(link.from_kind) { reached.has(link.to_kind) }
  }

  prove every chain: List<Id<Kinds>> {
    if is_chain(chain, links) and starts.has(chain[0]) { reached.has(chain[chain.size - 1]) }
  }

  reached.has(goal)
}
