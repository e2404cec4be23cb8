// Which heaps repay sorting.
import format
import json { Json }
import server/db { Tx }
import server/http
import server/row_ids { Id }
import server/verbs { Verbs }
import ./access { Heaps, Owner }
import ./heaps { Heap }
import ./kinds
import ./rates
import ./units { Held }
import ./worth { Appraisal }
import ./yields

pub fn add_routes(edit router: http.Router<Text>) { router.query("GET /advice", advise) }

data HeapAdvice is Json {
  heap_id: Id<Heaps>,
  name: Text,
  kg: Held,
  appraisal: format.Flat<Appraisal>,
}

// The first two have the most profitable heap first. The heaps in `unknown` are of kinds that have
// never been sorted.
data Advice is Json {
  sort: List<HeapAdvice> = [],
  leave: List<HeapAdvice> = [],
  unknown: List<Heap> = [],
}

fn advise(_: Owner, edit tx: Tx) -> Advice {
  costs = rates.required(edit tx)
  unsorted = heaps.not_empty(edit tx)
  samples = yields.samples_for(edit tx, unsorted)
  prices = Map.of(kinds.all(edit tx), kind => (kind.id, kind.unsorted_price_per_kg))

  var advice = Advice {}
  for heap in unsorted {
    tried = samples.get(heap.kind_id) else {
      advice.unknown.push(heap)
      continue
    }

    unsorted_price = prices.get(heap.kind_id) else panic("every heap has a kind")
    appraisal = worth.appraise(heap.kg, tried, unsorted_price, costs)
    edit list = if appraisal.is_recommended { advice.sort } else { advice.leave }
    list.push(HeapAdvice {
      heap_id: heap.id,
      name: heap.name,
      kg: heap.kg,
      appraisal: format.Flat(appraisal),
    })
  }

  advice.sort.sort_by(each => -each.appraisal.value.profit)
  advice.leave.sort_by(each => -each.appraisal.value.profit)
  advice
}
