// Which heaps repay sorting.
import format
import json { Json }
import server/db { Tx }
import server/http
import server/row_ids { Id }
import server/verbs { Verbs }
import ./access { Heaps, Owner }
import ./heaps { Heap }
import ./kinds { Kind }
import ./rates { Rates }
import ./sample { Samples }
import ./tokens { Bearer }
import ./units { Held }
import ./worth { Appraisal, Returns }
import ./yields

pub fn add_routes(edit router: http.Router<Bearer>) { router.query("GET /advice", advise) }

data HeapAdvice is Json {
  heap_id: Id<Heaps>,
  name: Text,
  kg: Held,
  appraisal: format.Flat<Appraisal>,
}

// The first two have the most profitable heap first. The heaps in `unknown` are of kinds that have
// never been sorted.
data Advice is Json {
  sort: List<HeapAdvice> = [],
  leave: List<HeapAdvice> = [],
  unknown: List<Heap> = [],
}

fn advise(_: Owner, edit tx: Tx) -> Advice {
  costs = rates.required(edit tx)
  unsorted = heaps.not_empty(edit tx)
  samples = yields.samples_for(edit tx, unsorted.map(heap => heap.kind_id))
  rank(unsorted, kinds.all(edit tx), samples, worth.returns_of(samples, costs), costs)
}

spec fn is_most_profitable_first(lines: [HeapAdvice]) -> Bool {
  every at in 1..lines.size {
    lines[at - 1].appraisal.value.profit >= lines[at].appraisal.value.profit
  }
}

fn rank(
  unsorted: [Heap],
  all_kinds: [Kind],
  samples: Samples,
  later: Returns,
  costs: Rates,
) -> Advice {
  proved require worth.covers_every_stage(later, samples, costs)

  // Each line appraises its heap by the sample and the unsorted price of that heap's own kind.
  claim every line in result.sort + result.leave {
    any heap in unsorted {
      heap.id == line.heap_id
        and heap.name == line.name
        and heap.kg == line.kg
        and samples.get(heap.kind_id) is some(tried)
        and any kind in all_kinds {
          kind.id == heap.kind_id
            and line.appraisal.value
              == worth.appraise(heap.kg, tried, later, kind.unsorted_price_per_kg, costs)
        }
    }
  }

  // The owner is never told to sort a heap that loses money, or only breaks even.
  claim every line in result.sort {
    any heap in unsorted {
      heap.id == line.heap_id
        and samples.get(heap.kind_id) is some(tried)
        and any kind in all_kinds {
          kind.id == heap.kind_id
            and worth.repays_sorting(tried, later, kind.unsorted_price_per_kg, costs)
        }
    }
  }

  claim every line in result.sort { line.appraisal.value.is_recommended }
  claim every line in result.leave { not line.appraisal.value.is_recommended }
  claim is_most_profitable_first(result.sort) and is_most_profitable_first(result.leave)

  // No heap is left out, or listed twice.
  claim result.unknown == unsorted.filter(heap => not samples.has(heap.kind_id))
  claim every id: Id<Heaps> {
    result.sort.count(line => line.heap_id == id) + result.leave.count(line => line.heap_id == id)
      == unsorted.count(heap => heap.id == id and samples.has(heap.kind_id))
  }

  prices = Map.of(all_kinds, kind => (kind.id, kind.unsorted_price_per_kg))
  var advice = Advice {}
  for heap in unsorted {
    tried = samples.get(heap.kind_id) else {
      advice.unknown.push(heap)
      continue
    }

    unsorted_price = prices.get(heap.kind_id) else panic("every heap has a kind")
    appraisal = worth.appraise(heap.kg, tried, later, unsorted_price, costs)
    edit list = if appraisal.is_recommended { advice.sort } else { advice.leave }
    list.push(HeapAdvice {
      heap_id: heap.id,
      name: heap.name,
      kg: heap.kg,
      appraisal: format.Flat(appraisal),
    })
  }

  advice.sort.sort_by(each => -each.appraisal.value.profit)
  advice.leave.sort_by(each => -each.appraisal.value.profit)
  advice
}
