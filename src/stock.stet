// Where the yard's metal is: weighed in piles, or estimated in heaps.
import json { Json }
import server/db { Tx }
import server/http
import server/row_ids { Id }
import server/verbs { Verbs }
import ./access { Grades, Heaps, Kinds, Worker }
import ./grades { Grade, Metal }
import ./heaps { Heap }
import ./sample { Hidden, Sample }
import ./units { Held, Kg }
import ./yields

pub fn add_routes(edit router: http.Router<Text>) {
  router.query("GET /stock", (_: Worker, edit tx: Tx) => take_stock(edit tx))
}

pub data GradeStock is Json {
  grade_id: Id<Grades>,
  name: Text,
  metal: Metal,
  in_pile_kg: Held,
  in_heaps_kg: Kg,
}

pub data MetalStock is Json { in_piles_kg: Kg, in_heaps_kg: Kg }

// The estimates are none if the heap's kind has never been sorted.
pub data HeapStock { heap_id: Id<Heaps>, name: Text, kg: Held, copper_kg: Kg?, aluminum_kg: Kg? }
pub HeapStock is Json { writes_null = true }

pub data Stock is Json {
  copper: MetalStock,
  aluminum: MetalStock,
  unestimated_kg: Kg,  // The weight of the heaps that have no estimate.
  grades: List<GradeStock>,
  heaps: List<HeapStock>,
}

// `tx` has to see one moment, or a job that's saved between two reads would be counted twice.
pub fn take_stock(edit tx: Tx) -> Stock {
  unsorted = heaps.not_empty(edit tx)
  samples = yields.samples_for(edit tx, unsorted)
  count(grades.all(edit tx), unsorted, samples)
}

fn count(all_grades: [Grade], unsorted: [Heap], samples: Map<Id<Kinds>, Sample>) -> Stock {
  var in_heaps = Map<Id<Grades>, Kg>(), by_heap = List<HeapStock>(), unestimated_kg: Kg = 0
  for heap in unsorted {
    var line = HeapStock {
      heap_id: heap.id,
      name: heap.name,
      kg: heap.kg,
      copper_kg: none,
      aluminum_kg: none,
    }

    if samples.get(heap.kind_id) is some(known) {
      hidden = known.hidden_in(heap.kg)
      for each in hidden { in_heaps.get_or_insert(each.grade_id, 0) += each.kg }
      line.copper_kg = weight_of(:copper, hidden)
      line.aluminum_kg = weight_of(:aluminum, hidden)
    } else {
      unestimated_kg += heap.kg
    }

    by_heap.push(line)
  }

  by_grade = all_grades.map(grade => GradeStock {
    grade_id: grade.id,
    name: grade.name,
    metal: grade.metal,
    in_pile_kg: grade.pile_kg,
    in_heaps_kg: in_heaps.get(grade.id) else 0,
  })

  Stock {
    copper: total_of(:copper, by_grade),
    aluminum: total_of(:aluminum, by_grade),
    unestimated_kg,
    grades: by_grade,
    heaps: by_heap,
  }
}

fn weight_of(metal: Metal, hidden: [Hidden]) -> Kg {
  hidden.filter(each => each.metal == metal).sum(each => each.kg)
}

fn total_of(metal: Metal, by_grade: [GradeStock]) -> MetalStock {
  lines = by_grade.filter(line => line.metal == metal)
  MetalStock {
    in_piles_kg: lines.sum(line => line.in_pile_kg),
    in_heaps_kg: lines.sum(line => line.in_heaps_kg),
  }
}
