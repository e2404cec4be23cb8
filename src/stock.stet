// Where the yard's metal is: weighed in piles, or estimated in heaps.
part proofs/stock

import json { Json }
import server/db { Tx }
import server/http
import server/row_ids { Id }
import server/verbs { Verbs }
import ./access { Grades, Heaps, Worker }
import ./grades { Grade, Metal }
import ./heaps { Heap }
import ./makeup { Hidden, Makeup, Makeups }
import ./tokens { Bearer }
import ./units { Held, Kg }
import ./yields

pub fn add_routes(edit router: http.Router<Bearer>) {
  router.query("GET /stock", (_: Worker, edit tx: Tx) => take_stock(edit tx))
}

pub data GradeStock is Json {
  grade_id: Id<Grades>,
  name: Text,
  metal: Metal,
  in_pile_kg: Held,
  in_heaps_kg: Kg,
}

pub data MetalStock is Json { in_piles_kg: Kg, in_heaps_kg: Kg }

// The estimates are none if the heap's kind has never been sorted.
pub data HeapStock { heap_id: Id<Heaps>, name: Text, kg: Held, copper_kg: Kg?, aluminum_kg: Kg? }
pub HeapStock is Json { writes_null = true }

pub data Stock is Json {
  copper: MetalStock,
  aluminum: MetalStock,
  unestimated_kg: Kg,  // The weight that's of a kind with no job, or will be passed on to one.
  grades: List<GradeStock>,
  heaps: List<HeapStock>,
}

// `tx` has to see one moment, or a job that's saved between two reads would be counted twice.
pub fn take_stock(edit tx: Tx) -> Stock {
  unsorted = heaps.not_empty(edit tx)
  samples = yields.samples_for(edit tx, unsorted.map(heap => heap.kind_id))
  count(grades.all(edit tx), unsorted, makeup.of_each(samples))
}

// ## The terms that the claims use

// The grams of one grade in a heap, going by its kind's makeup.
spec fn grams_of_grade(id: Id<Grades>, heap: Heap, makeups: Makeups) -> Int {
  made = makeups.get(heap.kind_id) else return 0
  made.grades.sum(each => if each.grade_id == id { made.share(each.kg, heap.kg) } else { 0 })
}

spec fn grams_of_metal(metal: Metal, heap: Heap, made: Makeup) -> Int {
  made.grades.sum(each => if each.metal == metal { made.share(each.kg, heap.kg) } else { 0 })
}

spec fn describes(line: HeapStock, heap: Heap, makeups: Makeups) -> Bool {
  if line.heap_id != heap.id or line.kg != heap.kg { return false }
  made = makeups.get(heap.kind_id) else return line.copper_kg is none and line.aluminum_kg is none
  line.copper_kg is some(copper)
    and copper.units == grams_of_metal(:copper, heap, made)
    and line.aluminum_kg is some(aluminum)
    and aluminum.units == grams_of_metal(:aluminum, heap, made)
}

spec fn adds_up(total: MetalStock, metal: Metal, by_grade: [GradeStock]) -> Bool {
  total.in_piles_kg.units
      == by_grade.sum(line => if line.metal == metal { line.in_pile_kg.units } else { 0 })
    and total.in_heaps_kg.units
      == by_grade.sum(line => if line.metal == metal { line.in_heaps_kg.units } else { 0 })
}

// ## Counting

fn count(all_grades: [Grade], unsorted: [Heap], makeups: Makeups) -> Stock {
  // A grade's two figures have separate sources: its pile, and what's still in each heap.
  claim result.grades.size == all_grades.size
  claim every at, line in result.grades {
    line.grade_id == all_grades[at].id
      and line.metal == all_grades[at].metal
      and line.in_pile_kg == all_grades[at].pile_kg
      and line.in_heaps_kg.units
        == unsorted.sum(heap => grams_of_grade(line.grade_id, heap, makeups))
  }

  claim adds_up(result.copper, :copper, result.grades)
  claim adds_up(result.aluminum, :aluminum, result.grades)
  claim result.heaps.size == unsorted.size
  claim every at, line in result.heaps { describes(line, unsorted[at], makeups) }
  claim result.unestimated_kg.units
    == unsorted.sum(heap => makeup.unestimated_grams(heap.kind_id, heap.kg, makeups))

  // The estimates count only weight that's still in a heap, and the piles' totals only weight
  // that's in a pile, and neither counts it twice. The database gives each grade its own id.
  spec in_all_heaps = unsorted.sum(heap => heap.kg.units)
  spec in_all_piles = all_grades.sum(grade => grade.pile_kg.units)
  claim if all_grades.all_distinct(grade => grade.id) {
    result.grades.sum(line => line.in_heaps_kg.units) + result.unestimated_kg.units <= in_all_heaps
      and result.copper.in_heaps_kg.units
          + result.aluminum.in_heaps_kg.units
          + result.unestimated_kg.units
        <= in_all_heaps
  }

  claim result.copper.in_piles_kg.units + result.aluminum.in_piles_kg.units <= in_all_piles

  var in_heaps = Map<Id<Grades>, Kg>(), by_heap = List<HeapStock>(), unestimated_kg: Kg = 0
  for at, heap in unsorted {
    invariant every id: Id<Grades> {
      (in_heaps.get(id) else 0).units
        == unsorted[..at].sum(done => grams_of_grade(id, done, makeups))
    }

    invariant by_heap.size == at
      and every i, line in by_heap { describes(line, unsorted[i], makeups) }

    var line = HeapStock {
      heap_id: heap.id,
      name: heap.name,
      kg: heap.kg,
      copper_kg: none,
      aluminum_kg: none,
    }

    if makeups.get(heap.kind_id) is some(known) {
      hidden = known.hidden_in(heap.kg)
      add_by_grade_id(edit in_heaps, hidden)
      line.copper_kg = weight_of(:copper, hidden)
      line.aluminum_kg = weight_of(:aluminum, hidden)
    }

    unestimated_kg += makeup.unestimated_in(heap.kind_id, heap.kg, makeups)
    by_heap.push(line)
  }

  by_grade = all_grades.map(grade => GradeStock {
    grade_id: grade.id,
    name: grade.name,
    metal: grade.metal,
    in_pile_kg: grade.pile_kg,
    in_heaps_kg: in_heaps.get(grade.id) else 0,
  })

  proof estimates_fit(all_grades, unsorted, makeups)
  proof two_metals_fit(by_grade)
  Stock {
    copper: total_of(:copper, by_grade),
    aluminum: total_of(:aluminum, by_grade),
    unestimated_kg,
    grades: by_grade,
    heaps: by_heap,
  }
}

fn add_by_grade_id(edit totals: Map<Id<Grades>, Kg>, hidden: [Hidden]) {
  claim every id: Id<Grades> {
    (totals.get(id) else 0).units
      == ((old totals).get(id) else 0).units
        + hidden.sum(each => if each.grade_id == id { each.kg.units } else { 0 })
  }

  for each in hidden { totals.get_or_insert(each.grade_id, 0) += each.kg }
}

fn weight_of(metal: Metal, hidden: [Hidden]) -> Kg {
  claim result.units == hidden.sum(each => if each.metal == metal { each.kg.units } else { 0 })

  hidden.filter(each => each.metal == metal).sum(each => each.kg)
}

fn total_of(metal: Metal, by_grade: [GradeStock]) -> MetalStock {
  claim adds_up(result, metal, by_grade)

  lines = by_grade.filter(line => line.metal == metal)
  MetalStock {
    in_piles_kg: lines.sum(line => line.in_pile_kg),
    in_heaps_kg: lines.sum(line => line.in_heaps_kg),
  }
}
