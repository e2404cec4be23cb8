// What a kind of scrap holds once it has been through every stage, and what that predicts for a
// heap of it.
part proofs/makeup

import server/row_ids { Id }
import ./access { Grades, Kinds }
import ./grades { Metal }
import ./sample { Passed, Sample, Samples, Total }
import ./units { Kg }

// The weight of one grade that's expected from some scrap.
pub data Hidden { grade_id: Id<Grades>, metal: Metal, kg: Total }

// What a sample's input comes to in the end. `unestimated` is the weight that reaches a kind with
// no job to learn from.
pub type Makeup {
  pub readonly input: Total,
  pub readonly grades: List<Hidden>,
  pub readonly unestimated: Total,
}
  claim @input >= 1
  // However the stages branch and rejoin, no weight is counted twice.
  claim @grades.sum(each => each.kg.units) + @unestimated.units <= @input.units
  // A grade is listed once, so it's rounded once.
  claim @grades.all_distinct(each => (each.grade_id, each.metal))

pub type Makeups = Map<Id<Kinds>, Makeup>

// ## Estimating a heap

// Returns what `heap` kilograms would give of something that the sample gave `part` of. It rounds
// down, so that the yard never counts on a gram that isn't there.
fn Makeup.scale(self, part: Total, heap: Total) -> Total {
  require part <= @input
  claim result.units * @input.units <= heap.units * part.units
  claim heap.units * part.units < (result.units + 1) * @input.units

  heap.mul_div_decimal(part, @input, :floor) else never
}

// The grams of one part of the sample that a heap would hold in the same proportion.
pub spec fn Makeup.share(self, part: Total, heap: Total) -> Int {
  heap.units * part.units / @input.units
}

pub proof fn shares_fit(made: Makeup, heap: Total) {
  claim made.grades.sum(each => made.share(each.kg, heap)) + made.share(made.unestimated, heap)
    <= heap.units

  prove every n in 0..=made.grades.size {
    made.grades[..n].sum(each => made.share(each.kg, heap)) * made.input.units
      <= heap.units * made.grades[..n].sum(each => each.kg.units)
  }
}

pub fn Makeup.hidden_in(self, heap: Total) -> List<Hidden> {
  // Each grade has the same share of the heap as it had of the sample.
  claim result.size == @grades.size
  claim every at, hidden in result {
    hidden.grade_id == @grades[at].grade_id
      and hidden.metal == @grades[at].metal
      and hidden.kg.units == @share(@grades[at].kg, heap)
  }

  // A heap never holds more metal than it weighs, so one that has been sorted away holds none.
  claim result.sum(hidden => hidden.kg.units) + @share(@unestimated, heap) <= heap.units

  proof shares_fit(self, heap)
  var found = List<Hidden>()
  for each in @grades {
    found.push(Hidden { grade_id: each.grade_id, metal: each.metal, kg: @scale(each.kg, heap) })
  }

  found
}

// The grams of a heap that reach a kind with no job to learn from, which may be its own.
pub spec fn unestimated_grams(kind_id: Id<Kinds>, heap: Total, known: Makeups) -> Int {
  made = known.get(kind_id) else return heap.units
  made.share(made.unestimated, heap)
}

pub fn unestimated_in(kind_id: Id<Kinds>, heap: Total, known: Makeups) -> Total {
  claim result.units == unestimated_grams(kind_id, heap, known)

  made = known.get(kind_id) else return heap
  made.scale(made.unestimated, heap)
}

// ## Looking through the stages

// A makeup has each grade's metal as well as its id, so weights are added up under the pair.
type GradeAndMetal = (Id<Grades>, Metal)

spec fn grams_of(pair: GradeAndMetal, found: [Hidden]) -> Int {
  found.sum(each => if (each.grade_id, each.metal) == pair { each.kg.units } else { 0 })
}

// The grams of one grade in what was passed on to a kind, as in a heap of that weight.
spec fn grams_passed(pair: GradeAndMetal, passed: Passed, known: Makeups) -> Int {
  next = known.get(passed.kind_id) else return 0
  next.grades.sum(each => if (each.grade_id, each.metal) == pair {
    next.share(each.kg, passed.kg)
  } else {
    0
  })
}

// Whether `made` is what the jobs got out themselves, plus the estimates of all that they passed
// on.
spec fn is_made_from(made: Makeup, tried: Sample, known: Makeups) -> Bool {
  made.input == tried.input
    and made.unestimated.units
      == tried.passed.sum(each => unestimated_grams(each.kind_id, each.kg, known))
    and every pair: GradeAndMetal {
      grams_of(pair, made.grades)
        == tried.recovered.sum(each => if (each.grade_id, each.metal) == pair {
          each.kg.units
        } else {
          0
        }) + tried.passed.sum(each => grams_passed(pair, each, known))
    }
}

// Each kind is worked out once, however many chains lead to it.
pub fn of_each(samples: Samples) -> Makeups {
  claim every kind_id: Id<Kinds> { result.has(kind_id) == samples.has(kind_id) }
  claim every kind_id, made in result { is_made_from(made, samples[kind_id], result) }

  var known = Makeups()
  while sample.next_stage(samples, known) is some(kind_id) {
    // What's been worked out rests only on kinds that are done, so no later turn can change it.
    invariant are_settled(known, samples)

    spec earlier = known
    known[kind_id] = look_through(samples[kind_id], known)
    proof stay_settled(earlier, known, samples, kind_id)
  }

  known
}

fn look_through(tried: Sample, known: Makeups) -> Makeup {
  claim is_made_from(result, tried, known)

  var totals = Map<GradeAndMetal, Kg>(), unestimated: Kg = 0
  add_by_grade_and_metal(edit totals, tried.recovered.map(each => Hidden {
    grade_id: each.grade_id,
    metal: each.metal,
    kg: each.kg,
  }))

  spec own = totals
  for at, passed in tried.passed {
    invariant unestimated.units
      == tried.passed[..at].sum(each => unestimated_grams(each.kind_id, each.kg, known))
    invariant every pair: GradeAndMetal {
      (totals.get(pair) else 0).units
        == (own.get(pair) else 0).units
          + tried.passed[..at].sum(each => grams_passed(pair, each, known))
    }

    invariant grams_in(totals) + unestimated.units
      <= grams_in(own) + tried.passed[..at].sum(each => each.kg.units)

    unestimated += unestimated_in(passed.kind_id, passed.kg, known)
    if known.get(passed.kind_id) is some(next) {
      add_by_grade_and_metal(edit totals, next.hidden_in(passed.kg))
    }
  }

  Makeup { input: tried.input, grades: listed(totals), unestimated }
}

spec fn grams_in(totals: Map<GradeAndMetal, Kg>) -> Int {
  totals.entry_list().sum(entry => entry.value.units)
}

fn add_by_grade_and_metal(edit totals: Map<GradeAndMetal, Kg>, found: [Hidden]) {
  claim grams_in(totals) == grams_in(old totals) + found.sum(each => each.kg.units)
  claim every pair: GradeAndMetal {
    (totals.get(pair) else 0).units == ((old totals).get(pair) else 0).units + grams_of(pair, found)
  }

  for each in found {
    totals.get_or_insert((each.grade_id, each.metal), 0) += each.kg
  }
}

fn listed(totals: Map<GradeAndMetal, Kg>) -> List<Hidden> {
  claim result.sum(each => each.kg.units) == grams_in(totals)
  claim result.all_distinct(each => (each.grade_id, each.metal))
  claim every pair: GradeAndMetal { grams_of(pair, result) == (totals.get(pair) else 0).units }

  totals.map(((grade_id, metal), kg) => Hidden { grade_id, metal, kg })
}
