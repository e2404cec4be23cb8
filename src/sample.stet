// What a kind of scrap has yielded, and what that predicts for a heap of it.
import sql { Row }
import server/row_ids { Id }
import ./access { Grades, Kinds }
import ./grades { Metal }
import ./units { Held, Kg, Labor, Price }

// A weight that's added up over a sample's jobs.
pub type Total = Kg where 0 <= it <= 20_000_000

// How much of one grade the jobs got out, and what that grade sells for today.
pub data Recovered is Row { grade_id: Id<Grades>, metal: Metal, price_per_kg: Price, kg: Total }

// How much the jobs passed on to heaps of one kind.
pub data Passed is Row { kind_id: Id<Kinds>, kg: Total }

// Some jobs, added up. So a large job counts for more than a small one. The conditions hold of each
// job that was saved, and so of their sum.
pub data Sample {
  jobs: Int,
  input: Total,
  hours: Labor,
  waste: Total,
  recovered: List<Recovered>,
  passed: List<Passed> = [],
}
  where input >= 1
    and 0 <= hours.units <= 100 * input.units
    and waste <= input
    and recovered.sum(each => each.kg) + passed.sum(each => each.kg) <= input

// The weight of one grade that's expected from a heap.
pub data Hidden { grade_id: Id<Grades>, metal: Metal, kg: Held }

// Returns what `heap` kilograms would give of something that the sample gave `part` of. It rounds
// down, so that the yard never counts on a gram that isn't there.
pub fn Sample.scale(self, part: Total, heap: Held) -> Held {
  require part <= @input
  claim result.units * @input.units <= heap.units * part.units
  claim heap.units * part.units < (result.units + 1) * @input.units

  heap.mul_div_decimal(part, @input, :floor) else never
}

// The grams of one of the sample's grades that a heap would hold in the same proportion.
pub spec fn Sample.share(self, each: Recovered, heap: Held) -> Int {
  heap.units * each.kg.units / @input.units
}

pub proof fn shares_fit(tried: Sample, heap: Held) {
  claim tried.recovered.sum(each => tried.share(each, heap)) <= heap.units

  prove every n in 0..=tried.recovered.size {
    tried.recovered[..n].sum(each => tried.share(each, heap)) * tried.input.units
      <= heap.units * tried.recovered[..n].sum(each => each.kg.units)
  }
}

pub fn Sample.hidden_in(self, heap: Held) -> List<Hidden> {
  // Each grade has the same share of the heap as it had of the sample.
  claim result.size == @recovered.size
  claim every at, hidden in result {
    hidden.grade_id == @recovered[at].grade_id
      and hidden.metal == @recovered[at].metal
      and hidden.kg.units == @share(@recovered[at], heap)
  }

  // A heap never holds more metal than it weighs, so one that has been sorted away holds none.
  claim result.sum(hidden => hidden.kg) <= heap

  proof shares_fit(self, heap)
  var found = List<Hidden>()
  for each in @recovered {
    found.push(Hidden { grade_id: each.grade_id, metal: each.metal, kg: @scale(each.kg, heap) })
  }

  found
}
