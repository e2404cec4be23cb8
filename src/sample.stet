// What a kind of scrap has yielded in its own jobs.
import sql { Row }
import server/row_ids { Id }
import ./access { Grades, Kinds }
import ./grades { Metal }
import ./units { Kg, Labor, Price }

// A weight that's added up over a sample's jobs.
pub type Total = Kg where 0 <= it <= 20_000_000

// How much of one grade the jobs got out, and what that grade sells for today.
pub data Recovered is Row { grade_id: Id<Grades>, metal: Metal, price_per_kg: Price, kg: Total }

// How much the jobs passed on to heaps of one kind, and what that fetches unsorted today.
pub data Passed is Row { kind_id: Id<Kinds>, unsorted_price_per_kg: Price, kg: Total }

// Some jobs, added up. So a large job counts for more than a small one. The conditions hold of each
// job that was saved, and so of their sum.
pub data Sample {
  jobs: Int,
  input: Total,
  hours: Labor,
  waste: Total,
  recovered: List<Recovered>,
  passed: List<Passed> = [],
}
  where input >= 1
    and 0 <= hours.units <= 100 * input.units
    and waste <= input
    and recovered.sum(each => each.kg) + passed.sum(each => each.kg) <= input

// Has a sample for some kinds, and for all that those passed weight on to, unless they have no job.
pub type Samples = Map<Id<Kinds>, Sample>

// Whether each kind that these jobs passed weight on to is done, or has no sample to work from.
pub fn Sample.is_ready<T>(self, samples: Samples, done: Map<Id<Kinds>, T>) -> Bool {
  @passed.all(each => done.has(each.kind_id) or not samples.has(each.kind_id))
}

// Returns a kind to work on next, so that the last stage of a chain is done first.
pub fn next_stage<T>(samples: Samples, done: Map<Id<Kinds>, T>) -> Id<Kinds>? {
  claim match result {
    some(next) =>
      not done.has(next) and samples.get(next) is some(tried) and tried.is_ready(samples, done)
    none => every kind_id, _ in samples { done.has(kind_id) }
  }

  for kind_id, tried in samples {
    if not done.has(kind_id) and tried.is_ready(samples, done) { return kind_id }
  }

  if samples.any((kind_id, _) => not done.has(kind_id)) { panic("no kind leads back to itself") }
  none
}
