// Learns each kind's yields from its latest sorting jobs. Nothing that's learned is stored, so it
// can't fall behind the jobs or the prices.
import json { Json }
import sql { Row }
import server/db { Tx }
import server/http
import server/row_ids { Id }
import server/verbs { Verbs }
import ./access { Grades, Jobs, Kinds, Worker }
import ./balance { Input, Waste }
import ./grades { Metal }
import ./heaps { Heap }
import ./kinds
import ./sample { Recovered, Sample, Total }
import ./units { Hours, Kg, Labor, Percent }

pub fn add_routes(edit router: http.Router<Text>) {
  router.query("GET /kinds/:id/yield", show_yield)
}

data PastJob is Row { id: Id<Jobs>, input_kg: Input, hours: Hours, waste_kg: Waste }

// Returns none if this kind has never been sorted.
pub fn sample_of(edit tx: Tx, kind_id: Id<Kinds>) -> Sample? {
  // A kind's latest jobs are among the latest of each of its heaps. Only the index job_by_heap has
  // those in this order. With `=` in place of `between`, Postgres may search all jobs by id
  // instead.
  jobs = tx.all<PastJob>("""
    select latest.* from {access.heaps()} cross join lateral (
      select job.id, input_kg, hours, waste_kg from {access.jobs()}
      where job.heap_id between heap.id and heap.id and job.voided_at is null
      order by job.heap_id desc, job.id desc limit {sample.max_jobs}) latest
    where heap.kind_id = {kind_id}
    order by latest.id desc limit {sample.max_jobs}
    """)
  if jobs.is_empty() { return none }

  job_ids = jobs.map(job => job.id)
  recovered = tx.all<Recovered>("""
    select grade.id as grade_id, metal, price_per_kg, sum(output.kg) as kg
    from {access.outputs()} join {access.grades()} on grade.id = output.grade_id
    where job_id = any({job_ids})
    group by grade.id, metal, price_per_kg order by grade.id
    """)

  // allow(slow-guard): the proofs rely on these sums, so what the database returns is tested once.
  Sample {
    jobs: jobs.size,
    input: jobs.sum(job => job.input_kg),
    hours: jobs.sum(job => job.hours),
    waste: jobs.sum(job => job.waste_kg),
    recovered,
  }
}

// Returns a sample for each of these heaps' kinds that has one.
pub fn samples_for(edit tx: Tx, unsorted: [Heap]) -> Map<Id<Kinds>, Sample> {
  // No kind is passed over, or given another's sample.
  claim if succeeds {
    every heap in unsorted {
      any sample_of(_, kind_id) returned found {
        kind_id == heap.kind_id and found == result.get(kind_id)
      }
    }
  }

  var samples = Map<Id<Kinds>, Sample>()
  kind_ids = Set.of(unsorted.map(heap => heap.kind_id))
  for kind_id in kind_ids {
    invariant every done, _ in samples { not _rest.has(done) }
    invariant every done in kind_ids {
      _rest.has(done)
        or any sample_of(_, asked) returned found { asked == done and found == samples.get(done) }
    }

    if sample_of(edit tx, kind_id) is some(found) { samples[kind_id] = found }
  }

  samples
}

data GradeYield is Json { grade_id: Id<Grades>, metal: Metal, percent: Percent }

data Learned is Json {
  jobs: Int,
  input_kg: Kg,
  hours_per_tonne: Labor,
  waste_percent: Percent,
  grades: List<GradeYield>,
}

data KindYield { kind_id: Id<Kinds>, learned: Learned? }
KindYield is Json { writes_null = true }

fn show_yield(_: Worker, edit tx: Tx, id: Id<Kinds>) -> KindYield {
  kind = kinds.find(edit tx, id)
  KindYield { kind_id: kind.id, learned: sample_of(edit tx, id).map(found => describe(found)) }
}

// These figures are rounded for reading, and nothing else is worked out from them.
fn describe(found: Sample) -> Learned {
  Learned {
    jobs: found.jobs,
    input_kg: found.input,
    hours_per_tonne: (found.hours * 1_000_000).div(found.input.units, :half_up),
    waste_percent: percent_of_input(found, found.waste),
    grades: found.recovered.map(each => GradeYield {
      grade_id: each.grade_id,
      metal: each.metal,
      percent: percent_of_input(found, each.kg),
    }),
  }
}

fn percent_of_input(found: Sample, part: Total) -> Percent {
  Percent(100 * part.units).div(found.input.units, :half_up)
}
