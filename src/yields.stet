// Learns each kind's yields from its latest sorting jobs. Nothing that's learned is stored, so it
// can't fall behind the jobs or the prices.
import json { Json }
import server/db { Tx }
import server/http
import server/row_ids { Id }
import server/verbs { Verbs }
import ./access { Grades, Jobs, Kinds, Worker }
import ./grades { Metal }
import ./history
import ./kinds
import ./sample { Passed, Recovered, Sample, Samples, Total }
import ./tokens { Bearer }
import ./units { Kg, Labor, Percent }

pub fn add_routes(edit router: http.Router<Bearer>) {
  router.query("GET /kinds/:id/yield", show_yield)
}

// Returns none if this kind has never been sorted.
pub fn sample_of(edit tx: Tx, kind_id: Id<Kinds>) -> Sample? {
  claim before history.latest_jobs(_, asked) { asked == kind_id }
  claim if succeeds {
    last history.latest_jobs returned jobs and match result {
      some(tried) => tried.jobs == jobs.size and tried.input == jobs.sum(job => job.input_kg)
      none => jobs.is_empty()
    }
  }

  jobs = history.latest_jobs(edit tx, kind_id)
  if jobs.is_empty() { return none }

  // The subquery hides how many ids there are. Given hundreds, Postgres may read every output.
  job_ids = jobs.map(job => job.id)
  recovered = tx.all<Recovered>("""
    select grade.id as grade_id, metal, price_per_kg, sum(output.kg) as kg
    from {access.outputs()} join {access.grades()} on grade.id = output.grade_id
    where job_id = any((select {job_ids}::bigint[])::bigint[])
    group by grade.id, metal, price_per_kg order by grade.id
    """)

  // Every job balances, so this is what they passed on. Most kinds then need no more statements.
  left = jobs.sum(job => job.input_kg - job.waste_kg - job.difference_kg)
    - recovered.sum(each => each.kg)
  passed = if left == 0 { List<Passed>() } else { passed_by(edit tx, job_ids) }

  // allow(slow-guard): the proofs rely on these sums, so what the database returns is tested once.
  Sample {
    jobs: jobs.size,
    input: jobs.sum(job => job.input_kg),
    hours: jobs.sum(job => job.hours),
    waste: jobs.sum(job => job.waste_kg),
    recovered,
    passed,
  }
}

fn passed_by(edit tx: Tx, job_ids: [Id<Jobs>]) -> List<Passed> {
  tx.all<Passed>("""
    select kind_id, unsorted_price_per_kg, sum(transfer.kg) as kg
    from {access.transfers()} join {access.heaps()} on heap.id = transfer.heap_id
      join {access.kinds()} on kind.id = heap.kind_id
    where job_id = any((select {job_ids}::bigint[])::bigint[])
    group by kind_id, unsorted_price_per_kg order by kind_id
    """)
}

// Returns a sample for each of these kinds that has one, and for all of their later stages.
pub fn samples_for(edit tx: Tx, kind_ids: [Id<Kinds>]) -> Samples {
  // No kind is passed over, or given another's sample, and no chain is cut short.
  claim if succeeds {
    every kind_id in kind_ids {
      any sample_of(_, asked) returned found { asked == kind_id and found == result.get(asked) }
    }
  }

  claim if succeeds {
    every _, tried in result {
      every next in tried.passed {
        any sample_of(_, asked) returned found {
          asked == next.kind_id and found == result.get(asked)
        }
      }
    }
  }

  var samples = Samples(), seen = Set<Id<Kinds>>(), waiting = copy kind_ids
  while waiting.pop() is some(kind_id) {
    invariant every done, _ in samples { seen.has(done) }
    invariant every done in seen {
      any sample_of(_, asked) returned found { asked == done and found == samples.get(done) }
    }

    invariant every wanted in kind_ids { seen.has(wanted) or waiting.has(wanted) }
    invariant every _, tried in samples {
      every next in tried.passed { seen.has(next.kind_id) or waiting.has(next.kind_id) }
    }

    if not seen.add(kind_id) { continue }
    found = sample_of(edit tx, kind_id) else continue
    waiting.append(found.passed.map(next => next.kind_id))
    samples[kind_id] = found
  }

  samples
}

data GradeYield is Json { grade_id: Id<Grades>, metal: Metal, percent: Percent }
data KindShare is Json { kind_id: Id<Kinds>, percent: Percent }

data Learned is Json {
  jobs: Int,
  input_kg: Kg,
  hours_per_tonne: Labor,
  waste_percent: Percent,
  grades: List<GradeYield>,
  to_kinds: List<KindShare>,
}

data KindYield { kind_id: Id<Kinds>, learned: Learned? }
KindYield is Json { writes_null = true }

fn show_yield(_: Worker, edit tx: Tx, id: Id<Kinds>) -> KindYield {
  kind = kinds.find(edit tx, id)
  KindYield { kind_id: kind.id, learned: sample_of(edit tx, id).map(found => describe(found)) }
}

// These figures are rounded for reading, and nothing else is worked out from them.
fn describe(found: Sample) -> Learned {
  Learned {
    jobs: found.jobs,
    input_kg: found.input,
    hours_per_tonne: (found.hours * 1_000_000).div(found.input.units, :half_up),
    waste_percent: percent_of_input(found, found.waste),
    grades: found.recovered.map(each => GradeYield {
      grade_id: each.grade_id,
      metal: each.metal,
      percent: percent_of_input(found, each.kg),
    }),
    to_kinds: found.passed.map(each => KindShare {
      kind_id: each.kind_id,
      percent: percent_of_input(found, each.kg),
    }),
  }
}

fn percent_of_input(found: Sample, part: Total) -> Percent {
  Percent(100 * part.units).div(found.input.units, :half_up)
}
