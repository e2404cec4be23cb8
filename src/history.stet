// Finds the jobs that a kind's yield is learned from, without reading all that are on record.
import error
import sql { Row }
import server/db { Tx }
import server/row_ids { Id }
import ./access { Heaps, Jobs, Kinds }
import ./balance { Difference, Input, Waste }
import ./units { Hours, Kg }

// A sample has at least this many jobs and this much input, if the kind has that much on record.
const min_jobs = 20
const min_input: Kg = 1000

// No sample needs more, since a job takes at least 1 kg.
const max_jobs = 1000

// Jobs are in order of place, and then of id. A place is the id of the first job that had it.
pub type Place = Int

pub fn place_of(edit tx: Tx, id: Id<Jobs>) -> Place {
  tx.one<Place>("select coalesce(taken_place, id) from {access.jobs()} where id = {id}")
    else fail error.not_found("there's no such job")
}

pub data PastJob is Row {
  id: Id<Jobs>,
  place: Place,
  heap_id: Id<Heaps>,
  input_kg: Input,
  hours: Hours,
  waste_kg: Waste,
  difference_kg: Difference,
}

spec fn is_enough(jobs: [PastJob]) -> Bool {
  jobs.size >= 20 and jobs.sum(job => job.input_kg) >= 1000
}

pub fn latest_jobs(edit tx: Tx, kind_id: Id<Kinds>) -> List<PastJob> {
  // A few odd jobs never set a price while there's more to learn from.
  claim if succeeds { is_enough(result) or last History.next returned none }

  // An old job only counts if the newer ones aren't enough.
  claim if succeeds and not result.is_empty() { not is_enough(result[..result.size - 1]) }

  // It has just the jobs that the history gave, in that order.
  claim if succeeds {
    History.next.calls.size <= result.size + 1
      and every at, job in result { History.next.calls[at].result == some(job) }
  }

  var history = open(edit tx, kind_id), jobs = List<PastJob>(), input: Kg = 0
  while jobs.size < min_jobs or input < min_input {
    job = history.next(edit tx) else break
    input += job.input_kg
    jobs.push(job)
  }

  jobs
}

// ## Reading a kind's jobs, newest first
// Only the index job_by_place has jobs in order, so this merges the kind's heaps. It reads a page
// of each, and another of any heap whose page has been used up. The index and these statements say
// `heap_id + 0`, or Postgres may read all of a heap's jobs by job_by_heap, and sort them.

const page = 20

type History {
  waiting: List<PastJob>,  // These have been read and not yet given out. The newest is last.
  given: Map<Id<Heaps>, Int> = Map(),
  used_up_at: PastJob? = none,  // The last job that was given, if it ended its heap's page.
}

fn open(edit tx: Tx, kind_id: Id<Kinds>) -> History {
  // With `=` in place of `between`, Postgres would plan for a heap of average size.
  latest = tx.all<PastJob>("""
    select latest.* from {access.heaps()} cross join lateral (
      select job.id, coalesce(taken_place, job.id) as place, heap_id, input_kg, hours, waste_kg, difference_kg
      from {access.jobs()}
      where job.heap_id + 0 between heap.id and heap.id and job.voided_at is null
      order by job.heap_id + 0 desc, place desc, job.id desc limit {page}) latest
    where heap.kind_id = {kind_id}
    order by latest.place desc, latest.id desc limit {max_jobs}
    """)
  History { waiting: latest.reversed() }
}

fn page_before(edit tx: Tx, last: PastJob) -> List<PastJob> {
  tx.all<PastJob>("""
    select id, coalesce(taken_place, id) as place, heap_id, input_kg, hours, waste_kg, difference_kg
    from {access.jobs()}
    where heap_id + 0 >= {last.heap_id} and voided_at is null
      and (heap_id + 0, coalesce(taken_place, id), id) < ({last.heap_id}, {last.place}, {last.id})
    order by heap_id + 0 desc, place desc, id desc limit {page}
    """)
}

fn History.next(edit self, edit tx: Tx) -> PastJob? {
  if @used_up_at.take() is some(last) {
    @waiting.append(page_before(edit tx, last))
    @waiting.sort_by(job => (job.place, job.id))
  }

  job = try @waiting.pop()
  @given.increment(job.heap_id)
  if @given[job.heap_id] % page == 0 { @used_up_at = job }
  job
}
