// Compares the server with the model over runs of jobs. These find where a sample ends, which takes
// more jobs and more weight than other tests have.
import keys
import server/scenarios
import ../books { step }
import ../model { Action, Job, KindId, Model, Pick }
import ../scene { with_server }
import ./requests { send, set_up }

with scenarios
with Keys, KeyChecks = scene.test_keys()

// Twenty jobs of 50 kg are just enough, and so are 25 of 40 kg.
table Batch  | grams: Int {
  least      | 1000
  small      | 12_345
  forty      | 40_000
  just_short | 49_999
  fifty      | 50_000
  large      | 200_000
}

table Length | jobs: Int {
  one        | 1
  twenty     | 20
  long       | 45
}

type Bay = Int where 1 <= it <= 3

// A run's jobs may take the places of earlier ones. With a stride of 0 they all name the same one.
data Mending { first: Pick, stride: Int where 0 <= it <= 3 }

fn Mending.pick(self, turn: Int, recorded: Size) -> Pick? {
  if recorded == 0 { return none }
  (@first + turn * @stride) % min(recorded, 100)
}

// The jobs take turns between two heaps, which may be the same one. Heaps 1 and 3 start with one
// kind.
data Run {
  heaps: [Bay; 2],
  batch: Batch,
  length: Length,
  mending: Mending? = none,
  then_void: Pick,
  then_correct: (Bay, KindId)? = none,
}

type Runs = List<Run> where 2 <= it.size <= 5

fn compare_runs(runs: [Run]) {
  with_server(() => {
    var books = Model {}
    set_up(books)
    for heap in 1..=3 { _ = step(edit books, :buy(heap, 200_000, 1)) }
    for run in runs {
      for turn in 0..run.length.jobs {
        // No two jobs yield the same, so one can't pass for another.
        (heap, copper) = (run.heaps[turn % 2], books.jobs.size + 1)
        waste = run.batch.grams - copper
        var job = Job { heap, outputs: [copper, 0, 0, 0, 0], waste, difference: 0, hours: 1 }
        if run.mending is some(mending) { job.in_place_of = mending.pick(turn, books.jobs.size) }
        for action in [Action.buy(heap, run.batch.grams, 1), :sort(job)] {
          expect send(books, action).status() == 201 and books.apply(action) == 201
        }
      }

      _ = step(edit books, :promise(1, 200_000, 0))
      _ = step(edit books, :void_job(run.then_void))
      if run.then_correct is some((heap, kind)) {
        expect step(edit books, :correct_heap(heap, kind)) == 200
      }
    }
  })
}

test "every report rests on the right jobs, whatever their weights, heaps and places" (runs: Runs) {
  set_time_limit(5m)
  compare_runs(runs)
}

test "they agree when more jobs share a place than are read at once" {
  set_time_limit(5m)
  run = Run { heaps: [1, 3], batch: :small, length: :long, then_void: 30 }
  compare_runs([
    run,
    Run { ..run, heaps: [1, 1], mending: Mending { first: 20, stride: 0 } },
    Run { ..run, heaps: [3, 2], mending: Mending { first: 7, stride: 3 }, then_correct: (2, 2) },
    Run { ..run, batch: :forty, length: :twenty, then_void: 60 },
  ])
}
