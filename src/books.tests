// Runs work on the server and on the plain model, and compares every report after each step, in
// full and to the last digit. books/ has what this is built from, and the longer runs and seasons.
import keys
import server/scenarios
import ./books/expected
import ./books/numbers { nearest, per_kg, two_places }
import ./books/requests { send, set_up }
import ./model { Action, Job, Model }
import ./scene { owner, with_server }

with scenarios
with Keys, KeyChecks = scene.test_keys()

// Takes one step on both, and returns its status.
pub fn step(edit books: Model, action: Action) -> Int {
  reply = send(books, action)
  status = books.apply(action)
  expect reply.status() == status

  if action is :buy(heap, grams, price) {
    expect reply.json_at("paid") == two_places(nearest(grams * price, 100_000))
    ceiling = books.ceiling(books.kind_of(heap))
    expect reply.contains("ceiling_per_kg") == (ceiling is not none)
    if ceiling is some(most) { expect reply.json_at("ceiling_per_kg") == per_kg(most) }
    expect reply.json_at("is_over_ceiling") == "{ceiling is some(most) and price > most}"
  }

  if action is :promise(grade, _, _) {
    expect reply.json_at("warning") == (expected.warning(books, grade) else "null")
  }

  expect owner().get("/heaps").json_at("items") == expected.heaps(books)
  expect owner().get("/sales").json_at("items") == expected.sales(books)
  expect owner().get("/stock").body == expected.stock(books)
  expect owner().get("/warnings").body == expected.warnings(books)
  expect owner().get("/ceilings").json_at("items") == expected.ceilings(books)
  expect owner().get("/advice").body == expected.advice(books)
  if action is :sort(_) | :void_job(_) | :correct_heap(_, _) | :correct_grade(_, _) {
    for kind in 1..=3 {
      expect scene.yield_of(kind).json_at("learned") == expected.learned(books, books.latest(kind))
    }
  }

  status
}

type Actions = List<Action> where it.size <= 16

const first_job = Job {
  heap: 1,
  outputs: [5000, 3001, 777, 0, 10],
  waste: 2000,
  difference: -7,
  hours: 45,
}

// These give the generated actions something to work on from the start.
const opening: List<Action> = [
  :buy(1, 40_500, 4500),
  :buy(2, 30_001, 12_345),
  :buy(3, 200_000, 5000),
  :buy(4, 200_000, 100),
  :sort(first_job),
  :promise(1, 15_250, 1),
  :deliver(0, 1001, :clerk),
]

test "the books and the reports agree with a plain model" (actions: Actions) {
  set_time_limit(5m)
  with_server(() => {
    var books = Model {}
    set_up(books)
    for action in opening { expect step(edit books, action) == 201 }
    for action in actions { _ = step(edit books, action) }
  })
}
