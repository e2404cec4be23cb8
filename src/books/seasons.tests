// Compares the server with the model over seasons, whose steps are drawn to meet the situations
// that a short list of actions seldom does.
import keys
import random
import server/scenarios
import ../books { step }
import ../model { Action, Grams, Job, Metal, Model, Part, Rates, Transfer, Weigher, picked }
import ../scene { with_server }
import ./expected { filled_heaps }
import ./numbers { ids }
import ./requests { set_up }

with scenarios
with Keys, KeyChecks = scene.test_keys()

// Each has a name, and whether it's met now.
type Situations = List<(Text, Bool)>

type Tally { times_met: Map<Text, Int> = Map() }

fn Tally.count(edit self, now: Situations) {
  for (name, is_met) in now { @times_met.get_or_insert(name, 0) += Int(is_met) }
}

// A season has to meet all of its situations, so that a change to the draws can't quietly drop one.
fn Tally.expect_all_met(self) {
  expect @times_met.size > 0
  expect @times_met.keys().filter(name => @times_met[name] == 0) == []
}

// ## A long season
// This gets to a kind's 21st job, and to a sale that's delivered to the gram.

// Most of the work is on heaps 1 and 3, which share a kind.
fn draw_job(edit rng: random.Rng) -> Job {
  var outputs: [Part; 5] = [0; 5]
  for edit grams in outputs {
    if rng.chance(0.6) { grams = rng.between(1, 3000) }
  }

  var job = Job {
    heap: rng.choice([1, 1, 1, 3, 3, 3, 2, 4, 5]) else never,
    outputs,
    waste: rng.between(500, 5000),
    difference: rng.between(-500, 500),
    hours: rng.between(1, 120),
  }

  // A light job's difference is scaled down, so that only a few are over the limit.
  job.difference = job.difference * min(outputs.sum() + job.waste, 10_000) / 10_000
  job
}

// Returns a weight that's exactly at the limit, a gram over it, or somewhere under it.
fn draw_near(edit rng: random.Rng, limit: Int) -> Grams {
  under = rng.between(0, limit)
  (rng.choice([limit, limit + 1, under, under]) else never).clamp(1, 200_000)
}

fn draw(edit rng: random.Rng, books: Model) -> Action {
  (id, pick) = (rng.between(1, 5), rng.below(100))
  match rng.below(40) {
    0..=5 => :buy(id, rng.between(1, 150_000), rng.below(30_000))
    6..=18 => :sort(draw_job(edit rng))
    19..=22 => :promise(id, rng.between(1, 40_000), rng.below(4))
    23..=27 => {
      sale =
        books.sales.get(picked(pick, books.sales.size) - 1) else return :deliver(pick, 1, :owner)
      :deliver(pick, draw_near(edit rng, min(books.owed(sale), books.pile(sale.grade))), :clerk)
    }
    28 => :cancel(pick)
    29 | 30 => :void_purchase(pick)
    31 | 32 => :void_job(pick)
    33 => :void_delivery(pick)
    34 => :adjust_heap(id, -draw_near(edit rng, books.heap(id)))
    35 => :adjust_pile(id, -draw_near(edit rng, books.pile(id)))
    36 => if pick < 50 {
      :adjust_heap(id, rng.below(50_000))
    } else {
      :adjust_pile(id, rng.below(9000))
    }
    37 => :price_grade(id, rng.below(100_000))
    38 => :price_kind(rng.between(1, 3), rng.below(20_000))
    else => :set_rates(Rates {
      wage: rng.below(3000),
      disposal: rng.below(5000),
      margin: rng.below(5000),
    })
  }
}

fn situations(books: Model, action: Action) -> Situations {
  profits = filled_heaps(books).filter_map(heap => books.appraisal(heap)?.profit())
  is_between = ids.any(grade => {
    queue = books.queue(grade)
    books.first_at_risk(grade) is some(sale) and queue.first() != sale and queue.last() != sale
  })

  has_many_jobs = books.jobs_of(2).size > 20
  [
    ("a voided purchase", action is :void_purchase(_)),
    ("a voided delivery", action is :void_delivery(_)),
    ("a canceled sale", action is :cancel(_)),
    ("a negative difference", action is :sort(job) and job.difference < 0),
    ("an adjusted heap", action is :adjust_heap(_, _)),
    ("an adjusted pile", action is :adjust_pile(_, _)),
    ("a kind's 21st job", has_many_jobs),
    ("a voided job after that", has_many_jobs and action is :void_job(_)),
    ("a sale delivered in full", books.sales.any(sale => books.delivered(sale) == sale.grams)),
    ("a sale at risk between two others", is_between),
    ("two heaps to sort", profits.count(profit => profit > 0) >= 2),
    ("two heaps to leave", profits.count(profit => profit <= 0) >= 2),
  ]
}

test "they still agree all through a long season" {
  set_time_limit(5m)
  seed = each(1, 2)
  with_server(() => {
    var books = Model {}, rng = random.new(seed), tally = Tally {}
    set_up(books)
    for _ in 0..250 {
      action = draw(edit rng, books)
      if step(edit books, action) >= 400 { continue }
      tally.count(situations(books, action))
    }

    tally.expect_all_met()
  })
}

// ## A season of stripping

fn draw_strip(edit rng: random.Rng) -> Job {
  var job = draw_job(edit rng)
  job.heap = rng.between(1, 5)
  job.hours = rng.between(1, 200)
  job.to_heaps = ids
    .filter(_ => rng.chance(0.3))
    .first_items(3)
    .map(heap => Transfer { heap, grams: rng.between(1, 5000) })
  job
}

// Jobs are often voided, so that the kinds come to be in other orders.
fn draw_in_stages(edit rng: random.Rng, books: Model) -> Action {
  standing = List.filled_by(books.jobs.size, at => at).filter(at => books.jobs[at].stands)
  match rng.below(10) {
    0..=5 => :sort(draw_strip(edit rng))
    6 | 7 => :void_job(rng.choice(standing) else 0)
    else => draw(edit rng, books)
  }
}

fn stage_situations(books: Model) -> Situations {
  kinds = [1, 2, 3]
  links = kinds.flat_map(from => kinds.filter(to => books.leads(from, to)).map(to => (from, to)))
  next_kinds = links.map(((_, to)) => to).filter(kind => not books.latest(kind).is_empty())
  has_chain = links.any(((_, middle)) => links.any(((from, _)) => from == middle))
  [
    ("three stages", has_chain),
    ("a chain that branches and rejoins", links.size == 3),
    ("a later stage with no job", links.size > next_kinds.size),
    (
      "a later stage that pays",
      next_kinds.any(kind => books.worth(kind) > books.kind_prices[kind - 1]),
    ),
    (
      "a later stage that doesn't",
      next_kinds.any(kind => books.worth(kind) == books.kind_prices[kind - 1]),
    ),
    (
      "a link and later its reverse",
      links.any(((from, to)) => {
        books.passed_to(
          from,
          books.jobs.map(done => done.job).filter(job => books.kind_of(job.heap) == to),
        ) > 0
      }),
    ),
  ]
}

test "they agree while scrap is passed from heap to heap" {
  set_time_limit(5m)
  seed = each(1, 2)
  with_server(() => {
    var books = Model {}, rng = random.new(seed), tally = Tally {}
    set_up(books)
    for heap in ids { _ = step(edit books, :buy(heap, 200_000, 1)) }
    for _ in 0..200 {
      _ = step(edit books, draw_in_stages(edit rng, books))
      tally.count(stage_situations(books))
    }

    tally.expect_all_met()
  })
}

// ## A season of corrections

// These are about a correction that's yet to be made.
fn correction_situations(books: Model, heap: Int, kind: Int) -> Situations {
  standing = books.jobs.filter(done => done.stands).map(done => done.job)
  is_source = standing.any(job => job.heap == heap and not job.to_heaps.is_empty())
  is_target = standing.any(job => job.to_heaps.any(each => each.heap == heap))
  var after = copy books
  is_loop = after.apply(:correct_heap(heap, kind)) == 409
  is_moved = after.kind_of(heap) != books.kind_of(heap)
  [
    ("a heap that passed weight on", is_moved and is_source),
    ("a heap that was passed weight", is_moved and is_target),
    ("a new kind that has jobs", is_moved and not books.jobs_of(kind).is_empty()),
    ("a heap's own kind", kind == books.kind_of(heap)),
    ("a loop, from a heap that only passed weight on", is_loop and not is_target),
    ("a loop, from a heap that was only passed weight", is_loop and not is_source),
  ]
}

test "they agree while heaps are corrected" {
  set_time_limit(5m)
  seed = each(1, 2)
  with_server(() => {
    var books = Model {}, rng = random.new(seed), tally = Tally {}
    set_up(books)
    for heap in ids { _ = step(edit books, :buy(heap, 200_000, 1)) }
    for _ in 0..80 {
      _ = step(edit books, draw_in_stages(edit rng, books))
      (heap, kind) = (rng.between(1, 5), rng.between(1, 3))
      tally.count(correction_situations(books, heap, kind))
      _ = step(edit books, :correct_heap(heap, kind))
    }

    tally.expect_all_met()
  })
}

test "they agree while grades' metals are corrected" {
  set_time_limit(5m)
  with_server(() => {
    var books = Model {}, rng = random.new(1)
    set_up(books)
    for heap in ids { _ = step(edit books, :buy(heap, 200_000, 1)) }
    for _ in 0..40 {
      _ = step(edit books, draw_in_stages(edit rng, books))
      metal = rng.choice(Metal.all) else never
      expect step(edit books, :correct_grade(rng.between(1, 5), metal)) == 200
    }
  })
}

// ## A season of deliveries
// All its sales are of grade 1. Most loads go to one of the latest, and are near one of its limits.

fn draw_at_gate(edit rng: random.Rng, books: Model) -> Action {
  // The first three sales are large, so that the grade is often short.
  if books.sales.size < 3 { return :promise(1, 200_000, 3) }
  sale = copy rng.choice(books.sales.last_items(3)) else never
  room = sale.grams + sale.grams / 20 - books.delivered(sale)
  by: Weigher = if rng.chance(0.5) { :clerk } else { :owner }
  match rng.below(16) {
    0 | 1 => :promise(1, rng.between(1, 40_000), rng.below(4))
    2..=4 => :deliver(sale.id - 1, draw_near(edit rng, books.owed(sale)), by)
    5..=9 => :deliver(sale.id - 1, draw_near(edit rng, room), by)
    10 => :cancel(sale.id - 1)
    11..=13 => :void_delivery(max(books.deliveries.size - rng.between(1, 3), 0))
    else => :adjust_pile(1, rng.between(1, 40_000))
  }
}

// These are about a step that has been saved.
fn gate_situations(before: Model, after: Model) -> Situations {
  changed = before.sales.first_where(sale => before.delivered(sale) != after.delivered(sale))
  sale = changed else return []
  (was, now) = (before.delivered(sale), after.delivered(sale))
  is_live = not sale.is_canceled
  [
    ("a load on a canceled sale", sale.is_canceled and was < now),
    ("a load on a delivered sale", is_live and sale.grams <= was < now),
    ("a load that takes an open sale over", is_live and was < sale.grams < now),
    ("a sale at its limit", now == sale.grams + sale.grams / 20),
    ("a void that leaves a sale delivered", is_live and sale.grams <= now < was),
    ("a void that reopens a sale", is_live and now < sale.grams <= was),
    (
      "a shortage beside a sale that's over",
      now > sale.grams and after.first_at_risk(1) is not none,
    ),
  ]
}

test "they agree while sales are delivered over their weight, and after they've closed" {
  set_time_limit(5m)
  seed = each(1, 2)
  with_server(() => {
    var books = Model {}, rng = random.new(seed), tally = Tally {}
    set_up(books)
    for _ in 0..150 {
      before = copy books
      _ = step(edit books, draw_at_gate(edit rng, books))
      tally.count(gate_situations(before, books))
    }

    tally.expect_all_met()
  })
}
