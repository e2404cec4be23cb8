// A plain model of the yard's books, written from NOTES.md. It keeps only the records, works out
// all else from them whenever it's asked, and shares no code with the server.
//
// Each number is a count of its last place: grams, cents, hundredths of an hour or of a percent,
// and ten-thousandths for the price of a kilogram.

pub const days: List<Text> = ["2026-12-31", "2027-04-01", "2027-04-02", "9999-12-31"]

// Grades, kinds and heaps are numbered from 1.
pub type GradeId = Int where 1 <= it <= 5
pub type KindId = Int where 1 <= it <= 3
pub type HeapId = Int where 1 <= it <= 5
pub type Day = Int where 0 <= it <= 3
pub type Grams = Int where 1 <= it <= 200_000
pub type Change = Int where -200_000 <= it <= 200_000
pub type Price = Int where 0 <= it <= 100_000
pub type Part = Int where 0 <= it <= 5000

// Picks one of the records so far, or the one that doesn't exist yet.
pub type Pick = Int where 0 <= it <= 99

pub data Rates { wage: Part, disposal: Part, margin: Part }

pub data Transfer { heap: HeapId, grams: Int where 1 <= it <= 5000 }

pub data Job {
  heap: HeapId,
  outputs: [Part; 5],  // By grade, with 0 for one that it didn't yield.
  waste: Int where 500 <= it <= 200_000,
  difference: Int where -500 <= it <= 500,
  hours: Int where 1 <= it <= 300,
  to_heaps: List<Transfer> where it.size <= 3 = [],
  in_place_of: Pick? = none,
}

pub fn Job.kept(self) -> Int { @outputs.sum() + @to_heaps.sum(each => each.grams) }
pub fn Job.input(self) -> Int { @kept() + @waste + @difference }

pub type Metal = copper | aluminum | other
pub type Weigher = clerk | owner

pub type Action =
  | buy(HeapId, Grams, Price)
  | sort(Job)
  | promise(GradeId, Grams, Day)
  | deliver(Pick, Grams, Weigher)
  | cancel(Pick)
  | void_purchase(Pick)
  | void_job(Pick)
  | void_delivery(Pick)
  | adjust_heap(HeapId, Change)
  | adjust_pile(GradeId, Change)
  | price_grade(GradeId, Price)
  | price_kind(KindId, Price)
  | set_rates(Rates)
  | correct_heap(HeapId, KindId)
  | correct_grade(GradeId, Metal)

// `of` is the heap, the pile or the sale that the weight belongs to.
pub data Entry { of: Int, grams: Int, stands: Bool = true }
pub data Done { job: Job, in_place_of: Int?, stands: Bool = true }
pub data Sale { id: Int, grade: Int, grams: Int, day: Day, is_canceled: Bool = false }

pub data Model {
  purchases: List<Entry> = [],
  jobs: List<Done> = [],
  sales: List<Sale> = [],
  deliveries: List<Entry> = [],
  heap_adjustments: List<Entry> = [],
  pile_adjustments: List<Entry> = [],
  heap_kinds: List<Int> = [2, 1, 2, 3, 1],  // At first, no heap has the same number as its kind.
  metals: List<Metal> = [:copper, :aluminum, :copper, :other, :aluminum],
  grade_prices: List<Int> = [80_000, 15_500, 91_234, 2001, 9999],
  kind_prices: List<Int> = [5000, 21_234, 0],
  rates: Rates = Rates { wage: 1850, disposal: 1234, margin: 1250 },
}

// ## Weights

fn total(entries: [Entry], of: Int) -> Int {
  entries.filter(entry => entry.stands and entry.of == of).sum(entry => entry.grams)
}

fn Model.standing(self) -> List<Job> { @jobs.filter(done => done.stands).map(done => done.job) }

pub fn Model.delivered(self, sale: Sale) -> Int { total(@deliveries, sale.id) }

pub fn Model.owed(self, sale: Sale) -> Int {
  if sale.is_canceled { 0 } else { max(sale.grams - @delivered(sale), 0) }
}

pub fn Model.heap(self, heap: Int) -> Int {
  total(@purchases, heap)
    + total(@heap_adjustments, heap)
    + @standing().sum(job => job.to_heaps.filter(each => each.heap == heap).sum(each => each.grams))
    - @standing().filter(job => job.heap == heap).sum(job => job.input())
}

pub fn Model.pile(self, grade: Int) -> Int {
  @standing().sum(job => job.outputs[grade - 1])
    + total(@pile_adjustments, grade)
    - @sales.filter(sale => sale.grade == grade).sum(sale => @delivered(sale))
}

// ## Estimates

// A heap counts as if it had always been of the kind that it has now.
pub fn Model.kind_of(self, heap: Int) -> Int { @heap_kinds[heap - 1] }

// A grade counts as if it had always been the metal that it is now.
pub fn Model.metal_of(self, grade: Int) -> Str { @metals[grade - 1].name }

pub fn Model.passed_to(self, kind: Int, jobs: [Job]) -> Int {
  jobs.sum(job => job.to_heaps.filter(each => @kind_of(each.heap) == kind).sum(each => each.grams))
}

// The job that first had this one's place.
fn Model.original(self, id: Int) -> Int {
  if @jobs[id - 1].in_place_of is some(named) { @original(named) } else { id }
}

// Oldest first: by place, and then as they were recorded.
pub fn Model.jobs_of(self, kind: Int) -> List<Job> {
  List
    .filled_by(@jobs.size, at => at + 1)
    .filter(id => @jobs[id - 1].stands and @kind_of(@jobs[id - 1].job.heap) == kind)
    .sorted_by(id => @original(id))
    .map(id => copy @jobs[id - 1].job)
}

// The latest 20, and as many older ones as it takes to reach 1,000 kg.
pub fn Model.latest(self, kind: Int) -> List<Job> {
  jobs = @jobs_of(kind)
  var count = 20
  while count < jobs.size and jobs.last_items(count).sum(job => job.input()) < 1_000_000 {
    count += 1
  }

  copy jobs.last_items(count)
}

// The kinds that a kind's latest jobs passed weight on to, and how much.
pub fn Model.next_kinds(self, kind: Int) -> List<(Int, Int)> {
  [1, 2, 3].map(next => (next, @passed_to(next, @latest(kind)))).filter(((_, grams)) => grams > 0)
}

// How much of a grade is in some scrap. With no grade, it's how much reaches a kind with no job.
pub fn Model.estimate(self, kind: Int, grams: Int, grade: Int?) -> Int {
  jobs = @latest(kind)
  if jobs.is_empty() {
    return if grade is none { grams } else { 0 }
  }

  own = if grade is some(id) { jobs.sum(job => job.outputs[id - 1]) } else { 0 }
  later = @next_kinds(kind).sum(((next, passed)) => @estimate(next, passed, grade))
  grams * (own + later) / jobs.sum(job => job.input())
}

// Returns none if the heap's kind has never been sorted.
pub fn Model.hidden(self, heap: Int, grade: Int) -> Int? {
  kind = @kind_of(heap)
  if @latest(kind).is_empty() { return none }
  @estimate(kind, @heap(heap), grade)
}

pub fn Model.unestimated(self, heap: Int) -> Int { @estimate(@kind_of(heap), @heap(heap), none) }

pub fn Model.in_heaps(self, grade: Int) -> Int {
  [1, 2, 3, 4, 5].sum(heap => @hidden(heap, grade) else 0)
}

// A grade's open sales, in the order that they're filled.
pub fn Model.queue(self, grade: Int) -> List<Sale> {
  [0, 1, 2, 3].flat_map(
    day => @sales.filter(sale => sale.grade == grade and sale.day == day and @owed(sale) > 0)
  )
}

pub fn Model.first_at_risk(self, grade: Int) -> Sale? {
  var left = @pile(grade) + @in_heaps(grade)
  for sale in @queue(grade) {
    left -= @owed(sale)
    if left < 0 { return sale }
  }

  none
}

// ## Money

pub data Figures { sorted: Int, unsorted: Int, labor: Int, disposal: Int }

pub fn Figures.profit(self) -> Int { @sorted - @unsorted - @labor - @disposal }

// What a kind's latest jobs come to at today's prices, in ten-millionths.
fn Model.figures(self, kind: Int) -> Figures {
  jobs = @latest(kind)
  Figures {
    sorted: jobs.sum(job => [0, 1, 2, 3, 4].sum(at => job.outputs[at] * @grade_prices[at]))
      + @next_kinds(kind).sum(((next, grams)) => grams * @worth(next)),
    unsorted: jobs.sum(job => job.input() * @kind_prices[kind - 1]),
    labor: jobs.sum(job => job.hours * @rates.wage * 1000),
    disposal: jobs.sum(job => job.waste * @rates.disposal),
  }
}

// What a kilogram brings in.
pub fn Model.worth(self, kind: Int) -> Int {
  input = @latest(kind).sum(job => job.input())
  if input == 0 { return @kind_prices[kind - 1] }
  @kind_prices[kind - 1] + max(@figures(kind).profit(), 0) / input
}

pub fn Model.ceiling(self, kind: Int) -> Int? {
  input = @latest(kind).sum(job => job.input())
  if input == 0 {
    price = @kind_prices[kind - 1]
    if price == 0 { return none }
    return price - (price * @rates.margin).ceil_div(10_000)
  }

  figures = @figures(kind)
  brought_in = figures.unsorted + max(figures.profit(), 0)
  brought_in * (10_000 - @rates.margin) / (10_000 * input)
}

// A heap's share of those, in cents.
pub fn Model.appraisal(self, heap: Int) -> Figures? {
  kind = @kind_of(heap)
  cent = 100_000 * @latest(kind).sum(job => job.input())
  if cent == 0 { return none }
  (figures, grams) = (@figures(kind), @heap(heap))
  Figures {
    sorted: (figures.sorted * grams).floor_div(cent),
    unsorted: (figures.unsorted * grams).ceil_div(cent),
    labor: (figures.labor * grams).ceil_div(cent),
    disposal: (figures.disposal * grams).ceil_div(cent),
  }
}

// ## Changes

pub fn picked(pick: Pick, records: Size) -> Int { pick % (records + 1) + 1 }

// Returns the status that the server should answer with. A refusal changes nothing.
pub fn Model.apply(edit self, action: Action) -> Int {
  var next = copy self
  status = next.record(action)
  if status >= 400 { return status }
  if [1, 2, 3, 4, 5].any(id => next.heap(id) < 0 or next.pile(id) < 0) { return 409 }
  self = next
  status
}

pub fn Model.leads(self, from: Int, to: Int) -> Bool { @passed_to(to, @jobs_of(from)) > 0 }

// With three kinds, these are all the loops that there can be.
fn Model.has_loop(self) -> Bool {
  loops: List<List<(Int, Int)>> = [
    [(1, 1)],
    [(2, 2)],
    [(3, 3)],
    [(1, 2), (2, 1)],
    [(1, 3), (3, 1)],
    [(2, 3), (3, 2)],
    [(1, 2), (2, 3), (3, 1)],
    [(3, 2), (2, 1), (1, 3)],
  ]

  loops.any(links => links.all(((from, to)) => @leads(from, to)))
}

fn Model.record(edit self, action: Action) -> Int {
  match action {
    :buy(heap, grams, _) => add(edit @purchases, heap, grams)
    :sort(job) => {
      if job.input() < 1000 { return 400 }
      if Set.of(job.to_heaps.map(each => each.heap)).size < job.to_heaps.size { return 400 }
      if job.kept() > job.input() or job.waste > job.input() { return 422 }
      if 100 * job.difference.abs() > 5 * job.input() { return 422 }
      in_place_of = job.in_place_of.map(pick => picked(pick, @jobs.size))
      if in_place_of is some(named) and named > @jobs.size { return 404 }
      @jobs.push(Done { job, in_place_of })
      if @has_loop() { 409 } else { 201 }
    }
    :promise(grade, grams, day) => {
      @sales.push(Sale { id: @sales.size + 1, grade, grams, day })
      201
    }
    :deliver(pick, grams, by) => {
      sale = @sales.get(picked(pick, @sales.size) - 1) else return 404
      if by == :clerk and @owed(sale) == 0 { return 409 }
      over = @delivered(sale) + grams - sale.grams
      if 20 * over > sale.grams { 409 } else { add(edit @deliveries, sale.id, grams) }
    }
    :cancel(pick) => {
      sale = @sales.get(picked(pick, @sales.size) - 1) else return 404
      if @owed(sale) == 0 { return 409 }
      @sales[sale.id - 1].is_canceled = true
      200
    }
    :void_purchase(pick) => void(edit @purchases, pick)
    :void_delivery(pick) => void(edit @deliveries, pick)
    :void_job(pick) => {
      edit done = @jobs.get(picked(pick, @jobs.size) - 1) else return 404
      if replace(edit done.stands, false) { 200 } else { 409 }
    }
    :adjust_heap(heap, change) => add(edit @heap_adjustments, heap, change)
    :adjust_pile(grade, change) => add(edit @pile_adjustments, grade, change)
    :price_grade(grade, price) => {
      @grade_prices[grade - 1] = price
      200
    }
    :price_kind(kind, price) => {
      @kind_prices[kind - 1] = price
      200
    }
    :set_rates(rates) => {
      @rates = rates
      200
    }
    :correct_heap(heap, kind) => {
      @heap_kinds[heap - 1] = kind
      if @has_loop() { 409 } else { 200 }
    }
    :correct_grade(grade, metal) => {
      @metals[grade - 1] = metal
      200
    }
  }
}

fn add(edit entries: List<Entry>, of: Int, grams: Int) -> Int {
  if grams == 0 { return 400 }
  entries.push(Entry { of, grams })
  201
}

fn void(edit entries: List<Entry>, pick: Pick) -> Int {
  edit entry = entries.get(picked(pick, entries.size) - 1) else return 404
  if replace(edit entry.stands, false) { 200 } else { 409 }
}
