// Runs generated work on the server and on a plain model, and compares every report after each
// step. The model keeps only a list of what happened, and shares no code with the server.
import keys
import server/scenarios { Reply }
import ./scene { body, owner, with_server }

with scenarios
with Keys, KeyChecks = scene.test_keys()

// Heaps 1 and 2 are of kind 1, and heap 3 of kind 2. Grade 1 is copper, and grade 2 aluminum.
type HeapId = Int where 1 <= it <= 3
type GradeId = Int where 1 <= it <= 2
type Few = Int where 1 <= it <= 9

// Weights are in whole kilograms here, and prices and hours are whole too.
data Job { heap: HeapId, copper: Few, aluminum: Few, waste: Few, lost: Bool, hours: Few }
data Sale { grade: GradeId, kg: Int, delivered: Int = 0, is_canceled: Bool = false }

type Action =
  | buy(HeapId, Few)
  | sort(Job)
  | void_job(Few)
  | promise(GradeId, Few)
  | deliver(Few, Few)
  | cancel(Few)
  | reprice(GradeId, Few)

type Actions = List<Action> where it.size <= 16

const wage = 3
const disposal_fee = 1
const margin_percent = 15
const unsorted_price = 1

data Model {
  bought: List<(Int, Int)> = [],
  jobs: List<(Job, Bool)> = [],  // Each with whether it still stands.
  sales: List<Sale> = [],
  prices: List<Int> = [8, 2],
}

fn kind_of(heap: Int) -> Int {
  if heap == 3 { 2 } else { 1 }
}

fn Job.input(self) -> Int { @copper + @aluminum + @waste + Int(@lost) }

fn Job.output(self, grade: Int) -> Int {
  if grade == 1 { @copper } else { @aluminum }
}

fn Model.standing(self) -> List<Job> { @jobs.filter(each => each.1).map(each => each.0) }

fn Model.jobs_of(self, kind: Int) -> List<Job> {
  @standing().filter(job => kind_of(job.heap) == kind)
}

fn Sale.owed(self) -> Int {
  if @is_canceled { 0 } else { @kg - @delivered }
}

fn Model.heap(self, heap: Int) -> Int {
  @bought.filter(each => each.0 == heap).sum(each => each.1)
    - @standing().filter(job => job.heap == heap).sum(job => job.input())
}

fn Model.pile(self, grade: Int) -> Int {
  @standing().sum(job => job.output(grade))
    - @sales.filter(sale => sale.grade == grade).sum(sale => sale.delivered)
}

fn Model.hidden_grams(self, grade: Int) -> Int {
  [1, 2, 3].sum(heap => {
    jobs = @jobs_of(kind_of(heap))
    if jobs.is_empty() { return 0 }
    1000 * @heap(heap) * jobs.sum(job => job.output(grade)) / jobs.sum(job => job.input())
  })
}

fn Model.net_value(self, jobs: [Job]) -> Int {
  jobs.sum(
    job => job.copper * @prices[0]
      + job.aluminum * @prices[1]
      - job.hours * wage
      - job.waste * disposal_fee
  )
}

// Applies an action to the model alone. Returns false if it names a record that can't be used.
fn Model.apply(edit self, action: Action) -> Bool {
  match action {
    :buy(heap, tens) => @bought.push((heap, 10 * tens))
    :sort(job) => @jobs.push((job, true))
    :void_job(id) => {
      if id > @jobs.size or not @jobs[id - 1].1 { return false }
      @jobs[id - 1].1 = false
    }
    :promise(grade, n) => @sales.push(Sale { grade, kg: 5 * n })
    :deliver(id, kg) => {
      if id > @sales.size or kg > @sales[id - 1].owed() { return false }
      @sales[id - 1].delivered += kg
    }
    :cancel(id) => {
      if id > @sales.size or @sales[id - 1].owed() == 0 { return false }
      @sales[id - 1].is_canceled = true
    }
    :reprice(grade, price) => @prices[grade - 1] = price
  }

  [1, 2, 3].all(heap => @heap(heap) >= 0) and [1, 2].all(grade => @pile(grade) >= 0)
}

fn send(action: Action) -> Reply {
  match action {
    :buy(heap, tens) => scene.buy(owner(), heap, kg: "{10 * tens}")
    :sort(job) => owner().post("/jobs", body("""
      'heap_id':{job.heap},'hours':{job.hours},'input_kg':{job.input()},'waste_kg':{job.waste},
      {scene.outputs([(1, "{job.copper}"), (2, "{job.aluminum}")])},
      'difference_kg':{Int(job.lost)},'difference_reason':'dust'
      """))
    :void_job(id) => owner().post("/jobs/{id}/void", "")
    :promise(grade, n) => scene.promise(grade, kg: "{5 * n}")
    :deliver(id, kg) => scene.deliver(id, "{kg}")
    :cancel(id) => owner().post("/sales/{id}/cancel", "")
    :reprice(grade, price) => owner().patch("/grades/{grade}", body("'price_per_kg':{price}"))
  }
}

// Reads a decimal as a count of its last place.
fn digits(number: Str) -> Int? { number.replace(".", "").to_int() }

// Returns one field of each item of a list in the reply.
fn column(reply: Reply, list: Str, field: Str) -> List<Int?> {
  List.filled_by(reply.int_at("{list}.size"), at => digits(reply.json_at("{list}.{at}.{field}")))
}

fn compare_weights(model: Model) {
  expect column(owner().get("/heaps"), "items", "kg")
    == [1, 2, 3].map(heap => some(1000 * model.heap(heap)))
  stock = owner().get("/stock")
  var shortages = List<Int?>()
  for grade, metal in ["", "copper", "aluminum"] {
    if grade == 0 { continue }
    (pile, hidden) = (1000 * model.pile(grade), model.hidden_grams(grade))
    expect digits(stock.json_at("{metal}.in_piles_kg")) == pile
    expect digits(stock.json_at("{metal}.in_heaps_kg")) == hidden

    promised = 1000 * model.sales.filter(sale => sale.grade == grade).sum(sale => sale.owed())
    if promised > pile + hidden { shortages.push(promised - pile - hidden) }
  }

  expect column(owner().get("/warnings"), "items", "short_kg") == shortages
}

fn compare_money(model: Model) {
  ceilings = [1, 2].map(kind => {
    jobs = model.jobs_of(kind)
    if jobs.is_empty() { return none }
    input = jobs.sum(job => job.input())
    some(max(model.net_value(jobs), input * unsorted_price) * (100 - margin_percent) * 100 / input)
  })

  expect column(owner().get("/ceilings"), "items", "ceiling_per_kg") == ceilings

  advice = owner().get("/advice")
  for heap in 1..=3 {
    jobs = model.jobs_of(kind_of(heap))
    input = jobs.sum(job => job.input())
    profit_times_input = 100 * model.heap(heap) * (model.net_value(jobs) - input * unsorted_price)
    is_recommended = column(advice, "sort", "heap_id").has(heap)
    if profit_times_input <= 0 {
      expect not is_recommended
    } else if profit_times_input >= 4 * input {
      expect is_recommended
    }
  }
}

test "the books and the reports agree with a plain model" (actions: Actions) {
  set_time_limit(5m)
  with_server(() => {
    _ = scene.add_grade("Copper", "copper", "8")
    _ = scene.add_grade("Aluminum", "aluminum", "2")
    for name in ["Motors", "Cable"] {
      _ = owner().post("/kinds", body("'name':'{name}','unsorted_price_per_kg':{unsorted_price}"))
    }

    for heap in 1..=3 { _ = scene.add_heap("Bay {heap}", kind_of(heap)) }
    scene.set_rates("{wage}", "{disposal_fee}", "{margin_percent}")

    // These give the generated actions something to work on from the start.
    job = Job { heap: 1, copper: 5, aluminum: 3, waste: 2, lost: false, hours: 4 }
    opening: List<Action> = [:buy(1, 4), :buy(3, 3), :sort(job), :promise(1, 3)]
    var model = Model {}
    for action in opening + actions {
      var next = copy model
      is_allowed = next.apply(action)
      status = send(action).status()
      expect if is_allowed { status is 200 | 201 } else { status is 404 | 409 }
      if is_allowed { model = next }

      compare_weights(model)
      compare_money(model)
    }
  })
}
