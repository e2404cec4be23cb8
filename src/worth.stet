// What scrap is worth to the yard, going by a sample of it at today's prices.
//
// A gram times a price is a whole number of ten-millionths of the currency. The sums here are in
// that unit, so they're exact, and each answer is rounded once, to the side that's safe for the
// yard.
part proofs/worth

import json { Json }
import server/row_ids { Id }
import ./access { Kinds }
import ./rates { Rates }
import ./sample { Passed, Sample, Samples }
import ./units { Held, Money, PerKg, Price }

// What sorting a kilogram of each kind brings in after labor and disposal, or 0 if it makes a loss.
// A kind with no sample has no entry.
pub type Returns = Map<Id<Kinds>, Price>

// ## The terms that the claims use

spec fn passed_value(passed: Passed, later: Returns) -> Int {
  unsorted = passed.kg.units * passed.unsorted_price_per_kg.units
  sorted = later.get(passed.kind_id) else return unsorted
  max(passed.kg.units * sorted.units, unsorted)
}

spec fn sorted_value(tried: Sample, later: Returns) -> Int {
  tried.recovered.sum(each => each.kg.units * each.price_per_kg.units)
    + tried.passed.sum(each => passed_value(each, later))
}

spec fn labor_cost(tried: Sample, costs: Rates) -> Int {
  tried.hours.units * costs.labor_per_hour.units * 1000
}

spec fn disposal_cost(tried: Sample, costs: Rates) -> Int {
  tried.waste.units * costs.disposal_per_kg.units
}

pub spec fn repays_sorting(
  tried: Sample,
  later: Returns,
  unsorted_price: Price,
  costs: Rates,
) -> Bool {
  gain = sorted_value(tried, later) - tried.input.units * unsorted_price.units
  gain > labor_cost(tried, costs) + disposal_cost(tried, costs)
}

// What the sample brings in by the better of sorting it and selling it as it is.
spec fn best_return(tried: Sample, later: Returns, unsorted_price: Price, costs: Rates) -> Int {
  sorted = sorted_value(tried, later) - labor_cost(tried, costs) - disposal_cost(tried, costs)
  max(sorted, tried.input.units * unsorted_price.units)
}

// Whether the yard would keep its margin if it bought the sample for `price` ten-thousandths a kg.
pub spec fn leaves_margin(
  price: Int,
  tried: Sample,
  later: Returns,
  unsorted_price: Price,
  costs: Rates,
) -> Bool {
  earned = best_return(tried, later, unsorted_price, costs)
  kept = earned - price * tried.input.units
  kept * 10_000 >= earned * costs.margin_percent.units
}

// The same, for scrap that the yard can only sell as it is.
pub spec fn leaves_margin_unsorted(price: Int, unsorted_price: Price, costs: Rates) -> Bool {
  kept = unsorted_price.units - price
  kept * 10_000 >= unsorted_price.units * costs.margin_percent.units
}

// ## Valuing a sample

// What sorting a sample brings in, and what it costs.
data Sums { sorted: i128, labor: i128, disposal: i128 }

fn per_kg_passed(passed: Passed, later: Returns) -> Price {
  claim passed.kg.units * result.units == passed_value(passed, later)

  sorted = later.get(passed.kind_id) else return passed.unsorted_price_per_kg
  max(sorted, passed.unsorted_price_per_kg)
}

fn add_up(tried: Sample, later: Returns, costs: Rates) -> Sums {
  claim result.sorted == sorted_value(tried, later)
  claim result.labor == labor_cost(tried, costs)
  claim result.disposal == disposal_cost(tried, costs)

  metal = tried.recovered.sum(each => i128(each.kg.units) * each.price_per_kg.units)
  passed_on = tried.passed.sum(each => i128(each.kg.units) * per_kg_passed(each, later).units)
  Sums {
    sorted: metal + passed_on,
    labor: i128(tried.hours.units) * costs.labor_per_hour.units * 1000,
    disposal: i128(tried.waste.units) * costs.disposal_per_kg.units,
  }
}

fn value_unsorted(tried: Sample, unsorted_price: Price) -> i128 {
  claim result == tried.input.units * unsorted_price.units

  i128(tried.input.units) * unsorted_price.units
}

// ## Looking through the stages

// Whether it's what's left of a kilogram once this stage is paid for, rounded down. It has no
// margin taken off, since the yard only buys the scrap once.
spec fn is_return(price: Price, tried: Sample, later: Returns, costs: Rates) -> Bool {
  left = sorted_value(tried, later) - labor_cost(tried, costs) - disposal_cost(tried, costs)
  price.units * tried.input.units <= max(left, 0) < (price.units + 1) * tried.input.units
}

// Whether each kind's return allows for its own costs, and rests on returns that allow for theirs.
pub spec fn covers_every_stage(later: Returns, samples: Samples, costs: Rates) -> Bool {
  (every kind_id: Id<Kinds> { later.has(kind_id) == samples.has(kind_id) })
    and every kind_id, price in later {
      samples.get(kind_id) is some(tried) and is_return(price, tried, later, costs)
    }
}

// Each kind is worked out once, however many chains lead to it.
pub fn returns_of(samples: Samples, costs: Rates) -> Returns {
  claim covers_every_stage(result, samples, costs)

  var later = Returns()
  while sample.next_stage(samples, later) is some(kind_id) {
    // What's been worked out rests only on kinds that are done, so no later turn can change it.
    invariant are_settled(later, samples, costs)

    spec earlier = later
    later[kind_id] = return_of(samples[kind_id], later, costs)
    proof stay_settled(earlier, later, samples, costs, kind_id)
  }

  later
}

fn return_of(tried: Sample, later: Returns, costs: Rates) -> Price {
  claim is_return(result, tried, later, costs)

  sums = add_up(tried, later, costs)
  PerKg.units(Int(max(sums.sorted - sums.labor - sums.disposal, 0) / tried.input.units))
}

// ## The most that the yard can pay

pub fn ceiling(tried: Sample, later: Returns, unsorted_price: Price, costs: Rates) -> Price {
  // It's the highest price that leaves the margin.
  claim leaves_margin(result.units, tried, later, unsorted_price, costs)
  claim not leaves_margin(result.units + 1, tried, later, unsorted_price, costs)

  // Scrap that's bought at the ceiling can be sold without a loss, either sorted or as it is.
  claim result <= unsorted_price
    or result.units * tried.input.units + labor_cost(tried, costs) + disposal_cost(tried, costs)
      <= sorted_value(tried, later)

  sums = add_up(tried, later, costs)
  earned = max(sums.sorted - sums.labor - sums.disposal, value_unsorted(tried, unsorted_price))
  for_seller = earned * (10_000 - costs.margin_percent.units)
  PerKg.units(Int(for_seller / (10_000 * tried.input.units)))
}

// A load is bought at the ceiling, and what its first stage passes on is the input of its second.
// The yard can get its money back at some stage, after paying for all the work up to there.
pub proof fn two_stages_make_no_loss(
  first: Sample,
  second: Sample,
  samples: Samples,
  later: Returns,
  unsorted_price: Price,
  costs: Rates,
) {
  require covers_every_stage(later, samples, costs)
  require first.passed.size == 1, first.passed[0].kg == second.input
  require samples.get(first.passed[0].kind_id) == some(second)

  spec paid = ceiling(first, later, unsorted_price, costs).units * first.input.units
  spec metal = first.recovered.sum(each => each.kg.units * each.price_per_kg.units)
  spec first_costs = labor_cost(first, costs) + disposal_cost(first, costs)
  spec second_costs = labor_cost(second, costs) + disposal_cost(second, costs)
  claim paid <= first.input.units * unsorted_price.units
    or paid + first_costs
      <= metal + second.input.units * first.passed[0].unsorted_price_per_kg.units
    or paid + first_costs + second_costs <= metal + sorted_value(second, later)
}

// For a kind that has no sample. An unsorted price of 0 says nothing about what it's worth.
pub fn unsorted_ceiling(unsorted_price: Price, costs: Rates) -> Price? {
  if unsorted_price == 0 { return none }
  PerKg.units(unsorted_price.units * (10_000 - costs.margin_percent.units) / 10_000)
}

// ## Whether a heap repays sorting

pub data Appraisal is Json {
  is_recommended: Bool,
  sorted_value: Money,
  unsorted_value: Money,
  gain: Money,
  labor_cost: Money,
  disposal_cost: Money,
  profit: Money,
}

type Rounding = down | up

spec fn is_rounded_down(shown: Money, exact: Int, cent: Int) -> Bool {
  shown.units * cent <= exact < (shown.units + 1) * cent
}

spec fn is_rounded_up(shown: Money, exact: Int, cent: Int) -> Bool {
  (shown.units - 1) * cent < exact <= shown.units * cent
}

// Returns a heap's share of one of the sample's sums.
fn in_cents(sum: i128, tried: Sample, heap: Held, rounding: Rounding) -> Money {
  require sum >= 0

  exact = sum * heap.units
  cent = i128(tried.input.units) * 100_000
  Money.units(Int(if rounding == :up { (exact + cent - 1) / cent } else { exact / cent }))
}

pub fn appraise(
  heap: Held,
  tried: Sample,
  later: Returns,
  unsorted_price: Price,
  costs: Rates,
) -> Appraisal {
  spec gain_on_sample = sorted_value(tried, later) - tried.input.units * unsorted_price.units
  spec costs_on_sample = labor_cost(tried, costs) + disposal_cost(tried, costs)

  // The advice agrees with the figures that are shown beside it.
  claim result.is_recommended == (result.gain > result.labor_cost + result.disposal_cost)
  claim result.gain == result.sorted_value - result.unsorted_value
  claim result.profit == result.gain - result.labor_cost - result.disposal_cost

  // Rounding never makes a loss or a tie look like a profit, and there has to be something to sort.
  claim if result.is_recommended { gain_on_sample > costs_on_sample and heap > 0 }

  // The profit is never overstated, and is less than four cents short. So a heap that would clear
  // four cents is always recommended.
  spec exact_profit = (gain_on_sample - costs_on_sample) * heap.units
  spec cent = tried.input.units * 100_000
  claim result.profit.units * cent <= exact_profit < (result.profit.units + 4) * cent

  // Each figure is the heap's share of the sample's, rounded to the side that's safe for the yard.
  claim is_rounded_down(result.sorted_value, sorted_value(tried, later) * heap.units, cent)
  claim is_rounded_up(
    result.unsorted_value,
    tried.input.units * unsorted_price.units * heap.units,
    cent,
  )
  claim is_rounded_up(result.labor_cost, labor_cost(tried, costs) * heap.units, cent)
  claim is_rounded_up(result.disposal_cost, disposal_cost(tried, costs) * heap.units, cent)

  sums = add_up(tried, later, costs)
  sorted = in_cents(sums.sorted, tried, heap, :down)
  unsorted_value = in_cents(value_unsorted(tried, unsorted_price), tried, heap, :up)
  labor = in_cents(sums.labor, tried, heap, :up)
  disposal = in_cents(sums.disposal, tried, heap, :up)

  gain = sorted - unsorted_value
  profit = gain - labor - disposal
  prove profit.units * cent <= exact_profit
  prove if profit > 0 { exact_profit > 0 }
  Appraisal {
    is_recommended: profit > 0,
    sorted_value: sorted,
    unsorted_value,
    gain,
    labor_cost: labor,
    disposal_cost: disposal,
    profit,
  }
}
