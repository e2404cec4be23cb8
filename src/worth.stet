// What scrap is worth to the yard, going by a sample of it at today's prices.
//
// A gram times a price is a whole number of ten-millionths of the currency. The sums here are in
// that unit, so they're exact, and each answer is rounded once, to the side that's safe for the
// yard.
import ./rates { Rates }
import ./sample { Sample }
import ./units { PerKg, Price }

// ## The terms that the claims use

spec fn metal_value(tried: Sample) -> Int {
  tried.recovered.sum(each => each.kg.units * each.price_per_kg.units)
}

spec fn labor_cost(tried: Sample, costs: Rates) -> Int {
  tried.hours.units * costs.labor_per_hour.units * 1000
}

spec fn disposal_cost(tried: Sample, costs: Rates) -> Int {
  tried.waste.units * costs.disposal_per_kg.units
}

// What the sample brings in by the better of sorting it and selling it as it is.
spec fn best_return(tried: Sample, unsorted_price: Price, costs: Rates) -> Int {
  sorted = metal_value(tried) - labor_cost(tried, costs) - disposal_cost(tried, costs)
  max(sorted, tried.input.units * unsorted_price.units)
}

// Whether the yard would keep its margin if it bought the sample for `price` ten-thousandths a kg.
spec fn leaves_margin(price: Int, tried: Sample, unsorted_price: Price, costs: Rates) -> Bool {
  earned = best_return(tried, unsorted_price, costs)
  kept = earned - price * tried.input.units
  kept * 10_000 >= earned * costs.margin_percent.units
}

// ## Valuing a sample

data Sums { metal: i128, unsorted: i128, labor: i128, disposal: i128 }

fn add_up(tried: Sample, unsorted_price: Price, costs: Rates) -> Sums {
  claim result.metal == metal_value(tried)
  claim result.unsorted == tried.input.units * unsorted_price.units
  claim result.labor == labor_cost(tried, costs)
  claim result.disposal == disposal_cost(tried, costs)

  Sums {
    metal: tried.recovered.sum(each => i128(each.kg.units) * each.price_per_kg.units),
    unsorted: i128(tried.input.units) * unsorted_price.units,
    labor: i128(tried.hours.units) * costs.labor_per_hour.units * 1000,
    disposal: i128(tried.waste.units) * costs.disposal_per_kg.units,
  }
}

// ## The most that the yard can pay

pub fn ceiling(tried: Sample, unsorted_price: Price, costs: Rates) -> Price {
  // It's the highest price that leaves the margin.
  claim leaves_margin(result.units, tried, unsorted_price, costs)
  claim not leaves_margin(result.units + 1, tried, unsorted_price, costs)

  // Scrap that's bought at the ceiling can be sold without a loss, either sorted or as it is.
  claim result <= unsorted_price
    or result.units * tried.input.units + labor_cost(tried, costs) + disposal_cost(tried, costs)
      <= metal_value(tried)

  sums = add_up(tried, unsorted_price, costs)
  earned = max(sums.metal - sums.labor - sums.disposal, sums.unsorted)
  for_seller = earned * (10_000 - costs.margin_percent.units)
  PerKg.units(Int(for_seller / (10_000 * tried.input.units)))
}
