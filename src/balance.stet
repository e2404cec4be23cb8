// The two tests that a sorting job's weights have to pass before it's saved.
import error
import json { Json }
import sql { Row }
import server/row_ids { Id }
import ./access { Grades, Heaps }
import ./units { Kg, Load }

// An hour spent on a few grams would teach an absurd cost for each kilogram.
pub type Input = Kg where 1 <= it <= 1_000_000
pub type Waste = Kg where 0 <= it <= 1_000_000

// It's positive if weight went missing, and negative if more came off the scale than went on.
pub type Difference = Kg where -1_000_000 <= it <= 1_000_000

const max_difference_percent = 5

pub data Output is Json, Row { grade_id: Id<Grades>, kg: Load }
pub type Outputs = List<Output> where it.size <= 200

// Weight that's passed on to a heap, to be sorted further.
pub data Transfer is Json, Row { heap_id: Id<Heaps>, kg: Load }
pub type Transfers = List<Transfer> where it.size <= 20

pub data Weights {
  input: Input,
  outputs: Outputs,
  to_heaps: Transfers,
  waste: Waste,
  difference: Difference,
}

// The grams that stay in the yard, in a pile or on another heap.
spec fn kept(weights: Weights) -> Int {
  weights.outputs.sum(output => output.kg.units) + weights.to_heaps.sum(each => each.kg.units)
}

spec fn adds_up(weights: Weights) -> Bool {
  weights.input.units == kept(weights) + weights.waste.units + weights.difference.units
    and kept(weights) <= weights.input.units
    and weights.waste <= weights.input
}

// Weights that have passed both tests.
pub type Balanced { pub readonly weights: Weights }
  claim @weights.input.units == kept(@weights) + @weights.waste.units + @weights.difference.units
  // No stated difference can put more in the piles and the next heaps than left this one.
  claim kept(@weights) <= @weights.input.units
  claim @weights.waste <= @weights.input
  // What came off the scale is within 5% of what went on, so little is written off or made up.
  claim 95 * @weights.input.units
    <= 100 * (kept(@weights) + @weights.waste.units)
    <= 105 * @weights.input.units

pub fn check(weights: Weights) {
  claim succeeds == adds_up(weights)

  // The message calls all of this metal, though what's passed on is still scrap.
  staying = weights.outputs.sum(output => output.kg) + weights.to_heaps.sum(each => each.kg)
  if staying > weights.input or weights.waste > weights.input {
    fail error.new(
      422,
      "neither the metal nor the waste can outweigh the input",
      code: "outweighs_input",
    )
  }

  unexplained = weights.input - staying - weights.waste
  if weights.difference != unexplained {
    fail error.new(
      422,
      "the input less the outputs and waste is {unexplained} kg, but the stated difference is {weights.difference} kg",
      code: "unbalanced",
    )
  }
}

// This is for weights that have passed `check`. It returns none if the difference is too large.
pub fn within_limit(weights: Weights) -> Balanced? {
  proved require adds_up(weights)
  claim (result is not none) == (100 * weights.difference.units.abs() <= 5 * weights.input.units)
  claim if result is some(balanced) { balanced.weights == weights }

  if weights.difference.abs() > max_difference(weights.input) { return none }
  Balanced { weights }
}

fn max_difference(input: Input) -> Kg {
  input.mul_div(max_difference_percent, 100, :floor) else never
}

pub fn difference_too_large(input: Input) -> error.Error {
  error.new(
    422,
    "the difference can be at most {max_difference(input)} kg either way, which is {max_difference_percent}% of the input",
    code: "difference_too_large",
  )
}
