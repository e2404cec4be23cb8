// The test that a sorting job's weights have to pass before it's saved.
import error
import json { Json }
import sql { Row }
import server/row_ids { Id }
import ./access { Grades }
import ./units { Kg, Load }

// An hour spent on a few grams would teach an absurd cost for each kilogram.
pub type Input = Kg where 1 <= it <= 1_000_000
pub type Waste = Kg where 0 <= it <= 1_000_000

// It's positive if weight went missing, and negative if more came off the scale than went on.
pub type Difference = Kg where -1_000_000 <= it <= 1_000_000

const max_difference_percent = 5

pub data Output is Json, Row { grade_id: Id<Grades>, kg: Load }
pub type Outputs = List<Output> where it.size <= 200

pub data Weights { input: Input, outputs: Outputs, waste: Waste, difference: Difference }

// Weights that have passed `check`.
pub type Balanced { pub readonly weights: Weights }
  claim @weights.input
    == @weights.outputs.sum(output => output.kg) + @weights.waste + @weights.difference
  // No stated difference can put more metal in the piles than left the heap.
  claim @weights.outputs.sum(output => output.kg) <= @weights.input
  claim @weights.waste <= @weights.input
  // What came off the scale is within 5% of what went on, so little is written off or made up.
  claim 95 * @weights.input.units
    <= 100 * (@weights.outputs.sum(output => output.kg.units) + @weights.waste.units)
    <= 105 * @weights.input.units

pub fn check(weights: Weights) -> Balanced {
  spec metal_out = weights.outputs.sum(output => output.kg)
  claim succeeds
    == (weights.input == metal_out + weights.waste + weights.difference
      and metal_out <= weights.input
      and weights.waste <= weights.input
      and 100 * weights.difference.units.abs() <= 5 * weights.input.units)
  claim if succeeds { result.weights == weights }

  metal = weights.outputs.sum(output => output.kg)
  if metal > weights.input or weights.waste > weights.input {
    fail error.new(
      422,
      "neither the metal nor the waste can outweigh the input",
      code: "outweighs_input",
    )
  }

  unexplained = weights.input - metal - weights.waste
  if weights.difference != unexplained {
    fail error.new(
      422,
      "the input less the outputs and waste is {unexplained} kg, but the stated difference is {weights.difference} kg",
      code: "unbalanced",
    )
  }

  allowed = weights.input.mul_div(max_difference_percent, 100, :floor) else never
  if weights.difference.abs() > allowed {
    fail error.new(
      422,
      "the difference can be at most {allowed} kg either way, which is {max_difference_percent}% of the input",
      code: "difference_too_large",
    )
  }

  Balanced { weights }
}
