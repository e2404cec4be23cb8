import server/row_ids { Id }
import ./sample { Recovered }

// 100 kg gave 12 kg of copper that sells at 8, and 10 kg of waste, in 2 hours.
fn motors() -> Sample {
  copper = Recovered { grade_id: Id(1), metal: :copper, price_per_kg: 8, kg: 12 }
  Sample { jobs: 1, input: 100, hours: 2, waste: 10, recovered: [copper] }
}

fn paying(labor_per_hour: units.Wage, margin_percent: units.Margin = 0) -> Rates {
  Rates { labor_per_hour, disposal_per_kg: 0.1, margin_percent }
}

test "a ceiling is what's left after costs and the margin" {
  expect ceiling(motors(), Returns(), 0, paying(20)) == 0.55  // (96 - 40 - 1) / 100
  expect ceiling(motors(), Returns(), 0, paying(20, margin_percent: 33.33)) == 0.3666
  expect ceiling(motors(), Returns(), 0, paying(20, margin_percent: 100)) == 0
}

test "scrap that doesn't repay sorting is worth what it fetches unsorted" {
  expect ceiling(motors(), Returns(), 0, paying(60)) == 0
  expect ceiling(motors(), Returns(), 0.3, paying(60, margin_percent: 10)) == 0.27
}

test "sorting that only breaks even isn't recommended" {
  expect appraise(1000, motors(), Returns(), 0.55, paying(20)).profit == 0
  expect not appraise(1000, motors(), Returns(), 0.55, paying(20)).is_recommended
  expect appraise(1000, motors(), Returns(), 0.5499, paying(20)).is_recommended
  expect not appraise(0, motors(), Returns(), 0, paying(20)).is_recommended
}

test "the most extreme figures fit" {
  dearest = Rates { labor_per_hour: 1_000_000, disposal_per_kg: 1_000_000, margin_percent: 0 }
  slowest = Sample { jobs: 1, input: 1, hours: 1000, waste: 1, recovered: [] }
  expect appraise(units.max_held, slowest, Returns(), 1_000_000, dearest).profit
    == -10_020_000_000_000_000

  gold = Recovered { grade_id: Id(1), metal: :other, price_per_kg: 1_000_000, kg: 20_000_000 }
  richest = Sample { jobs: 20, input: 20_000_000, hours: 1, waste: 0, recovered: [gold] }
  expect appraise(units.max_held, richest, Returns(), 0, paying(0)).profit == 10_000_000_000_000
  expect ceiling(richest, Returns(), 0, paying(0)) == 1_000_000
}
