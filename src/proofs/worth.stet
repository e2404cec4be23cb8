// Why working out one more kind leaves the returns of the others true.
part of worth

spec fn are_settled(later: Returns, samples: Samples, costs: Rates) -> Bool {
  every kind_id, price in later {
    samples.get(kind_id) is some(tried)
      and tried.is_ready(samples, later)
      and is_return(price, tried, later, costs)
  }
}

proof fn rests_on_next_kinds(tried: Sample, earlier: Returns, later: Returns) {
  require every each in tried.passed { later.get(each.kind_id) == earlier.get(each.kind_id) }
  claim sorted_value(tried, later) == sorted_value(tried, earlier)
}

proof fn stay_settled(
  earlier: Returns,
  later: Returns,
  samples: Samples,
  costs: Rates,
  added: Id<Kinds>,
) {
  require are_settled(earlier, samples, costs),
    samples.has(added),
    not earlier.has(added),
    later.has(added)
  require samples[added].is_ready(samples, earlier),
    is_return(later[added], samples[added], earlier, costs)
  require every other: Id<Kinds> { other == added or later.get(other) == earlier.get(other) }
  claim are_settled(later, samples, costs)

  prove every kind_id, price in later {
    samples.get(kind_id) is some(tried)
      and tried.is_ready(samples, later)
      and is_return(price, tried, later, costs)
  } by {
    rests_on_next_kinds(samples[kind_id], earlier, later)
  }
}
