// Why working out one more kind leaves the makeups of the others true.
part of makeup

spec fn are_settled(known: Makeups, samples: Samples) -> Bool {
  every kind_id, made in known {
    samples.get(kind_id) is some(tried)
      and tried.is_ready(samples, known)
      and is_made_from(made, tried, known)
  }
}

proof fn rests_on_next_kinds(made: Makeup, tried: Sample, earlier: Makeups, known: Makeups) {
  require is_made_from(made, tried, earlier)
  require every each in tried.passed {
    identical(known.get(each.kind_id), earlier.get(each.kind_id))
  }

  claim is_made_from(made, tried, known)
}

proof fn stay_settled(earlier: Makeups, known: Makeups, samples: Samples, added: Id<Kinds>) {
  require are_settled(earlier, samples),
    samples.has(added),
    not earlier.has(added),
    known.has(added)
  require samples[added].is_ready(samples, earlier),
    is_made_from(known[added], samples[added], earlier)
  require every other: Id<Kinds> {
    other == added or identical(known.get(other), earlier.get(other))
  }

  claim are_settled(known, samples)

  prove every kind_id, made in known {
    samples.get(kind_id) is some(tried)
      and tried.is_ready(samples, known)
      and is_made_from(made, tried, known)
  } by {
    rests_on_next_kinds(made, samples[kind_id], earlier, known)
  }
}
