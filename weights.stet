// Checks the weights that a caller gives, which say how much each measurement counts.

part of orientations

// `negative` and `infinite_or_nan` hold the position of the first bad weight.
pub type InvalidWeights = wrong_count | infinite_or_nan(Int) | negative(Int) | total_overflows

InvalidWeights is Shown {
  fn text(self) -> Text {
    match self {
      :wrong_count => "there isn't exactly one weight for each measurement"
      :infinite_or_nan(at) => "weight {at} is infinite or NaN"
      :negative(at) => "weight {at} is negative"
      :total_overflows => "the total of the weights overflows"
    }
  }
}

fn check_weights(weights: [F64], count: Int) fails InvalidWeights {
  claim succeeds == are_weights(weights, count)

  if weights.size != count { fail :wrong_count }
  for at, weight in weights {
    if not weight.is_finite() { fail :infinite_or_nan(at) }
    if weight < 0.0 { fail :negative(at) }
  }

  // The sum is exact, so that the order of the weights can't decide.
  if not math.exact_sum(weights).is_finite() { fail :total_overflows }
}

spec fn are_weights(weights: [F64], count: Int) -> Bool {
  weights.size == count
    and (every weight in weights { weight.is_finite() and weight >= 0.0 })
    and math.exact_sum(weights).is_finite()
}
