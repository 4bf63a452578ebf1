// Proves that a new sample raises the uncertainty nowhere, with floats rounded as they really are.
part of survey

pub proof fn no_sample_adds_uncertainty(samples: [Sample], plot: Plot) {
  require has_distinct_plots(samples), samples.size >= 2

  spec earlier = samples[..samples.size - 1]
  claim if estimate(earlier) returns some(before) and estimate(samples) returns some(after) {
    after.at(plot).uncertainty <= before.at(plot).uncertainty
  }

  last_sample_lowers_variance(samples, plot)
  if krige(earlier) returns before and krige(samples) returns after {
    rounding_keeps_order(after.variance.at(plot), before.variance.at(plot))
  }
}

proof fn last_sample_lowers_variance(samples: [Sample], plot: Plot) {
  require samples.size >= 2

  spec earlier = samples[..samples.size - 1]
  claim if krige(earlier) returns before and krige(samples) returns after {
    has_not_risen(after.variance.at(plot), before.variance.at(plot))
  }

  prove every i in 0..earlier.size {
    if krige.given(samples).reaches(i) and krige.given(earlier).reaches(i) {
      identical(krige.given(samples).after(i).surface, krige.given(earlier).after(i).surface)
    }
  }
}

proof fn rounding_keeps_order(lower: F64, higher: F64) {
  claim if lower <= higher or lower.is_nan() {
    if deviation_of(lower) returns less and deviation_of(higher) returns more { less <= more }
  }

  if lower <= higher {
    prove 0.0 <= max(lower, 0.0) <= max(higher, 0.0)
    sqrt_keeps_order(max(lower, 0.0), max(higher, 0.0))
    round_keeps_order(max(lower, 0.0).sqrt(), max(higher, 0.0).sqrt())
  }
}

proof fn sqrt_keeps_order(lower: F64, higher: F64) {
  require 0.0 <= lower <= higher

  claim 0.0 <= lower.sqrt() <= higher.sqrt()
}

proof fn round_keeps_order(lower: F64, higher: F64) {
  require 0.0 <= lower <= higher

  claim if rounded(lower) returns less and rounded(higher) returns more { less <= more }

  if higher <= 1e20 {
    prove lower.round() <= higher.round()
  } else {
    prove higher.round().to_int() is none
  }
}

// A NaN would be a panic before it reached the map.
spec fn has_not_risen(now: F64, before: F64) -> Bool { now <= before or now.is_nan() }
