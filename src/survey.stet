// Estimates the depth to water everywhere from a few samples, by ordinary kriging. That assumes
// only that nearby plots tend to be alike, and has no opinion of its own about how deep water lies.
//
// This module is given nothing but the samples, so it can't peek at the valley.
part survey_certainty

import ./depth { Depth }
import ./grid { Grid, Plot }

// These two are the same in every valley, and were chosen so that the uncertainty is honest on
// average. `spread` is how far a plot typically is from the average depth, in decimeters.
const spread = 200.0

// Plots that are this far apart are about half correlated.
const reach = 12.0

pub data Sample { plot: Plot, depth: Depth }

// `uncertainty` is one standard deviation, in decimeters.
pub data Estimate { depth: Depth, uncertainty: Size }

pub fn has_distinct_plots(samples: [Sample]) -> Bool {
  every i in 0..samples.size {
    every j in 0..i { samples[i].plot != samples[j].plot }
  }
}

// Returns none if there are no samples to go by.
pub fn estimate(samples: [Sample]) -> Grid<Estimate>? {
  require has_distinct_plots(samples)

  claim (result is none) == samples.is_empty()
  claim if result is some(estimates) {
    every sample in samples {
      estimates.at(sample.plot) == Estimate { depth: sample.depth, uncertainty: 0 }
    }
  }

  // Everywhere else, the uncertainty is the surface's.
  claim if result is some(estimates) {
    krige(samples) returns _ and every plot: Plot {
      if samples.all(sample => sample.plot != plot) {
        deviation_of(krige(samples).variance.at(plot)) returns _
          and estimates.at(plot).uncertainty == deviation_of(krige(samples).variance.at(plot))
      }
    }
  }

  if samples.is_empty() { return none }
  surface = krige(samples)
  var estimates = Grid.of(plot => surface.estimate_at(plot))

  // The surface passes through the readings, but this way they don't depend on how floats round.
  for sample in samples {
    estimates.set(sample.plot, Estimate { depth: sample.depth, uncertainty: 0 })
  }

  estimates
}

// Samples are taken in one at a time, which gives the same answer as solving kriging's equations
// for all of them at once. Each of the `layers` is the part of the error that one later sample
// explained.
type Surface { first: Plot, mean: Grid<F64>, variance: Grid<F64>, layers: List<Grid<F64>> = [] }

fn krige(samples: [Sample]) -> Surface {
  first = samples[0]
  var surface = Surface {
    first: first.plot,
    mean: Grid.of(_ => F64(first.depth)),
    variance: Grid.of(plot => 2.0 * variogram(plot, first.plot)),
  }

  for sample in samples[1..] { surface.add(sample) }
  surface
}

fn Surface.add(edit self, sample: Sample) {
  claim every plot: Plot { has_not_risen(@variance.at(plot), (old @variance).at(plot)) }

  deviation = @variance.at(sample.plot).sqrt()
  surprise = (F64(sample.depth) - @mean.at(sample.plot)) / deviation
  layer = Grid.of(plot => @covariance(plot, sample.plot) / deviation)
  @mean = Grid.of(plot => @mean.at(plot) + surprise * layer.at(plot))
  @variance = Grid.of(plot => @variance.at(plot) - layer.at(plot) * layer.at(plot))
  @layers.push(layer)
}

// The covariance of the errors that remain at two plots.
fn Surface.covariance(self, a: Plot, b: Plot) -> F64 {
  var remaining = variogram(a, @first) + variogram(b, @first) - variogram(a, b)
  for layer in @layers { remaining -= layer.at(a) * layer.at(b) }
  remaining
}

fn Surface.estimate_at(self, plot: Plot) -> Estimate {
  // A steep trend can carry the mean past the depths that water can have.
  mean = rounded(@mean.at(plot)).clamp(depth.shallowest, depth.deepest)
  Estimate { depth: Depth(mean), uncertainty: deviation_of(@variance.at(plot)) }
}

// At a borehole, rounding can leave the variance just below zero.
fn deviation_of(variance: F64) -> Size { Size(rounded(max(variance, 0.0).sqrt())) }

fn rounded(value: F64) -> Int {
  value.round().to_int() else panic("kriging gives finite numbers")
}

// Half the expected squared difference between the depths at two plots. This is the Matérn 5/2
// model, which suits a smooth surface and stays well conditioned when boreholes are side by side.
fn variogram(a: Plot, b: Plot) -> F64 {
  scaled = (5.0).sqrt() * a.distance_to(b) / reach
  correlation = (1.0 + scaled + scaled * scaled / 3.0) * (-scaled).exp()
  spread * spread * (1.0 - correlation)
}
