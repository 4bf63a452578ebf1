import random
import ./grid { Direction }
import ./valley

// As many as a season's purse buys.
type Samples = List<Sample> where 1 <= it.size <= 30

fn sample_at(column: grid.Column, row: grid.Row, reading: Depth) -> Sample {
  Sample { plot: Plot { column, row }, depth: reading }
}

// The game refuses to drill a plot twice.
fn without_repeats(samples: [Sample]) -> List<Sample> {
  var seen = Set<Plot>()
  samples.filter(sample => seen.add(sample.plot))
}

fn estimates_from(samples: [Sample]) -> Grid<Estimate> {
  estimate(samples) else panic("there are samples")
}

fn textbook_covariance(a: Plot, b: Plot) -> F64 {
  distance = F64(a.column - b.column).hypot(F64(a.row - b.row)) / reach
  root = (5.0).sqrt() * distance
  spread.powi(2) * (1.0 + root + 5.0 * distance.powi(2) / 3.0) / root.exp()
}

// Ordinary kriging as textbooks give it: find the weights that add up to one and leave the least
// variance, with a Lagrange multiplier as the last unknown. Returns the mean and the variance.
fn textbook_kriging(samples: [Sample], target: Plot) -> (F64, F64) {
  var equations = samples.map(sample => {
    row = samples.map(other => textbook_covariance(sample.plot, other.plot))
    row + [1.0, textbook_covariance(sample.plot, target)]
  })

  equations.push(List.filled(samples.size, 1.0) + [0.0, 1.0])

  weights = solve(equations)
  var mean = 0.0, variance = spread.powi(2) - weights[samples.size]
  for i, sample in samples {
    mean += weights[i] * F64(sample.depth)
    variance -= weights[i] * textbook_covariance(sample.plot, target)
  }

  (mean, variance)
}

// Gauss-Jordan elimination. Each equation ends with its right-hand side.
fn solve(take equations: List<List<F64>>) -> List<F64> {
  size = equations.size
  for pivot in 0..size {
    for row in 0..size {
      if row == pivot { continue }
      factor = equations[row][pivot] / equations[pivot][pivot]
      for at in 0..=size { equations[row][at] -= factor * equations[pivot][at] }
    }
  }

  List.filled_by(size, row => equations[row][size] / equations[row][row])
}

fn expect_textbook_answer(samples: [Sample], plot: Plot) {
  (mean, variance) = textbook_kriging(samples, plot)
  found = estimates_from(samples).at(plot)
  expect (F64(found.depth) - mean.clamp(40.0, 760.0)).abs() <= 0.501
  expect (F64(found.uncertainty) - variance.abs().sqrt()).abs() <= 0.501
}

fn expect_surface_meets_readings(samples: [Sample]) {
  surface = krige(samples)
  for sample in samples {
    expect surface.estimate_at(sample.plot) == Estimate { depth: sample.depth, uncertainty: 0 }
  }
}

expect estimate([]) is none

test "one sample is the best guess everywhere, and is trusted less with distance" {
  estimates = estimates_from([sample_at(0, 0, 314)])
  expect estimates.values.all(found => found.depth == 314)
  for column in 1..20 {
    here = Plot { column, row: 0 }
    expect estimates.at(here).uncertainty > estimates.at(here.moved(:west, 1)).uncertainty
  }
}

test "halfway between two samples, the estimate is their average" {
  expect estimates_from([sample_at(15, 10, 100), sample_at(25, 10, 500)]).at(grid.center).depth
    == 300
}

test "the estimates match the textbook's equations" (drawn: Samples, plot: Plot) {
  expect_textbook_answer(without_repeats(drawn), plot)
}

test "the surface meets every reading by itself, so there's no spike at a borehole" (
  drawn: Samples,
) {
  expect_surface_meets_readings(without_repeats(drawn))
}

test "boreholes that are side by side and disagree wildly don't upset the arithmetic" {
  (count, width) = each((12, 1), (12, 3), (12, 12), (30, 2), (30, 5), (30, 6), (30, 30))
  samples =
    List.filled_by(count, i => sample_at(i % width, i / width, if i % 2 == 0 { 40 } else { 760 }))
  expect_surface_meets_readings(samples)
  expect_textbook_answer(samples, each(grid.center, Plot { column: 3, row: 1 }))
}

test "thirty boreholes in a huddle, drilled in any order, still meet their readings" (
  number: u32,
  corner: Plot,
) {
  water = valley.generate(number).water
  huddle = grid.plots.sorted_by(plot => plot.distance_to(corner)).first_items(36)
  var rng = random.new(number)
  samples = rng.sample(huddle, 30).map(plot => Sample { plot, depth: water.at(plot) })
  expect_surface_meets_readings(samples)
  expect_textbook_answer(samples, grid.center)
}

test "a new sample shrinks the uncertainty around it, and raises it nowhere" (drawn: Samples) {
  samples = without_repeats(drawn)
  before = estimate(samples[..samples.size - 1]) else return
  after = estimates_from(samples)
  expect grid.plots.all(plot => after.at(plot).uncertainty <= before.at(plot).uncertainty)

  // Among other boreholes, there may be too little left to lose for it to show after rounding.
  newest = samples[samples.size - 1].plot
  if samples[..samples.size - 1].any(sample => sample.plot.distance_to(newest) < 3.0) { return }
  for direction in Direction.all {
    neighbor = newest.moved(direction, 1)
    expect after.at(neighbor).uncertainty < before.at(neighbor).uncertainty
  }
}

// The test above leaves these out, since the change may be too small to show.
test "even in a crowd of boreholes, a new one lowers the variance of each plot beside it" (
  corner: Plot,
  drawn: Samples,
) {
  samples = without_repeats(drawn.map(sample => {
    plot = corner.moved(:east, u8(sample.plot.column % 3)).moved(:south, u8(sample.plot.row % 3))
    Sample { ..sample, plot }
  }))

  if samples.size < 2 { return }
  (before, after) = (krige(samples[..samples.size - 1]), krige(samples))
  for direction in Direction.all {
    neighbor = samples[samples.size - 1].plot.moved(direction, 1)
    if samples.any(sample => sample.plot == neighbor) { continue }
    expect after.variance.at(neighbor) < before.variance.at(neighbor)
  }
}

test "the truth is within the stated uncertainty about two times in three" {
  var rng = random.new(1), inside = 0
  count = each(2, 4, 8)
  for number in 0..200 {
    water = valley.generate(u32(number)).water
    samples = rng.sample(grid.plots, count).map(plot => Sample { plot, depth: water.at(plot) })
    estimates = estimates_from(samples)
    inside += grid.plots.count(plot => {
      (estimates.at(plot).depth - water.at(plot)).abs() <= estimates.at(plot).uncertainty
    })
  }

  expect 60 <= inside * 100 / (200 * grid.plot_count) <= 75
}
