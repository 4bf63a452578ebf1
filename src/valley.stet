// The land that a game is played on: the ground, which the player can see, and the water under it,
// which they can't.
import math { tau }
import random { Rng }
import ./depth { Depth }
import ./grid { Direction, Grid, Plot }

// The most that the water's depth, and its slope, may change from one plot to the next, in
// decimeters.
const max_slope = 80
const max_bend = 25

pub type Ground = soil | gravel | rock

pub data Valley { ground: Grid<Ground>, water: Grid<Depth> }

// Going east or south, no step is more than 8 m, or differs from the next by more than 2.5 m. This
// shares neither its limits nor its walk over the plots with `is_smooth`, which it judges.
spec fn has_no_cliff_or_crease(water: Grid<Depth>) -> Bool {
  every plot: Plot {
    is_gentle(water, plot, 1, 0) and is_gentle(water, plot, 0, 1)
  }
}

spec fn is_gentle(water: Grid<Depth>, plot: Plot, across: Int, down: Int) -> Bool {
  next = depth_at(water, plot.column + across, plot.row + down) else return true
  step = next - water.at(plot)
  last = depth_at(water, plot.column + 2 * across, plot.row + 2 * down)
  step.abs() <= 80 and if last is some(reading) { (reading - next - step).abs() <= 25 }
}

spec fn depth_at(water: Grid<Depth>, column: Int, row: Int) -> Int? {
  if not (0 <= column < grid.columns and 0 <= row < grid.rows) { return none }
  water.at(Plot { column, row })
}

// The same number always gives the same valley. The ground and the water have separate streams of
// random numbers, so neither follows the other.
pub fn generate(number: u32) -> Valley {
  claim has_no_cliff_or_crease(result.water)

  // Neither is adjusted to suit the other.
  claim result.ground == generate_ground(number) and result.water == generate_water(number)

  Valley { ground: generate_ground(number), water: generate_water(number) }
}

pub fn Valley.best_site(self) -> Plot {
  claim every plot: Plot { @water.at(result) <= @water.at(plot) }

  grid.plots.min_by(plot => @water.at(plot)) else panic("a valley has plots")
}

// A water table that comes out nearly level gets stretched into steep shapes. That happens to a few
// in a hundred, and they're thrown away.
fn generate_water(number: u32) -> Grid<Depth> {
  claim has_no_cliff_or_crease(result)
  claim generate_ground never called

  var rng = random.stream(number, 1)
  loop {
    water = propose_water(edit rng)
    if is_smooth(water) { return water }
  }
}

fn is_smooth(water: Grid<Depth>) -> Bool {
  claim if result { has_no_cliff_or_crease(water) }

  grid.plots.all(plot => [Direction.east, :south].all(direction => {
    (next, last) = (plot.moved(direction, 1), plot.moved(direction, 2))
    slope = water.at(next) - water.at(plot)
    bend = water.at(last) - water.at(next) - slope
    slope.abs() <= max_slope and (next == last or bend.abs() <= max_bend)
  }))
}

// The water table is a broad swell, on which a few aquifers stand like long, low hills. The first
// is the largest, and the others are decoys for anyone who stops at their first good reading.
fn propose_water(edit rng: Rng) -> Grid<Depth> {
  swell = generate_waves(edit rng, shortest: 22.0, longest: 60.0)
  aquifers = [1.0, 0.65, 0.5].map(height => generate_aquifer(edit rng, height))
  level = Grid.of(plot => {
    var total = 0.16 * height_of_waves(swell, plot)
    for aquifer in aquifers { total = blend(total, aquifer.height_at(plot)) }
    total
  })

  // Every valley has somewhere good and somewhere bad, but the player can't be sure how good.
  shallowest = between(edit rng, 4.0, 12.0)
  deepest = between(edit rng, 62.0, 76.0)
  low = level.values.min() else panic("a valley has plots")
  high = level.values.max() else panic("a valley has plots")
  Grid.of(plot => {
    meters = deepest + (shallowest - deepest) * (level.at(plot) - low) / (high - low)
    decimeters = (meters * F64(depth.per_meter)).round()
    decimeters.to_int(depth.shallowest, depth.deepest) else panic("the water table isn't flat")
  })
}

// Aquifers that overlap merge, and don't pile up into a steep peak.
fn blend(a: F64, b: F64) -> F64 { a + b - 0.6 * a * b }

// A bell-shaped rise in the water table. Its length and width are standard deviations, in plots.
type Aquifer { column: F64, row: F64, angle: F64, length: F64, width: F64, height: F64 }

fn generate_aquifer(edit rng: Rng, height: F64) -> Aquifer {
  Aquifer {
    column: between(edit rng, 2.0, F64(grid.columns - 3)),
    row: between(edit rng, 2.0, F64(grid.rows - 3)),
    angle: between(edit rng, 0.0, tau),
    length: between(edit rng, 6.5, 10.0),
    width: between(edit rng, 4.5, 6.0),
    height,
  }
}

fn Aquifer.height_at(self, plot: Plot) -> F64 {
  (across, down) = (F64(plot.column) - @column, F64(plot.row) - @row)
  along = (across * @angle.cos() + down * @angle.sin()) / @length
  aside = (down * @angle.cos() - across * @angle.sin()) / @width
  @height * (-0.5 * (along * along + aside * aside)).exp()
}

// Rock lies in patches. They mustn't favor any part of the valley, since the water tends to be
// deeper near the edges, and they'd hint at it. Every valley has the same share of each kind of
// ground, so that a budget goes equally far in all of them.
fn generate_ground(number: u32) -> Grid<Ground> {
  claim propose_water never called

  var rng = random.stream(number, 0)
  patches = generate_waves(edit rng, shortest: 8.0, longest: 22.0)
  hardness = Grid.of(plot => height_of_waves(patches, plot))

  ranked = hardness.values.sorted_by(value => value)
  gravel_from = ranked[grid.plot_count * 55 / 100]
  rock_from = ranked[grid.plot_count * 80 / 100]
  Grid.of(plot => {
    here = hardness.at(plot)
    if here >= rock_from { Ground.rock } else if here >= gravel_from { :gravel } else { :soil }
  })
}

// `across` and `down` are in radians per plot.
type Wave { across: F64, down: F64, phase: F64 }

// The wavelengths are in plots.
fn generate_waves(edit rng: Rng, shortest: F64, longest: F64) -> List<Wave> {
  List.filled_by(12, _ => {
    frequency = tau / between(edit rng, shortest, longest)
    angle = between(edit rng, 0.0, tau)
    phase = between(edit rng, 0.0, tau)
    Wave { across: frequency * angle.cos(), down: frequency * angle.sin(), phase }
  })
}

// The result has a mean of 0 and a standard deviation of 1.
fn height_of_waves(waves: [Wave], plot: Plot) -> F64 {
  var total = 0.0
  for wave in waves {
    total += (wave.across * F64(plot.column) + wave.down * F64(plot.row) + wave.phase).cos()
  }

  total * (2.0 / F64(waves.size)).sqrt()
}

fn between(edit rng: Rng, low: F64, high: F64) -> F64 { low + (high - low) * rng.float() }
