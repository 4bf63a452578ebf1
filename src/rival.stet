// How the rival surveyor decides what to do. README.md describes the method.
//
// It's never given a Game or a Valley, so it can't peek at the water.
import ./game { Dollars }
import ./grid { Grid, Plot }
import ./survey { Estimate, Sample }
import ./valley { Ground }

// All that the rival goes by. `villages_left` counts this one.
pub data Knowledge {
  ground: Grid<Ground>,
  boreholes: List<Sample>,
  money: Dollars,
  villages_left: Size,
}

pub type Move = drill(Plot) | dig(Plot)

// The numbers in this module were tuned on valleys 0 to 3999. Depths are in decimeters.
const openings = [Plot { column: 7, row: 9 }, Plot { column: 32, row: 10 }]
const savings_per_village = 500
const good_enough = 120

// A borehole in soil costs as many points as a meter of depth does.
const least_gain = 10

// The strip within this many plots of an edge is the most uncertain, so it would draw too many
// boreholes. It's 62.5% of the land, but has the best site in only 321 of valleys 0 to 999.
const margin = 5
const handicap_per_plot = 40

pub fn choose(known: Knowledge) -> Move uses nothing {
  // It asks only for boreholes that the rules allow.
  claim if result is :drill(plot) {
    game.price(known.ground.at(plot)) <= known.money
      and every borehole in known.boreholes { borehole.plot != plot }
  }

  if openings.get(known.boreholes.size) is some(goal) {
    site = known.affordable_plots().min_by(plot => (known.price_at(plot), plot.distance_to(goal)))
    if site is some(plot) { return :drill(plot) }
  }

  estimates = survey.estimate(known.boreholes) else return :dig(grid.center)
  best = known.boreholes.map(borehole => borehole.depth).min() else panic("there are boreholes")
  next = known.affordable_plots().min_by(plot => known.hoped_for_depth(plot, estimates))
  if best > good_enough and next is some(plot) {
    if known.hoped_for_depth(plot, estimates) <= best - least_gain { return :drill(plot) }
  }

  site = grid.plots.min_by(plot => cautious_depth(estimates.at(plot)))
  :dig(site else panic("a valley has plots"))
}

fn Knowledge.price_at(self, plot: Plot) -> Dollars { game.price(@ground.at(plot)) }

// The plots that it can drill without touching what it's saving for later villages.
fn Knowledge.affordable_plots(self) -> List<Plot> {
  allowance = @money - savings_per_village * max(@villages_left - 1, 0)
  grid.plots.filter(plot => {
    @price_at(plot) <= allowance and @boreholes.all(borehole => borehole.plot != plot)
  })
}

// How shallow the water might be, with handicaps for lying near an edge and for costing more than
// soil does, at a decimeter for each dollar.
fn Knowledge.hoped_for_depth(self, plot: Plot, estimates: Grid<Estimate>) -> Int {
  across = min(plot.column, grid.columns - 1 - plot.column)
  down = min(plot.row, grid.rows - 1 - plot.row)
  for_edge = handicap_per_plot * max(margin - min(across, down), 0)
  for_price = @price_at(plot) - game.price(:soil)

  guess = estimates.at(plot)
  guess.depth - guess.uncertainty * 3 / 2 + for_edge + for_price
}

fn cautious_depth(guess: Estimate) -> Int { guess.depth + guess.uncertainty / 2 }
