// Simulated players, who see only what a real one does, check that the game rewards thought.
import random { Rng }
import ./game { Game }
import ./grid { Plot }
import ./scorecard { Scorecard }
import ./survey
import ./valley

const valley_count = 100

fn new_game(number: Int) -> Game { Game.new(valley.generate(u32(number))) }

// There's no rival here, so the same survey goes on both sides of the scorecard.
fn final_score(take played: Game, site: Plot) -> Int {
  played.dig_well(site)
  var card = Scorecard.new(:single)
  card.record(0, played, played)
  card.score(:player).total()
}

fn drillable_plots(played: Game) -> List<Plot> {
  grid.plots.filter(plot => played.refusal(plot) is none)
}

// Drills up to `count` boreholes at random, and digs at the best of them, or else anywhere.
fn play_by_luck(take played: Game, count: Int, edit rng: Rng) -> Int {
  for _ in 0..count {
    if rng.choice(drillable_plots(played)) is some(plot) { _ = played.drill(plot) }
  }

  best = played.boreholes.min_by(borehole => borehole.depth)?.plot
  final_score(played, best else grid.plots[rng.below(grid.plot_count)])
}

// Drills up to `count` boreholes, and digs where the estimate is shallowest. The first two are
// spread out. The rest go where the water could be shallowest, allowing for the uncertainty and the
// price.
fn play_with_care(take played: Game, count: Int) -> Int {
  for column in [10, 29] {
    goal = Plot { column, row: 10 }
    site = drillable_plots(played).min_by(plot => (played.price_at(plot), plot.distance_to(goal)))
    _ = played.drill(site else panic("there's money for two"))
  }

  loop {
    estimates = survey.estimate(played.boreholes) else panic("there are boreholes")
    next = drillable_plots(played).min_by(plot => {
      guess = estimates.at(plot)
      guess.depth - guess.uncertainty / 2 + played.price_at(plot) / 3
    })

    if played.boreholes.size < count and next is some(plot) {
      _ = played.drill(plot)
    } else {
      site = grid.plots.min_by(plot => estimates.at(plot).depth) else panic("a valley has plots")
      return final_score(played, site)
    }
  }
}

test "care beats luck in three valleys out of four, however much luck drills" {
  set_time_limit(120s)
  var wins = [0, 0, 0]
  for number in 0..valley_count {
    fresh = new_game(number)
    careful = play_with_care(fresh, 6)
    var rng = random.new(-1 - number)
    for i, count in [0, 4, 8] {
      if careful > play_by_luck(fresh, count, edit rng) { wins[i] += 1 }
    }
  }

  expect wins.all(count => 4 * count >= 3 * valley_count)
}

test "on average, it pays to drill more than a few boreholes, but not to spend everything" {
  set_time_limit(120s)
  games = List.filled_by(valley_count, number => new_game(number))
  totals = [3, 6, 8].map(count => games.sum(fresh => play_with_care(fresh, count)))
  expect totals[1] > totals[0] and totals[1] > totals[2]
}
