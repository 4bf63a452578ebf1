// The rules of one survey: what drilling costs, and what the player may know.
import ./depth { Depth }
import ./grid { Grid, Plot }
import ./survey { Sample }
import ./valley { Ground, Valley }

pub const budget = 800
pub const season_budget = 3000

pub type Dollars = Int where 0 <= it <= season_budget

pub table price(ground: Ground) -> Dollars {
  :soil   => 100
  :gravel => 150
  :rock   => 250
}

claim 0 < price(:soil) < price(:gravel) < price(:rock)
claim every ground: Ground { price(ground) % 50 == 0 }

// One surveyor's work in one valley. The valley is private, so the water can be seen only by
// drilling, or from the outcome.
pub type Game {
  valley: Valley,
  pub readonly starting_money: Dollars,
  pub readonly money: Dollars,
  pub readonly boreholes: List<Sample> = [],
  pub readonly well: Plot? = none,
}
  // Nothing that the player does moves the water or the rock.
  claim every method { @valley == old @valley }
  claim every method { @starting_money == old @starting_money }
  // A borehole reads the true depth.
  claim every borehole in @boreholes { borehole.depth == @valley.water.at(borehole.plot) }
  // Each borehole is paid for once, and nothing else costs money.
  claim survey.has_distinct_plots(@boreholes)
  claim @money
    == @starting_money - @boreholes.sum(borehole => price(@valley.ground.at(borehole.plot)))
  // So two purses that differ do so by at least $50, which is enough to change a score.
  claim @money % 50 == 0

pub type Refusal = well_is_dug | already_drilled | too_expensive

pub fn Game.new(take valley: Valley, money: Dollars = budget) -> Game {
  proved require money % 50 == 0

  claim result.valley == old valley and result.is_fresh(money)

  Game { valley, starting_money: money, money }
}

// A new game in the same valley, with this purse.
pub fn Game.with_money(take self, money: Dollars) -> Game {
  proved require money % 50 == 0

  Game.new(@valley, money)
}

pub spec fn Game.is_fresh(self, money: Int) -> Bool {
  @money == money and @boreholes.is_empty() and @well is none
}

// This lets other modules' claims name the valley. Their code can't call it.
pub spec fn Game.land(self) -> Valley { @valley }

// Says that a player can't tell two unfinished games apart. Their water may differ under every plot
// that hasn't been drilled.
pub spec fn Game.looks_like(self, other: Game) -> Bool {
  @well is none
    and other.well is none
    and @valley.ground == other.valley.ground
    and (@starting_money, @money) == (other.starting_money, other.money)
    and @boreholes == other.boreholes
}

pub fn Game.ground(self) -> read Grid<Ground> { @valley.ground }

pub fn Game.ground_at(self, plot: Plot) -> Ground { @valley.ground.at(plot) }

pub fn Game.price_at(self, plot: Plot) -> Dollars { price(@ground_at(plot)) }

pub spec fn Game.is_undrilled(self, plot: Plot) -> Bool {
  every borehole in @boreholes { borehole.plot != plot }
}

// Returns why this plot can't be drilled, or none if it can.
pub fn Game.refusal(self, plot: Plot) -> Refusal? {
  // The screen asks this whether a plot can be drilled, so it has to agree with `drill`.
  claim (result is none)
    == (@well is none and @is_undrilled(plot) and price(@ground_at(plot)) <= @money)

  // The status line goes by the reason, so money is blamed only if nothing else is in the way.
  claim (result is some(:well_is_dug)) == (@well is not none)
  claim (result is some(:already_drilled)) == (@well is none and not @is_undrilled(plot))

  if @well is not none { return :well_is_dug }
  if @boreholes.any(borehole => borehole.plot == plot) { return :already_drilled }
  if @price_at(plot) > @money { return :too_expensive }
  none
}

pub fn Game.drill(edit self, plot: Plot) -> Depth {
  spec is_new = (old self).is_undrilled(plot)
  claim succeeds == (old @well is none and is_new and @price_at(plot) <= old @money)
  claim if succeeds {
    @boreholes == old @boreholes + [Sample { plot, depth: result }]
      and @money == old @money - @price_at(plot)
      and @well is none
  }

  claim if fails { self == old self }

  if @refusal(plot) is some(reason) { fail reason }
  reading = @valley.water.at(plot)
  @money -= @price_at(plot)
  @boreholes.push(Sample { plot, depth: reading })
  reading
}

// The well is already paid for, so it can be dug on any ground and with no money left.
pub fn Game.dig_well(edit self, plot: Plot) {
  claim succeeds == (old @well is none)
  claim self == if succeeds { Game { ..old self, well: plot } } else { old self }

  if @well is not none { fail Refusal.well_is_dug }
  @well = plot
}

pub data Outcome { water: Grid<Depth>, well: Sample, best: Sample }

// Reveals the water, but only once the well is dug.
pub fn Game.outcome(self) -> Outcome? {
  claim (result is none) == (@well is none)
  claim if result is some(outcome) {
    outcome.water == @valley.water
      and outcome.well.plot == @well
      and outcome.well.depth == outcome.water.at(outcome.well.plot)
  }

  claim if result is some(outcome) {
    outcome.best.depth == outcome.water.at(outcome.best.plot)
      and every plot: Plot { outcome.best.depth <= outcome.water.at(plot) }
  }

  well = @sample_at(try @well)
  Outcome { water: @valley.water, well, best: @sample_at(@valley.best_site()) }
}

fn Game.sample_at(self, plot: Plot) -> Sample { Sample { plot, depth: @valley.water.at(plot) } }
