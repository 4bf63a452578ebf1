// The state of the interface, and what the player can do to it.
import ./depth { Depth }
import ./game { Game, Refusal }
import ./grid { Direction, Grid, Plot }
import ./palette { Scale }
import ./survey { Estimate }
import ./valley { Valley }

pub table Layer | title: Str    | scale: Scale {
  estimate      | "Estimate"    | :depth
  uncertainty   | "Uncertainty" | :uncertainty
}

// What came of the last attempt to drill. `expected` is what the map said beforehand.
pub type Notice = struck(reading: Depth, expected: Estimate?) | refused(Refusal)

pub type App {
  pub readonly valley_number: u32,
  pub readonly game: Game,
  pub readonly rig: Plot = grid.center,
  pub readonly layer: Layer = :estimate,
  pub readonly notice: Notice? = none,
}

pub fn App.new(valley_number: u32) -> App {
  App.in_valley(valley_number, valley.generate(valley_number))
}

pub fn App.in_valley(valley_number: u32, take land: Valley) -> App {
  App { valley_number, game: Game.new(land) }
}

// This is quick enough to work out for every frame, so there's no cache to go stale.
pub fn App.estimates(self) -> Grid<Estimate>? { survey.estimate(@game.boreholes) }

pub fn App.move_rig(edit self, direction: Direction, steps: u8) {
  @rig = @rig.moved(direction, steps)
  @notice = none
}

pub fn App.switch_layer(edit self) {
  @layer = match @layer {
    :estimate => :uncertainty
    :uncertainty => :estimate
  }
}

pub fn App.drill(edit self) {
  expected = @estimates().map(estimates => estimates.at(@rig))
  reading = @game.drill(@rig) catch reason {
    @notice = :refused(reason)
    return
  }

  @notice = :struck(reading, expected)
}
