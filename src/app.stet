// The state of the interface, and what the player can do to it.
import ./depth { Depth }
import ./game { Game, Refusal }
import ./grid { Direction, Grid, Plot }
import ./palette { Scale }
import ./survey { Estimate }
import ./valley { Valley }

pub table Layer | title: Str    | scale: Scale {
  estimate      | "Estimate"    | :depth
  uncertainty   | "Uncertainty" | :uncertainty
  truth         | "True depth"  | :depth
}

// What came of the last attempt to drill or dig. `expected` is what the map said beforehand.
pub type Notice = struck(reading: Depth, expected: Estimate?) | well_dug | refused(Refusal)

// Something that takes the next key.
pub type Prompt = help | confirm_well

pub type App {
  pub readonly valley_number: u32,
  pub readonly game: Game,
  pub readonly rig: Plot = grid.center,
  pub readonly layer: Layer = :estimate,
  pub readonly notice: Notice? = none,
  pub readonly prompt: Prompt? = none,
}

pub fn App.new(valley_number: u32) -> App {
  App.in_valley(valley_number, valley.generate(valley_number))
}

pub fn App.in_valley(valley_number: u32, take land: Valley) -> App {
  App { valley_number, game: Game.new(land) }
}

pub fn App.is_over(self) -> Bool { @game.well is not none }

// This is quick enough to work out for every frame, so there's no cache to go stale.
pub fn App.estimates(self) -> Grid<Estimate>? { survey.estimate(@game.boreholes) }

pub fn App.move_rig(edit self, direction: Direction, steps: u8) {
  @rig = @rig.moved(direction, steps)
  @notice = none
}

// The maps that can be shown now.
pub fn App.layers(self) -> List<Layer> {
  Layer.all.filter(layer => layer is not :truth or @is_over())
}

pub fn App.switch_layer(edit self) {
  @layer = match @layer {
    :estimate => :uncertainty
    :uncertainty if @is_over() => :truth
    :uncertainty | :truth => :estimate
  }
}

pub fn App.drill(edit self) {
  expected = @estimates().map(estimates => estimates.at(@rig))
  reading = @game.drill(@rig) catch reason {
    @notice = :refused(reason)
    return
  }

  @notice = :struck(reading, expected)
}

// There's only one well, so it takes a second key to dig it.
pub fn App.propose_well(edit self) {
  if @is_over() { @notice = :refused(:well_is_dug) } else { @prompt = :confirm_well }
}

pub fn App.open_help(edit self) { @prompt = :help }

pub fn App.close_prompt(edit self) { @prompt = none }

pub fn App.dig_well(edit self) {
  @prompt = none
  @game.dig_well(@rig) catch reason {
    @notice = :refused(reason)
    return
  }

  @layer = :truth
  @notice = :well_dug
}

pub fn App.start_next_valley(edit self) { self = App.new(@valley_number +% 1) }
