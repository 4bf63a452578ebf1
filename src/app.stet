// The state of the interface, and what the player can do to it.
import ./game { Game }
import ./grid { Direction, Plot }
import ./valley { Valley }

pub type App {
  pub readonly valley_number: u32,
  pub readonly game: Game,
  pub readonly rig: Plot = grid.center,
}

pub fn App.new(valley_number: u32) -> App {
  App.in_valley(valley_number, valley.generate(valley_number))
}

pub fn App.in_valley(valley_number: u32, take land: Valley) -> App {
  App { valley_number, game: Game.new(land) }
}

pub fn App.move_rig(edit self, direction: Direction, steps: u8) {
  @rig = @rig.moved(direction, steps)
}
