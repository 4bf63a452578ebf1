// The state of the interface, and what the player can do to it.
import ./grid { Direction, Plot }

pub type App { pub readonly rig: Plot = grid.center }

pub fn App.new() -> App { App {} }

pub fn App.move_rig(edit self, direction: Direction, steps: u8) {
  @rig = @rig.moved(direction, steps)
}
