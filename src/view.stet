// What the screen shows, and what each key does.
import extra/term_ui as ui
import extra/tui { Key }
import ./app { App }
import ./grid { Direction }

// How many plots the rig moves while Shift is held.
const long_move = 5

table movement_keys(direction: Direction) -> (Key, Char, Char) {
  :north => (:up, 'k', 'K')
  :south => (:down, 'j', 'J')
  :west  => (:left, 'h', 'H')
  :east  => (:right, 'l', 'L')
}

// This runs again after every key, so the state may change only inside a handler.
pub fn show(edit app: App) {
  ui.spacer()
  ui.label(" Plot {app.rig.column + 1},{app.rig.row + 1}")
  ui.label(" arrows move  q quit")
  handle_movement(edit app)
  if ui.is_pressed(:char('q')) { ui.quit() }
}

fn handle_movement(edit app: App) {
  for direction in Direction.all {
    (arrow, letter, capital) = movement_keys(direction)
    if ui.is_pressed(arrow) or ui.is_pressed(:char(letter)) { app.move_rig(direction, 1) }
    if ui.is_pressed(arrow, mods: :shift) or ui.is_pressed(:char(capital)) {
      app.move_rig(direction, long_move)
    }
  }
}
