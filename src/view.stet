// What the screen shows, and what each key does.
import extra/term_ui as ui
import extra/tui { Key }
import ./app { App }
import ./grid { Direction }
import ./map

// How many plots the rig moves while Shift is held.
const long_move = 5

table movement_keys(direction: Direction) -> (Key, Char, Char) {
  :north => (:up, 'k', 'K')
  :south => (:down, 'j', 'J')
  :west  => (:left, 'h', 'H')
  :east  => (:right, 'l', 'L')
}

// This runs again after every key, so the state may change only inside a handler.
pub fn show(edit app: App) {
  ui.label(" Valley {app.valley_number}")
  ui.canvas((edit frame) => map.draw(edit frame, app.game, none, app.rig))
  ui.label(" {describe_plot(app)}")
  ui.label(" arrows move  q quit")
  handle_movement(edit app)
  if ui.is_pressed(:char('q')) { ui.quit() }
}

fn describe_plot(app: App) -> Text {
  ground = "{app.game.ground_at(app.rig).name}, ${app.game.price_at(app.rig)} to drill"
  "Plot {app.rig.column + 1},{app.rig.row + 1}: {ground}."
}

fn handle_movement(edit app: App) {
  for direction in Direction.all {
    (arrow, letter, capital) = movement_keys(direction)
    if ui.is_pressed(arrow) or ui.is_pressed(:char(letter)) { app.move_rig(direction, 1) }
    if ui.is_pressed(arrow, mods: :shift) or ui.is_pressed(:char(capital)) {
      app.move_rig(direction, long_move)
    }
  }
}
