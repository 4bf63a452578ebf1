// Plays the game by its keys, with no terminal.
import extra/term_ui as ui
import extra/tui { Frame }
import ./app { App }
import ./palette { Paint }
import ./view

pub table Press  | keys: Str {
  north          | "k"
  south          | "j"
  west           | "h"
  east           | "l"
  far_north      | "K"
  far_south      | "J"
  far_west       | "H"
  far_east       | "L"
  drill          | "d"
  move_and_drill | "Ljd"
  switch_map     | "v"
  propose_well   | "w"
  dig_well       | "wy"
  next_valley    | "n"
  help           | "?"
}

pub type Presses = List<Press> where it.size <= 30

// A window's width or height.
pub type Side = Int where 0 <= it <= 90

// Types the keys, and returns the screen that they leave.
pub fn type_keys(
  edit app: App,
  keys: Str,
  size: (Int, Int) = (80, 24),
  paint: Paint = :in_color(35),
) -> Frame {
  var session = ui.Session.new(size)
  session.send_keys(keys)
  session.render((edit provider) => with ui.View = edit provider { view.show(edit app, paint) })
}
