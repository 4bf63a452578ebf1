// Plays the game by its keys, with no terminal.
import extra/term_ui as ui
import extra/tui { Event, Frame, Key, Mods }
import ./app { App }
import ./palette { Paint }
import ./view

pub table Press  | keys: Str {
  north          | "k"
  south          | "j"
  west           | "h"
  east           | "l"
  far_north      | "K"
  far_south      | "J"
  far_west       | "H"
  far_east       | "L"
  drill          | "d"
  move_and_drill | "Ljd"
  switch_map     | "v"
  propose_well   | "w"
  dig_well       | "wy"
  next_valley    | "n"
  season         | "s"
  ask_to_restart | "r"
  start_over     | "rr"
  scorecard      | "t"
  help           | "?"
}

pub type Presses = List<Press> where it.size <= 30

// A window's width or height.
pub type Side = Int where 0 <= it <= 90

// Types the keys, and returns the screen that they leave.
pub fn type_keys(
  edit app: App,
  keys: Str,
  size: (Int, Int) = (80, 24),
  paint: Paint = :in_color(35),
) -> Frame {
  var session = ui.Session.new(size)
  session.send_keys(keys)
  session.render((edit provider) => with ui.View = edit provider { view.show(edit app, paint) })
}

const named_keys: List<Key> = [
  :enter,
  :tab,
  :backspace,
  :escape,
  :up,
  :down,
  :left,
  :right,
  :home,
  :end,
  :page_up,
  :page_down,
  :insert,
  :delete,
]

// Returns every key of a US keyboard, with every mix of modifiers, whether or not the game uses it.
pub fn every_key() -> List<Event> {
  printable = List.filled_by(95, at => Key.char(Char(u8(32 + at))))
  function_keys = List.filled_by(12, at => Key.function(1 + at))
  keys = printable + named_keys + function_keys
  keys.flat_map(key => Mods.all.map(mods => Event.key(key, mods)))
}

// Sends one event to a small window. Returns the screen that it leaves, and whether it quit.
pub fn send_event(edit app: App, event: Event) -> (Frame, Bool) {
  var session = ui.Session.new((60, 6))
  session.send_event(event)
  frame = session.render((edit provider) => with ui.View = edit provider {
    view.show(edit app, :in_color(35))
  })

  (frame, session.has_quit())
}
