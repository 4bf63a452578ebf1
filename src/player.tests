// The helpers that the tests share, for playing the game by its keys with no terminal.
import extra/term_ui as ui
import extra/tui { Event, Frame, Key, Mods }
import ./app { App }
import ./fixtures { sloping_valley }
import ./grid { Plot }
import ./palette { Paint }
import ./scorecard { Format }
import ./survey { Sample }
import ./view

pub table Press  | keys: Str {
  north          | "k"
  south          | "j"
  west           | "h"
  east           | "l"
  far_north      | "K"
  far_south      | "J"
  far_west       | "H"
  far_east       | "L"
  drill          | "d"
  move_and_drill | "Ljd"
  switch_map     | "v"
  propose_well   | "w"
  dig_well       | "wy"
  next_valley    | "n"
  season         | "s"
  ask_to_restart | "r"
  start_over     | "rr"
  scorecard      | "t"
  help           | "?"
}

pub type Presses = List<Press> where it.size <= 30

// A window's width or height.
pub type Side = Int where 0 <= it <= 90

// Digs at the center of each of a season's villages, with no boreholes.
pub const five_wells = "wynwynwynwynwy"

// Drills twice in the first village, and then digs at the center of each of the other four.
pub const whole_season = "dHHd{five_wells}"

// The keys that walk the rig to this plot, from anywhere.
pub fn keys_to(plot: Plot) -> Text {
  "HHHHHHHHKKKK{"l".repeat(plot.column)}{"j".repeat(plot.row)}"
}

// Runs the view on all that the session has been sent, and returns the screen that it leaves.
pub fn render(edit session: ui.Session, edit app: App, paint: Paint = :in_color(35)) -> Frame {
  session.render((edit provider) => with ui.View = edit provider { view.show(edit app, paint) })
}

// Types the keys, and returns the screen that they leave.
pub fn type_keys(
  edit app: App,
  keys: Str,
  size: (Int, Int) = (80, 24),
  paint: Paint = :in_color(35),
) -> Frame {
  var session = ui.Session.new(size)
  session.send_keys(keys)
  render(edit session, edit app, paint)
}

pub fn screen_after(edit app: App, keys: Str) -> Text { type_keys(edit app, keys).text() }

// Types the keys in a new game in the sloping valley, whose depths are easy to work out by hand.
pub fn slope_frame(keys: Str, size: (Int, Int) = (80, 24)) -> Frame {
  var app = App.in_valley(1, sloping_valley())
  type_keys(edit app, keys, size)
}

pub fn slope_screen(keys: Str) -> Text { slope_frame(keys).text() }

// Starts a game, and types the keys in a window that's quick to draw.
pub fn game_after(first: u32, format: Format, keys: Str) -> App {
  var app = App.new(first, format)
  _ = type_keys(edit app, keys, size: (1, 1))
  app
}

// The keys have to leave the same screen and the same game as `--valley N` or `--season N` gives.
pub fn expect_new_game(edit app: App, keys: Str, first: u32, format: Format) {
  var fresh = App.new(first, format)
  expect type_keys(edit app, keys).runs() == type_keys(edit fresh, "").runs()
  expect app == fresh
}

// Returns the lines inside the dialog's frame that aren't blank, with single spaces between words.
pub fn card_after(edit app: App, keys: Str, size: (Int, Int) = (80, 24)) -> List<Text> {
  screen = type_keys(edit app, keys, size).text()
  lines = screen.lines()
    .filter_map(line => line.split_text("│").get(1).map(inside => inside.words().list().join(" ")))
  lines.filter(line => not line.is_empty())
}

// Returns the styled screen after each press, the app as it's left, and the boreholes of every try.
pub fn play(
  take app: App,
  presses: [Press],
  size: (Int, Int),
  paint: Paint,
) -> (List<List<List<tui.Run>>>, App, List<Sample>) {
  var session = ui.Session.new(size), drilled = List<Sample>()
  screens = presses.map(press => {
    session.send_keys(press.keys)
    frame = render(edit session, edit app, paint)
    for borehole in app.game.boreholes { drilled.push_unique(borehole) }
    frame.runs()
  })

  (screens, app, drilled)
}

const named_keys: List<Key> = [
  :enter,
  :tab,
  :backspace,
  :escape,
  :up,
  :down,
  :left,
  :right,
  :home,
  :end,
  :page_up,
  :page_down,
  :insert,
  :delete,
]

// Returns every key of a US keyboard, with every mix of modifiers, whether or not the game uses it.
pub fn every_key() -> List<Event> {
  printable = List.filled_by(95, at => Key.char(Char(u8(32 + at))))
  function_keys = List.filled_by(12, at => Key.function(1 + at))
  keys = printable + named_keys + function_keys
  keys.flat_map(key => Mods.all.map(mods => Event.key(key, mods)))
}

// Sends one event to a small window. Returns the screen that it leaves, and whether it quit.
pub fn send_event(edit app: App, event: Event) -> (Frame, Bool) {
  var session = ui.Session.new((60, 6))
  session.send_event(event)
  frame = render(edit session, edit app)
  (frame, session.has_quit())
}
