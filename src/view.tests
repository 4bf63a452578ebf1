// A Session runs the view with no terminal.
import ./fixtures { sloping_valley }

// Returns the text on the screen after these keys are typed.
fn screen_after(keys: Str) -> Text {
  var app = App.in_valley(1, sloping_valley()), session = ui.Session.new((80, 24))
  session.send_keys(keys)
  frame = session.render((edit provider) => with ui.View = edit provider { show(edit app) })
  frame.text()
}

test "arrows and letters move the rig, and Shift moves it further" {
  (keys, plot) = each(
    ("", "21,11"),
    ("\x1b[A", "21,10"),
    ("\x1b[B", "21,12"),
    ("\x1b[C", "22,11"),
    ("\x1b[D", "20,11"),
    ("\x1b[1;2C", "26,11"),
    ("hhk", "19,10"),
    ("ljj", "22,13"),
    ("HJ", "16,16"),
    ("LLLLLKKK", "40,1"),
  )
  expect screen_after(keys).contains("Plot {plot}")
}

test "the status line names the ground under the rig, and its price" {
  expect screen_after("").contains("soil, $100 to drill")
  expect screen_after("KKj").contains("gravel, $150 to drill")
  expect screen_after("KK").contains("rock, $250 to drill")
}
