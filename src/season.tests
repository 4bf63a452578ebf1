// Whole games against the rival, played by their keys at 80 by 24.
import ./app { App }
import ./player { type_keys }

fn screen_after(edit app: App, keys: Str) -> Text { type_keys(edit app, keys).text() }

// The rival scores 1530 in valley 7, with two boreholes and a well of 9.5 m.
test "the well of a single valley says who won, beside the usual score" {
  (keys, score, verdict) = each(("HHwy", 1578, "You won!"), ("dHHdwy", 1508, "Rival won"))
  var app = App.new(7)
  screen = screen_after(edit app, keys)
  expect screen.contains("Score {score}:") and app.card.score(:player).total() == score
  expect screen.lines()[23].starts_with(" {verdict}  ")
  expect screen_after(edit app, "lv").contains(verdict)
}
