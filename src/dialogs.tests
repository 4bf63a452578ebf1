// The instructions, and the keys that close or scroll them and the scorecard.
import ./app { App }
import ./player {
  card_after, five_wells, game_after, slope_frame, slope_screen, type_keys, whole_season,
}
import ./scorecard { Format }

test "? shows all of the instructions, and the key that closes them does nothing else" {
  expect slope_screen("?").contains("has $800") and slope_screen("?").contains("Press any key")
  expect slope_screen("?")
    .contains("You score 20 for each meter that the well is shallower than 80 m,")
  expect slope_screen("?").contains("1 for each $5 left.")
  expect slope_screen("?{each("d", "w", "l", "?")}") == slope_screen("")
}

test "the instructions give the prices and depths, explain the season and the rival, and fit at 80 by 24" {
  screen = slope_screen("?")
  inside =
    screen.lines().filter_map(line => line.split_text("│").get(1).map(text => "{text.trim()}"))
  words = inside.join(" ")
  for expected in [
    "$100 in soil, $150 in gravel and $250 in rock",
    "It lies 4 to 76 m down",
    "A season is 5 villages on one purse of $3000",
    "A rival surveys every game",
    "r, s, t       start over, start a season, or show the scorecard",
    "Press any key to play",
  ] {
    expect words.contains(expected)
  }

  expect not screen.contains("…") and screen.contains("$800 left") and screen.contains("Valley 1")
}

test "in a short window, Page Down scrolls the instructions" {
  expect not slope_frame("?", size: (50, 14)).text().contains("Press any key")
  expect slope_frame("?\x1b[6~\x1b[6~", size: (50, 14)).text().contains("Press any key")
}

test "the key that closes the scorecard does nothing else" {
  before = game_after(7, :season, "dHHdwy")
  var app = copy before
  _ = type_keys(edit app, "t{each("t", "n", "d", "v", "l", "?", "\r")}")
  expect app == before
}

test "s only closes the scorecard, even where it would start a season from the map" {
  var app = App.new(7, each(Format.all))
  before = type_keys(edit app, each("", "d", "wy")).runs()
  was = copy app
  expect type_keys(edit app, "ts").runs() == before and app == was
}

test "s on the scorecard doesn't lose a season's final scores" {
  expect game_after(7, :season, "{whole_season}ts") == game_after(7, :season, whole_season)
}

test "in a short window, Page Down and Page Up scroll the scorecard" {
  (keys, shown, hidden) = each(
    ("", "Best site", "Total"),
    ("\x1b[6~\x1b[6~", "Total", "Best site"),
    ("\x1b[6~\x1b[5~", "Best site", "Total"),
  )
  var app = game_after(7, :season, whole_season)
  card = card_after(edit app, "t{keys}", (60, 10)).join("\n")
  expect card.contains(shown) and not card.contains(hidden)
}

test "in a finished season, n and r only close a dialog, and ask nothing" {
  var app = game_after(7, :season, five_wells)
  before = type_keys(edit app, "").runs()
  expect type_keys(edit app, each("?n", "?r", "tn", "tr")).runs() == before and app.prompt is none
}
