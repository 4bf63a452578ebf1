// The keys that begin another village or another game: n, s and r. What they ask first is in
// question.tests.
import extra/term_ui as ui
import ./app { App }
import ./player {
  Presses, card_after, expect_new_game, five_wells, game_after, screen_after, send_event,
  slope_screen, type_keys, whole_season,
}
import ./scorecard { Format }
import ./valley

// Going on to the next valley

test "n starts the next valley, but never in the middle of a game" {
  expect slope_screen("dn") == slope_screen("d")
  expect slope_screen("dwyn").contains("Valley 2") and slope_screen("dwyn").contains("$800 left")
}

test "n does nothing before a village's well, and gives a single valley after the fifth" {
  expect game_after(7, :season, "dn") == game_after(7, :season, "d")
  expect game_after(7, :season, "wynn") == game_after(7, :season, "wyn")

  var app = game_after(7, :season, whole_season)
  screen = screen_after(edit app, "nn")
  expect app == App.new(12) and screen.contains("$800 left") and not screen.contains("Village")
}

test "a season's valleys go on from the last number to 0" {
  var app = game_after(4_294_967_294, :season, "wynwyn")
  screen = screen_after(edit app, "")
  expect screen.contains("Village 3 of 5") and screen.ends_with("Valley 0")
  expect app.game.ground() == valley.generate(0).ground
}

// Starting a season

test "s starts a season in a single valley with no borehole or well, even from the instructions" {
  var app = App.new(7), season = App.new(7, :season)
  expect type_keys(edit app, each("s", "?s", "lvs")).runs() == type_keys(edit season, "").runs()
  expect app == season
}

test "s starts a season at the next valley, after a single valley's well or a season's fifth" {
  (format, keys, next) = each((Format.single, "dwy", 8), (Format.season, whole_season, 12))
  var app = App.new(7, format)
  again = if format is :season { "s" } else { "" }
  _ = type_keys(edit app, "{keys}{each("s", "?s")}{again}", size: (1, 1))
  expect app == App.new(u32(next), :season)
}

test "after the well in the last valley, n and s go on to valley 0, and r comes back there" {
  (keys, format, header) = each(
    ("wyn", Format.single, "  $800 left"),
    ("wys", Format.season, "Village 1 of 5  $3000 left"),
    ("wyswynrr", Format.season, "Village 1 of 5  $3000 left"),
  )
  var app = App.new(4_294_967_295)
  expect_new_game(edit app, keys, 0, format)
  expect screen_after(edit app, "").lines()[0].ends_with(header)
}

test "a season that's started after a well counts nothing of that well" {
  var app = App.new(4_294_967_295)
  screen = screen_after(edit app, "wyswy")
  expect screen.lines()[0].ends_with("Score 1030") and screen.contains("Rival leads by 404 ")
}

test "s is refused after a borehole, and the status line says why" {
  var app = App.new(7)
  screen = screen_after(edit app, each("ds", "d?s"))
  expect screen.contains("You've drilled here, so dig the well before you start a season.")
  expect screen.contains("$550 left") and app.game.boreholes.size == 1 and app.prompt is none
}

test "s is refused all through a season" {
  before = game_after(7, :season, each("", "d", "wy", "wyv", "wyn"))
  var app = copy before
  expect screen_after(edit app, each("s", "?s")).contains("You're already in a season.")
  expect (app.valley_number, app.game, app.card) == (before.valley_number, before.game, before.card)
}

// Starting over

test "after a single valley's well, r gives a rematch, which the rival plays the same way" {
  var app = App.new(7)
  expect card_after(edit app, "dHHdwyt")[5..7] == ["Total 1508 1530", "Rival won"]
  expect_new_game(edit app, " r", 7, :single)

  for title in ["Uncertainty", "Estimate"] {
    expect ui.highlighted_text(type_keys(edit app, "v")).contains(title)
  }

  expect card_after(edit app, "t")[2..4] == ["Purse $800 $800", "Total 0 0"]

  screen = screen_after(edit app, " HHdwy")
  expect screen.contains("Score 1558:") and screen.contains("You won!")
  expect card_after(edit app, "t")[2..6] == [
    "7 8.8 m 9.1 m $100 1418 9.5 m $200 1410",
    "Purse $700 $600",
    "Points for money 140 120",
    "Total 1558 1530",
  ]
}

test "after a season's fifth well, r goes back to its first village" {
  var app = game_after(7, :season, five_wells)
  card = card_after(edit app, "t")
  expect card[9] == "Total 4824 7006"

  expect_new_game(edit app, " rr", 7, :season)
  screen = screen_after(edit app, "")
  expect screen.contains("Village 1 of 5  $3000 left") and screen.ends_with("Valley 7")
  expect send_event(edit app, :key(:char('q'), :plain)).1
  expect card_after(edit app, "{five_wells}t") == card and app.card.villages.size == 5
}

test "a season that went on from the last number to 0 starts over where it began" {
  var app = game_after(4_294_967_294, :season, five_wells)
  expect screen_after(edit app, "").ends_with("Valley 2")
  expect_new_game(edit app, "rr", 4_294_967_294, :season)
}

test "r starts over the game that I'm in, and not the one that the program began with" {
  (began_as, keys, first, format) = each(
    (Format.single, "wynwy", 8, Format.single),
    (Format.single, "s{five_wells}", 7, Format.season),
    (Format.single, "wys{five_wells}", 8, Format.season),
    (Format.season, "{five_wells}nnwy", 12, Format.single),
    (Format.season, "{five_wells}ss{five_wells}", 12, Format.season),
  )
  var app = game_after(7, began_as, keys)
  expect_new_game(edit app, if format is :season { "rr" } else { "r" }, u32(first), format)
}

test "before the first borehole or well, r puts the rig and the map back at once" {
  format = each(Format.all)
  var app = game_after(7, format, "Lv")
  expect_new_game(edit app, "r", 7, format)
}

test "R, Alt-r, Ctrl-R and the keys that close a dialog leave a finished game on the screen" {
  var app = App.new(7)
  finished = screen_after(edit app, "wy")
  expect finished.contains("Score 1082:")
  expect screen_after(edit app, each("R", "\x1br", "\x12", "tr", "?r", "ts")) == finished
  expect_new_game(edit app, "?s", 8, :season)
}

test "whatever was played, starting over leaves nothing of it, and the rival plays as it did" (
  number: u32,
  began_as: Format,
  wells: u8,
  presses: Presses,
) {
  set_time_limit(120s)
  var app = game_after(number, began_as, "dwyn".repeat(wells % 5))

  // The x closes anything that's open.
  _ = type_keys(edit app, presses.map(press => "{press.keys}").join("") + "x", size: (1, 1))
  earlier = copy app.card

  // This finds where the game began by counting back, and not from the scorecard's rows.
  first = app.valley_number -% u32(app.village_number() - 1)
  expect_new_game(edit app, "rr", first, earlier.format)

  _ = type_keys(edit app, "wyn".repeat(earlier.villages.size).trim_suffix("n"), size: (1, 1))
  expect app.card.villages.map(village => (village.valley_number, village.best_site, village.rival))
    == earlier.villages.map(village => (village.valley_number, village.best_site, village.rival))
}
