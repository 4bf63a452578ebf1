// The questions that are asked before something is lost: when each comes up, what it says, which
// key agrees and which cancel.
import extra/term_ui as ui
import extra/tui
import ./app { App }
import ./grid
import ./player {
  card_after, every_key, expect_new_game, five_wells, game_after, screen_after, send_event,
  slope_screen, type_keys, whole_season,
}
import ./scorecard { Format }

const q = tui.Event.key(:char('q'), :plain)
const leave_question = "Leave this season and lose its scorecard?"

// Digging the well

test "w asks before it digs the well, and any key but y is a no" {
  expect slope_screen("dlhw").contains("Dig the well here? Estimated depth 31.0 m ± 0.0 m.")
  expect slope_screen("dlw{each("n", "w", "d", "l", "q", "\r")}") == slope_screen("dl")
}

test "y with Alt or Ctrl is a no, and so is a Ctrl key that the terminal doesn't need" {
  key = each("\x1by", "\x19", "\x01", "\x08", "\x1b[1;5C")
  expect slope_screen("dlw{key}") == slope_screen("dl")
    and slope_screen("?{key}") == slope_screen("")
}

test "at the well's question, s is only a no" {
  var app = App.new(7)
  _ = type_keys(edit app, "ws")
  expect app == App.new(7)
}

test "after a village's well, w asks nothing, and a y changes nothing" {
  var app = App.new(7, :season)
  screen = screen_after(edit app, "wyw")
  expect screen.lines()[22] == " The well is dug, so the survey is over." and app.prompt is none
  expect screen_after(edit app, "y") == screen
  expect screen.contains("Village 1 of 5  $3000  Score 922")
    and screen.contains("Rival leads by 488 ")
}

// Quitting

test "q doesn't throw a survey away, but asks first" {
  var app = App.new(7)
  _ = type_keys(edit app, "d")
  (frame, has_quit) = send_event(edit app, q)
  expect not has_quit
  expect frame.text().contains("Quit and abandon this survey?")
  expect frame.text().contains("q quit  any other key cancels")
}

test "after a slip on q, y or a move only cancels, and the next q asks again" {
  var app = App.new(7)
  drilled = type_keys(edit app, "d").text()
  expect drilled.contains("Water at 33.9 m")
  before = copy app
  expect type_keys(edit app, "qy").text() == drilled and app == before
  expect type_keys(edit app, "ql").text() == drilled and app.rig == grid.center
  expect type_keys(edit app, "q").text().contains("Quit and abandon this survey?")
}

test "q quits at once before a season's first borehole or well, and after its fifth well" {
  var app = game_after(7, :season, each("", "l", whole_season))
  expect send_event(edit app, q).1
}

test "in between, q asks about the season, y cancels, and a second q quits" {
  before = game_after(7, :season, each("d", "wy", "wyn", "wynd", "wynwynwynwyn"))
  var app = copy before
  expect screen_after(edit app, "q").contains("Quit and abandon this season?")
  expect not screen_after(edit app, "y").contains("Quit") and app == before
  expect not send_event(edit app, q).1 and send_event(edit app, q).1
}

test "q closes the scorecard and asks about the season, and a second q quits" {
  var app = game_after(7, :season, "wyqyn")
  screen = type_keys(edit app, "tq").text()
  expect screen.contains("Quit and abandon this season?") and not screen.contains("Scorecard")
  expect send_event(edit app, q).1
}

test "with no question open, q quits a finished season at once" {
  var app = game_after(7, :season, "{five_wells}{each("", "nq", "?", "t")}")
  expect send_event(edit app, q).1
}

// Starting over in the middle of a game

test "in the middle of a game, r asks first, and a second r starts over" {
  (format, keys, what) = each(
    (Format.single, "d", "survey"),
    (Format.season, "d", "season"),
    (Format.season, "wy", "season"),
    (Format.season, "wyn", "season"),
    (Format.season, "dwynwyv", "season"),
    (Format.season, "wynwynwynwynd", "season"),
  )
  var app = game_after(7, format, keys)
  screen = screen_after(edit app, "r")
  expect screen.contains("Start over and abandon this {what}?")
  expect screen.contains("r start over  any other key cancels")
  expect_new_game(edit app, "r", 7, format)
}

// Leaving a finished season

test "after a season's fifth well, n, r and s ask first, and the key hints name the key" {
  (keys, hint) = each(
    ("n", "n next valley"),
    ("r", "r start over"),
    ("s", "s new season"),
    ("?s", "s new season"),
  )
  var app = game_after(each(7, 4_294_967_290), :season, five_wells)
  screen = screen_after(edit app, keys)
  expect screen.lines()[22] == " {leave_question}"
  expect screen.lines()[23].starts_with(" Rival won  {hint}  any other key cancels  ")
  expect screen.ends_with("  Valley {app.valley_number}") and not screen.contains("Press any key")
}

test "the same key again goes on" {
  (keys, number, format) = each(
    ("nn", 12, Format.single),
    ("rr", 7, Format.season),
    ("ss", 12, Format.season),
    ("?ss", 12, Format.season),
  )
  var app = game_after(7, :season, five_wells)
  _ = type_keys(edit app, keys)
  expect app == App.new(u32(number), format)
}

test "another key leaves the screen and the scorecard as they were, and the next n asks again" {
  var app = game_after(7, :season, five_wells)
  before = type_keys(edit app, "").runs()
  expect type_keys(edit app, each("nr", "rt", "sn", "ny", "nq", "n\x1bn")).runs() == before

  card = card_after(edit app, "t")
  expect card[2..7].map(row => "{row.cut(' ').0}") == ["7", "8", "9", "10", "11"]
  expect card[9] == "Total 4824 7006" and screen_after(edit app, " n").contains(leave_question)
}

test "the question leaves the chosen map up, and canceling it brings back the plot's line" {
  var app = game_after(7, :season, five_wells)
  asked = type_keys(edit app, "vLn")
  expect asked.text().lines()[22] == " {leave_question}"

  canceled = type_keys(edit app, "x")
  expect canceled.text().lines()[22] == " Plot 26,11: soil. The rival estimated 45.3 m ± 11.3 m."
  for frame in [asked, canceled] { expect ui.highlighted_text(frame).contains("Rival") }
}

test "after a single valley's well, n, r and s act at once" {
  (key, number, format) =
    each(("n", 8, Format.single), ("r", 7, Format.single), ("s", 8, Format.season))
  var app = App.new(7)
  _ = type_keys(edit app, "wy{key}")
  expect app == App.new(u32(number), format)
}

// Any question

test "at a question, every key but the same one and the terminal's own only cancels" {
  set_time_limit(120s)

  // `next` is the game that agreeing leads to, and is none if agreeing quits.
  (format, keys, letter, next) = each<(Format, Str, Char, App?)>(
    (Format.single, "d", 'q', none),
    (Format.single, "d", 'r', App.new(7)),
    (Format.season, five_wells, 'n', App.new(12)),
    (Format.season, five_wells, 'r', App.new(7, :season)),
    (Format.season, five_wells, 's', App.new(12, :season)),
  )
  (before, asked) = (game_after(7, format, keys), game_after(7, format, "{keys}{letter}"))
  for event in every_key() {
    var app = copy asked
    agrees = event == :key(:char(letter), :plain)
    has_quit = send_event(edit app, event).1
    expect has_quit == (event is :key(:char('c'), :ctrl) or (agrees and next is none))
    expect app == match event {
      _ if agrees => next else asked
      :key(:char('c' | 'z' | 'l'), :ctrl) => asked
      else => before
    }
  }
}

test "canceling a question brings back the news that was on the status line" {
  var app = App.new(7)
  screen = screen_after(edit app, "ds{each("q", "r", "w")}x")
  expect screen.lines()[22] == " You've drilled here, so dig the well before you start a season."
  expect screen.contains("$550 left")
}

test "Ctrl-C, Ctrl-Z and Ctrl-L are left to the terminal, and don't answer a prompt" {
  prompt = each("w", "?", "t", "dq", "dr")
  expect slope_screen("{prompt}{each("\x03", "\x1a", "\x0c")}") == slope_screen(prompt)
}

test "r only closes the instructions, the scorecard, or the question before the well or quitting" {
  (keys, opener) = each(("L", "w"), ("Ld", "w"), ("Ld", "q"), ("Ld", "?"), ("Ld", "t"))
  var app = game_after(7, :single, keys)
  before = copy app
  _ = type_keys(edit app, "{opener}r")
  expect app == before and app.rig.column + 1 == 26
}

test "t only closes a question or the instructions" {
  var app = game_after(7, :season, "d{each("w", "q", "?")}t")
  expect app == game_after(7, :season, "d")
}

// No single key loses anything

// This runs the whole view, so it covers the keys that are passed on to the library too.
test "in the middle of a survey, no single key but Ctrl-C quits" {
  set_time_limit(120s)
  var surveyed = App.new(7)
  _ = type_keys(edit surveyed, each("d", "dw", "d?", "dt", "dr"))
  quitting = every_key().filter(event => {
    var app = copy surveyed
    send_event(edit app, event).1
  })

  expect quitting == [tui.Event.key(:char('c'), :ctrl)]
}

test "no single key loses a borehole that I've paid for" {
  set_time_limit(120s)
  before = game_after(7, :single, each("d", "dq"))
  for event in every_key() {
    var app = copy before
    _ = send_event(edit app, event)
    expect app.game == before.game
  }
}

test "between villages, no single key but Ctrl-C quits, and none loses the season" {
  set_time_limit(120s)
  before = game_after(7, :season, each("wy", "wyn"))
  for event in every_key() {
    var app = copy before
    expect send_event(edit app, event).1 == (event is :key(:char('c'), :ctrl))
    expect app.card == before.card
  }
}

test "no single key loses a finished season's scorecard, on the map or in a dialog" {
  set_time_limit(120s)
  before = game_after(7, :season, "{five_wells}{each("", "?", "t")}")
  for event in every_key() {
    var app = copy before
    _ = send_event(edit app, event)
    expect app.card == before.card
  }
}
