// Leaving a season after its fifth well, played by the keys at 80 by 24.
import ./app { App }
import ./player {
  Press, card_after, every_key, five_wells, game_after, screen_after, send_event, type_keys,
}
import ./scorecard { Format }

const question = "Leave this season and lose its scorecard?"

test "after a season's fifth well, n, r and s ask first, and the key hints name the key" {
  (keys, hint) = each(
    ("n", "n next valley"),
    ("r", "r start over"),
    ("s", "s new season"),
    ("?s", "s new season"),
  )
  var app = game_after(each(7, 4_294_967_290), :season, five_wells)
  screen = screen_after(edit app, keys)
  expect screen.lines()[22] == " {question}"
  expect screen.lines()[23].starts_with(" Rival won  {hint}  any other key cancels  ")
  expect screen.ends_with("  Valley {app.valley_number}") and not screen.contains("Press any key")
}

test "the same key again goes on" {
  (keys, number, format) = each(
    ("nn", 12, Format.single),
    ("rr", 7, Format.season),
    ("ss", 12, Format.season),
    ("?ss", 12, Format.season),
  )
  var app = game_after(7, :season, five_wells)
  _ = type_keys(edit app, keys)
  expect app == App.new(u32(number), format)
}

test "another key leaves the screen and the scorecard as they were, and the next n asks again" {
  var app = game_after(7, :season, five_wells)
  before = type_keys(edit app, "").runs()
  expect type_keys(edit app, each("nr", "rt", "sn", "ny", "nq", "n\x1bn")).runs() == before

  card = card_after(edit app, "t")
  expect card[2..7].map(row => "{row.cut(' ').0}") == ["7", "8", "9", "10", "11"]
  expect card[9] == "Total 4824 7006" and screen_after(edit app, " n").contains(question)
}

test "with no question open, q quits a finished season at once" {
  var app = game_after(7, :season, "{five_wells}{each("", "nq", "?", "t")}")
  expect send_event(edit app, :key(:char('q'), :plain)).1
}

test "after a single valley's well, n, r and s act at once" {
  (key, number, format) =
    each(("n", 8, Format.single), ("r", 7, Format.single), ("s", 8, Format.season))
  var app = App.new(7)
  _ = type_keys(edit app, "wy{key}")
  expect app == App.new(u32(number), format)
}

test "no single key loses a finished season's scorecard, on the map or in a dialog" {
  set_time_limit(120s)
  before = game_after(7, :season, "{five_wells}{each("", "?", "t")}")
  for event in every_key() {
    var app = copy before
    _ = send_event(edit app, event)
    expect app.card == before.card
  }
}

test "at the question, every key but the same one and the terminal's own only cancels" {
  set_time_limit(120s)
  (letter, next) = each(('n', App.new(12)), ('r', App.new(7, :season)), ('s', App.new(12, :season)))
  (finished, asked) =
    (game_after(7, :season, five_wells), game_after(7, :season, "{five_wells}{letter}"))
  for event in every_key() {
    var app = copy asked
    expect send_event(edit app, event).1 == (event is :key(:char('c'), :ctrl))
    expect app == match event {
      :key(:char(typed), :plain) if typed == letter => next
      :key(:char('c' | 'z' | 'l'), :ctrl) => asked
      else => finished
    }
  }
}
