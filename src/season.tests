// Whole games against the rival, played by their keys at 80 by 24.
import extra/term_ui as ui
import ./app { App }
import ./depth
import ./game
import ./valley
import ./player { type_keys }

fn screen_after(edit app: App, keys: Str) -> Text { type_keys(edit app, keys).text() }

// The rival scores 1530 in valley 7, with two boreholes and a well of 9.5 m.
test "the well of a single valley says who won, beside the usual score" {
  (keys, score, verdict) = each(("HHwy", 1578, "You won!"), ("dHHdwy", 1508, "Rival won"))
  var app = App.new(7)
  screen = screen_after(edit app, keys)
  expect screen.contains("Score {score}:") and app.card.score(:player).total() == score
  expect screen.lines()[23].starts_with(" {verdict}  ")
  expect screen_after(edit app, "lv").contains(verdict)
}

test "v goes between two maps before the well, and reaches the rival's after the true depth" {
  var app = App.new(7)
  for (keys, title) in [
    ("v", "Uncertainty"),
    ("v", "Estimate"),
    ("dHHdwy", "True depth"),
    ("v", "Rival"),
    ("v", "Estimate"),
  ] {
    frame = type_keys(edit app, keys)
    expect ui.highlighted_text(frame).contains(title)
    expect frame.text().contains("Rival") == app.is_over()
  }
}

test "the Rival map gives the rival's estimate at once, in place of the news of the well" {
  var app = App.new(7)
  screen = screen_after(edit app, "dHHdwy{each("", "d")}v")
  expect screen.contains("Plot 11,11: soil. The rival estimated ")
  expect screen.contains("W rival's well  ● its borehole")
  expect screen.contains("Score 1508: 1418 depth + 90 money")
}

test "each of the rival's readings is the true depth and its estimate there, and was paid for" {
  number = u32(each(5..10))
  land = valley.generate(number)
  var app = App.new(number)
  _ = type_keys(edit app, "dHHdwyv")
  boreholes = (app.rival else panic("the well is dug")).boreholes
  for borehole in boreholes {
    to_plot = "HHHHHHHHKKKK{"l".repeat(borehole.plot.column)}{"j".repeat(borehole.plot.row)}"
    truth = depth.text(land.water.at(borehole.plot))
    expect depth.text(borehole.depth) == truth
    _ = type_keys(edit app, to_plot, size: (1, 1))
    expect screen_after(edit app, "").contains("The rival estimated {truth} ± 0.0 m.")
  }

  spent = boreholes.sum(borehole => game.price(land.ground.at(borehole.plot)))
  expect app.card.villages[0].rival.spent == spent and 0 < spent <= 800
  expect app.card.purse(:rival) == 800 - spent
}
