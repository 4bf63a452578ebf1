// What digging the well reveals: the water, the score and the rival's survey.
import extra/term_ui as ui
import ./app { App }
import ./depth
import ./game
import ./grid { Plot }
import ./player { card_after, keys_to, screen_after, slope_frame, slope_screen, type_keys }
import ./valley

test "the well reveals the water, the best site and the score" {
  screen = slope_screen("dHHwy")
  expect screen.contains("Score 1320: 1180 depth + 140 money")
  expect screen.contains("It will do. Your well is 21.0 m deep, and the best site is 10.0 m.")
  expect screen.contains("[W]") and screen.contains("★10.0") and screen.contains("●31.0")
  expect ui.highlighted_text(slope_frame("dHHwy")).contains("True depth")
  expect slope_screen("dHHwyLLl").contains("True depth 32.0 m, estimated 31.0 m ± 2.1 m.")
  expect slope_screen("HHHHKKwy").contains("Perfect!")
}

test "the verdict goes by how much deeper the well is than the best site" {
  (keys, verdict) = each(
    ("j", "The village rejoices! Your well is 10.1 m"),
    ("ll", "The village rejoices! Your well is 12.0 m"),
    ("llj", "A good well. Your well is 12.1 m"),
    ("Lll", "A good well. Your well is 17.0 m"),
    ("Lllj", "It will do. Your well is 17.1 m"),
    ("LLL", "It will do. Your well is 25.0 m"),
    ("LLLj", "That's a long rope. Your well is 25.1 m"),
    ("LLLLLL", "That's a long rope. Your well is 40.0 m"),
    ("LLLLLLj", "A weary haul. Your well is 40.1 m"),
  )
  expect slope_screen("HHHHKK{keys}wy").contains(verdict)
}

test "after the well, there's no more drilling or digging" {
  screen = slope_screen("wyl{each("d", "wy")}")
  expect screen.contains("the survey is over") and screen.contains("Score 1140:")
}

// The rival scores 1530 in valley 7, with two boreholes and a well of 9.5 m.
test "the well of a single valley says who won, beside the usual score" {
  (keys, score, verdict) = each(("HHwy", 1578, "You won!"), ("dHHdwy", 1508, "Rival won"))
  var app = App.new(7)
  screen = screen_after(edit app, keys)
  expect screen.contains("Score {score}:") and app.card.score(:player).total() == score
  expect screen.lines()[23].starts_with(" {verdict}  ")
  expect screen_after(edit app, "lv").contains(verdict)
}

test "a total that equals the rival's is a tie" {
  var app = App.new(7)
  screen = screen_after(edit app, "HHkkkwy")
  expect screen.contains("Your well is 11.5 m deep")
    and app.game.well == Plot { column: 10, row: 7 }
  expect screen.lines()[0].ends_with("Score 1530: 1370 depth + 160 money")
  expect screen.lines()[23].starts_with(" A tie  ")
  expect card_after(edit app, "t")[5] == "Total 1530 1530"
}

test "a capital Y digs too, and a well on a borehole at the best site has the only mark there" {
  var app = App.new(7)
  screen = screen_after(edit app, "HHhdwY")
  expect screen.lines()[22] == " Perfect! Your well is 8.8 m deep, and the best site is 8.8 m."
  expect screen.contains("Score 1564:")

  map_rows = screen_after(edit app, "K").lines()[1..21].join("\n")
  expect map_rows.contains("W8.8") and not map_rows.contains("★") and not map_rows.contains("●")
}

test "the Rival map gives the rival's estimate at once, in place of the news of the well" {
  var app = App.new(7)
  screen = screen_after(edit app, "dHHdwy{each("", "d")}v")
  expect screen.contains("Plot 11,11: soil. The rival estimated ")
  expect screen.contains("W rival's well  ● its borehole")
  expect screen.contains("Score 1508: 1418 depth + 90 money")
}

test "each of the rival's readings is the true depth and its estimate there, and was paid for" {
  number = u32(each(5..10))
  land = valley.generate(number)
  var app = App.new(number)
  _ = type_keys(edit app, "dHHdwyv")
  boreholes = (app.rival else panic("the well is dug")).boreholes
  for borehole in boreholes {
    truth = depth.text(land.water.at(borehole.plot))
    expect depth.text(borehole.depth) == truth
    _ = type_keys(edit app, keys_to(borehole.plot), size: (1, 1))
    expect screen_after(edit app, "").contains("The rival estimated {truth} ± 0.0 m.")
  }

  spent = boreholes.sum(borehole => game.price(land.ground.at(borehole.plot)))
  expect app.card.villages[0].rival.spent == spent and 0 < spent <= 800
  expect app.card.purse(:rival) == 800 - spent
}

test "README.md's first game runs as it's shown" {
  var app = App.new(7)
  app.open_help()
  for (keys, line) in [
    ("\rd", "Water at 33.9 m. Drill somewhere else to see which way it slopes."),
    ("HHd", "Water at 9.1 m, where the map said 33.9 m ± 17.3 m. Your best yet!"),
    ("w", "Dig the well here? Estimated depth 9.1 m ± 0.0 m."),
    ("y", "The village rejoices! Your well is 9.1 m deep, and the best site is 8.8 m."),
  ] {
    expect screen_after(edit app, keys).lines()[22] == " {line}"
  }

  screen = screen_after(edit app, "")
  expect screen.lines()[0].ends_with("Score 1508: 1418 depth + 90 money")
  expect screen.lines()[23].starts_with(" Rival won  ")
}
