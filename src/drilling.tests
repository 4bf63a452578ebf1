// Drilling: what it costs, and what the status line and the header say of it.
import ./app { App }
import ./depth
import ./fixtures { sloping_valley }
import ./grid { Grid }
import ./player { Presses, screen_after, slope_screen, type_keys }
import ./valley { Valley }

test "the status line names the ground under the rig, and its price" {
  expect slope_screen("").contains("soil, $100 to drill")
  expect slope_screen("KKj").contains("gravel, $150 to drill")
  expect slope_screen("KK").contains("rock, $250 to drill")
}

test "drilling takes the money and reports the reading" {
  expect slope_screen("").contains("$800 left") and slope_screen("").contains("no estimate")
  expect slope_screen("d").contains("$700 left") and slope_screen("d").contains("Water at 31.0 m.")
  expect slope_screen("dlh").contains("soil, drilled. Estimated depth 31.0 m ± 0.0 m.")
  expect slope_screen("dl").contains("Estimated depth 31.0 m ± 2.1 m.")
  expect slope_screen("dh ").contains("30.0 m, where the map said 31.0 m ± 2.1 m. Your best yet!")
  expect not slope_screen("dl ").contains("best yet")
}

test "a borehole costs the price that the status line showed" (number: u32, presses: Presses) {
  set_time_limit(120s)
  var app = App.new(number)
  for press in presses {
    line = type_keys(edit app, press.keys).text().lines()[22].cut_text(" to drill.")
    if app.prompt is not none or line.1 is none { continue }

    shown = line.0.cut_last('$').1?.to_int() else panic("the line has a price")
    had = app.game.money
    left = if shown <= had { had - shown } else { had }
    expect type_keys(edit app, "d").text().lines()[0].contains("${left} left")
    expect app.game.money == left
  }
}

test "a reading is the best yet only if it's shallower than all of the others" {
  expect slope_screen("dkd").contains("best yet") and not slope_screen("djd").contains("best yet")

  level = Valley { ..sloping_valley(), water: Grid.of(_ => depth.Depth(300)) }
  var app = App.in_valley(1, level)
  expect not screen_after(edit app, "dld").contains("best yet")
}

test "an estimate that follows a steep trend stops at 4.0 m, and one that's deeper stays" {
  var app = App.new(53_695)
  _ = type_keys(edit app, "HHhhjdLLLLllllkdHHHKdHHhhJjjjjd")
  (keys, plot, guess) = each(
    ("HJ", "1,20", "4.0 m ± 11.1 m"),
    ("hj", "5,16", "4.0 m ± 1.8 m"),
    ("j", "6,16", "5.3 m ± 1.7 m"),
  )
  line = "{type_keys(edit app, keys).text().lines()[22]}"
  expect line.starts_with(" Plot {plot}:") and line.ends_with("Estimated depth {guess}.")
}

test "an estimate stops at 76.0 m, on the status line, at the well's question and after it" {
  var app = App.new(175)
  expect type_keys(edit app, "dldH").text().contains("Plot 17,11:")
  expect type_keys(edit app, each("", "w", "d", "wylh")).text().contains(" 76.0 m ± 4.8 m.")
}

test "a refusal says why, and costs nothing" {
  expect slope_screen("dd").contains("already drilled") and slope_screen("dd").contains("$700 left")
  expect slope_screen("KKdldldld").contains("It costs $250 to drill here, and you have $50.")
}

test "with too little money, a drilled plot still says so, and no plot has a price after the well" {
  expect slope_screen("KKdldldd").contains("already drilled")
  expect slope_screen("KKdldldh").contains("rock, drilled.")
  expect slope_screen("KKdldldwyl").contains("Plot 24,1: rock. True depth")
}

test "the header says when no more boreholes can be paid for" {
  expect not slope_screen("dldldldldldld").contains("time to dig")
  expect slope_screen("dldldldldldldld").contains("$0 left: time to dig the well")
  expect slope_screen("KKdldld").contains("$50 left: time to dig the well")
}
