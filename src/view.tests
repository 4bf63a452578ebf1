// A Session runs the view with no terminal.
import colors
import extra/tui
import ./depth
import ./fixtures { sloping_valley }
import ./grid { Grid }
import ./player {
  Press, Presses, Side, five_wells, game_after, play, render, screen_after, slope_frame,
  slope_screen, type_keys, whole_season,
}
import ./scorecard { Format }
import ./valley { Valley }

// Returns the colors and symbols of the map alone.
fn slope_map(keys: Str) -> List<List<tui.Run>> { copy slope_frame(keys).runs()[1..21] }

test "arrows and letters move the rig, and Shift moves it further" {
  (keys, plot) = each(
    ("", "21,11"),
    ("\x1b[A", "21,10"),
    ("\x1b[B", "21,12"),
    ("\x1b[C", "22,11"),
    ("\x1b[D", "20,11"),
    ("\x1b[1;2C", "26,11"),
    ("hhk", "19,10"),
    ("ljj", "22,13"),
    ("HJ", "16,16"),
    ("LLLLLKKK", "40,1"),
  )
  expect slope_screen(keys).contains("Plot {plot}")
}

test "the status line names the ground under the rig, and its price" {
  expect slope_screen("").contains("soil, $100 to drill")
  expect slope_screen("KKj").contains("gravel, $150 to drill")
  expect slope_screen("KK").contains("rock, $250 to drill")
}

test "drilling takes the money and reports the reading" {
  expect slope_screen("").contains("$800 left") and slope_screen("").contains("no estimate")
  expect slope_screen("d").contains("$700 left") and slope_screen("d").contains("Water at 31.0 m.")
  expect slope_screen("dlh").contains("soil, drilled. Estimated depth 31.0 m ± 0.0 m.")
  expect slope_screen("dl").contains("Estimated depth 31.0 m ± 2.1 m.")
  expect slope_screen("dh ").contains("30.0 m, where the map said 31.0 m ± 2.1 m. Your best yet!")
  expect not slope_screen("dl ").contains("best yet")
}

test "a reading is the best yet only if it's shallower than all of the others" {
  expect slope_screen("dkd").contains("best yet") and not slope_screen("djd").contains("best yet")

  level = Valley { ..sloping_valley(), water: Grid.of(_ => depth.Depth(300)) }
  var app = App.in_valley(1, level)
  expect not screen_after(edit app, "dld").contains("best yet")
}

test "an estimate that follows a steep trend stops at 4.0 m, and one that's deeper stays" {
  var app = App.new(53_695)
  _ = type_keys(edit app, "HHhhjdLLLLllllkdHHHKdHHhhJjjjjd")
  (keys, plot, guess) = each(
    ("HJ", "1,20", "4.0 m ± 11.1 m"),
    ("hj", "5,16", "4.0 m ± 1.8 m"),
    ("j", "6,16", "5.3 m ± 1.7 m"),
  )
  line = "{type_keys(edit app, keys).text().lines()[22]}"
  expect line.starts_with(" Plot {plot}:") and line.ends_with("Estimated depth {guess}.")
}

test "an estimate stops at 76.0 m, on the status line, at the well's question and after it" {
  var app = App.new(175)
  expect type_keys(edit app, "dldH").text().contains("Plot 17,11:")
  expect type_keys(edit app, each("", "w", "d", "wylh")).text().contains(" 76.0 m ± 4.8 m.")
}

test "a refusal says why, and costs nothing" {
  expect slope_screen("dd").contains("already drilled") and slope_screen("dd").contains("$700 left")
  expect slope_screen("KKdldldld").contains("It costs $250 to drill here, and you have $50.")
}

test "with too little money, a drilled plot still says so, and no plot has a price after the well" {
  expect slope_screen("KKdldldd").contains("already drilled")
  expect slope_screen("KKdldldh").contains("rock, drilled.")
  expect slope_screen("KKdldldwyl").contains("Plot 24,1: rock. True depth")
}

test "v and Tab switch between the two maps" {
  expect ui.highlighted_text(slope_frame("d")).contains("Estimate")
  expect ui.highlighted_text(slope_frame("dv")).contains("Uncertainty")
  expect slope_map("dv") != slope_map("d")
  expect slope_map("d\t") == slope_map("dv") and slope_map("dvv") == slope_map("d")
}

test "each sample recolors both maps, even far from the rig" {
  layer = each("", "v")
  expect slope_map("{layer}d")[18] != slope_map(layer)[18]
  expect slope_map("{layer}dHHd")[18] != slope_map("{layer}dHH")[18]
}

test "the map marks the rig, and each borehole with its reading" {
  expect slope_screen("").lines()[11].find('+') == 41
  expect slope_screen("dHHdK").contains("●31.0") and slope_screen("dHHdK").contains("●21.0")
}

test "the borehole under the rig doesn't put its reading beside another borehole" {
  // The first finds 31.0 m, and the one to its northwest finds 29.9 m.
  screen = slope_screen("dkhdjl")
  expect screen.contains("●29.9") and not screen.contains("●31.0")
}

test "in a short window, two boreholes in one cell show the reading of the one under the rig" {
  (keys, shown, hidden) = each(("djd", "31.1", "31.0"), ("djdk", "31.0", "31.1"))
  map_rows = slope_frame(keys, size: (80, 14)).text().lines()[1..11].join("\n")
  expect map_rows.contains(shown) and not map_rows.contains(hidden)
}

test "the rig doesn't seem to stand on a mark that's a plot away, even if they share a cell" {
  // At 23 rows, plots 21,10 and 21,11 share a cell.
  (keys, rig, labels_at_23, labels_at_24) = each(
    ("d", "[●]", "33.9", "33.9"),
    ("dk", "[+]", "", "33.9"),
    ("dkj", "[●]", "33.9", "33.9"),
    ("dkk", "[+]", "33.9", "33.9"),
    ("dkd", "[●]", "34.8", "33.9 34.8"),
    ("wyk", "[+]", "", "33.9"),
  )
  (height, labels) = each((23, labels_at_23), (24, labels_at_24))
  var app = App.new(7)
  screen = type_keys(edit app, keys, (80, height)).text()
  map_rows = screen.lines()[1..height - 3].join("\n")
  expect map_rows.contains(rig)
  for label in ["33.9", "34.8"] { expect map_rows.contains(label) == labels.contains(label) }
}

test "a mark that the rig hid is back below it, once it moves on" {
  var app = App.new(7)
  screen = type_keys(edit app, "dkk", (80, 23)).text()
  expect screen.lines()[9].contains("[+]") and screen.lines()[10].contains("●33.9")
}

test "the legend has the scale of the map that's shown, and the prices" {
  expect slope_screen("").contains("0 m     20 m    40 m    60 m")
  expect slope_screen("v").contains("±0 m    ±8 m    ±16 m   ±24 m")
  expect slope_screen("").contains("soil $100  · gravel $150  ▲ rock $250")
  expect slope_screen("wy").contains("W your well  ★ best site  ● borehole")
}

// The game's own keys, the same with Ctrl or Alt, and anything else that a terminal can send.
type Input = press(Press) | press_with(Press, tui.Mods) | other(tui.Event)

test "whatever is typed, only y at the question digs, and only n, s or r starts a valley" (
  inputs: List<Input>,
) {
  var app = each(App.in_valley(1, sloping_valley()), game_after(1, :season, whole_season))
  var session = ui.Session.new((40, 8))
  for event in inputs.first_items(30).flat_map(events_of) {
    was = copy app
    session.send_event(event)
    _ = render(edit session, edit app, :in_shades)

    is_yes = was.prompt is some(:confirm_well) and event is :key(:char('y' | 'Y'), :plain)
    is_n = was.prompt is none and event is :key(:char('n'), :plain)
    is_s = was.prompt is none | some(:help) and event is :key(:char('s'), :plain)
    has_five_rows = was.card.villages.size == 5
    is_next = if has_five_rows {
      (was.prompt, event) is (some(:confirm_leave(:next_valley)), :key(:char('n'), :plain))
        | (some(:confirm_leave(:new_season)), :key(:char('s'), :plain))
    } else {
      (is_n and was.is_over()) or (is_s and was.card.is_finished())
    }

    is_r = event is :key(:char('r'), :plain)
    is_free = was.prompt is none and not was.has_progress_to_lose() and not has_five_rows
    if is_r and (is_free or was.prompt is some(:confirm_start_over | :confirm_leave(:start_over))) {
      expect app.valley_number == was.valley_number - u32(was.village_number() - 1)
      expect app.game.well is none and app.game.boreholes.is_empty()
      continue
    }

    expect app.valley_number == was.valley_number + if is_next { 1 } else { 0 }
    expect app.game.well == if is_yes { was.rig } else if is_next { none } else { was.game.well }

    is_drill = was.prompt is none and event is :key(:char('d' | ' '), :plain)
    expect is_drill or is_next or app.game.boreholes == was.game.boreholes
  }
}

fn events_of(input: Input) -> List<tui.Event> {
  match input {
    :press(press) => press.keys.char_list().map(char => tui.Event.key(:char(char), :plain))
    :press_with(press, mods) => press.keys.char_list().map(char => tui.Event.key(:char(char), mods))
    :other(event) => [event]
  }
}

test "the well reveals the water, the best site and the score" {
  screen = slope_screen("dHHwy")
  expect screen.contains("Score 1320: 1180 depth + 140 money")
  expect screen.contains("It will do. Your well is 21.0 m deep, and the best site is 10.0 m.")
  expect screen.contains("[W]") and screen.contains("★10.0") and screen.contains("●31.0")
  expect ui.highlighted_text(slope_frame("dHHwy")).contains("True depth")
  expect slope_screen("dHHwyLLl").contains("True depth 32.0 m, estimated 31.0 m ± 2.1 m.")
  expect slope_screen("HHHHKKwy").contains("Perfect!")
}

test "the verdict goes by how much deeper the well is than the best site" {
  (keys, verdict) = each(
    ("j", "The village rejoices! Your well is 10.1 m"),
    ("ll", "The village rejoices! Your well is 12.0 m"),
    ("llj", "A good well. Your well is 12.1 m"),
    ("Lll", "A good well. Your well is 17.0 m"),
    ("Lllj", "It will do. Your well is 17.1 m"),
    ("LLL", "It will do. Your well is 25.0 m"),
    ("LLLj", "That's a long rope. Your well is 25.1 m"),
    ("LLLLLL", "That's a long rope. Your well is 40.0 m"),
    ("LLLLLLj", "A weary haul. Your well is 40.1 m"),
  )
  expect slope_screen("HHHHKK{keys}wy").contains(verdict)
}

test "the true map is shown only once the well is dug, and doesn't depend on the boreholes" {
  expect not slope_screen("dvv").contains("True depth")
  expect slope_map("dwy")[18] == slope_map("wy")[18]
  expect slope_map("dwyvv")[18] == slope_map("d")[18] and slope_map("dwy")[18] != slope_map("d")[18]
  expect slope_map("dwyvvvv") == slope_map("dwy")
}

test "after the well, there's no more drilling or digging" {
  screen = slope_screen("wyl{each("d", "wy")}")
  expect screen.contains("the survey is over") and screen.contains("Score 1140:")
}

test "the header says when no more boreholes can be paid for" {
  expect not slope_screen("dldldldldldld").contains("time to dig")
  expect slope_screen("dldldldldldldld").contains("$0 left: time to dig the well")
  expect slope_screen("KKdldld").contains("$50 left: time to dig the well")
}

test "the keys and the valley's number fit side by side" {
  expect not slope_screen(each("", "w", "wy", "dq", "dr")).contains("…")
  var app = App.new(u32.max_value())
  frame = type_keys(edit app, "", paint: :in_shades)
  expect frame.text().contains("q quit") and frame.text().contains("Valley 4294967295")
}

test "any keys work in a window of any size, and the size doesn't change the game" (
  number: u32,
  presses: Presses,
  width: Side,
  height: Side,
  support: colors.ColorSupport,
) {
  fresh = App.new(number)
  (_, app, _) = play(fresh, presses, (width, height), palette.paint_for(support))
  expect app == play(fresh, presses, (10, 5), :in_shades).1
}

test "a borehole costs the price that the status line showed" (number: u32, presses: Presses) {
  set_time_limit(120s)
  var app = App.new(number)
  for press in presses {
    line = type_keys(edit app, press.keys).text().lines()[22].cut_text(" to drill.")
    if app.prompt is not none or line.1 is none { continue }

    shown = line.0.cut_last('$').1?.to_int() else panic("the line has a price")
    had = app.game.money
    left = if shown <= had { had - shown } else { had }
    expect type_keys(edit app, "d").text().lines()[0].contains("${left} left")
    expect app.game.money == left
  }
}

test "a step that comes at the wrong time does nothing" {
  var app = App.in_valley(1, sloping_valley())
  app.drill()
  before = app
  each(app.dig_well(), app.start_next_valley())
  expect app == before
}

test "a window that's a little too narrow doesn't cut the price of rock to $25" {
  legend = "{slope_frame("", size: (each(72, 73), 24)).text().lines()[21]}"
  expect legend.contains("$150") and not legend.contains("$2")
}

test "the rig and the chosen map stay put through other keys" {
  keys = each("d", "dd", "vv", "? ", "wn", "n")
  frame = slope_frame("dHv{keys}k")
  expect frame.text().contains("Plot 16,10") and ui.highlighted_text(frame).contains("Uncertainty")
}

test "the bottom line offers r and is whole, even beside the longest number" {
  var app = App.new(4_294_967_295)
  expect screen_after(edit app, "wy").lines()[23]
    == " Rival won  v maps  t card  n next  r again  ? help  q quit   Valley 4294967295"
}

test "no line is cut short at 80 by 24, even with the longest number and the widest lead" {
  (format, keys) = each(
    (Format.single, ""),
    (Format.single, "d"),
    (Format.single, "ds"),
    (Format.single, "w"),
    (Format.single, "wy"),
    (Format.single, "wyv"),
    (Format.season, ""),
    (Format.season, "wynwynwynwy"),
    (Format.season, "wynwynwynwyq"),
    (Format.season, "wynwynwynwyr"),
    (Format.season, five_wells),
  )
  var app = App.new(4_294_967_290, format)
  screen = screen_after(edit app, keys)
  expect not screen.contains("…") and screen.contains("Valley 42949672")
  expect if keys == "wynwynwynwy" { app.card.lead() <= -1000 } else { true }
}

test "the key hints offer s in an untouched single valley, and r after a game's last well" {
  (format, keys, hints) = each(
    (Format.single, "", "arrows move  d drill  w dig well  s season  ? help  q quit"),
    (Format.single, "d", "arrows move  d drill  v maps  w dig  t card  ? help  q quit"),
    (Format.single, "wy", "v maps  t card  n next  r again  ? help  q quit"),
    (Format.season, "", "arrows move  d drill  v maps  w dig  t card  ? help  q quit"),
    (Format.season, "wy", "v maps  t card  n next  ? help  q quit"),
    (Format.season, whole_season, "v maps  t card  n next  r again  ? help  q quit"),
  )
  var app = App.new(7, format)
  expect screen_after(edit app, keys).lines()[23].contains(hints)
}
