// The maps, their marks, the legend and the bottom line.
import extra/tui
import ./player { five_wells, screen_after, slope_frame, slope_screen, type_keys, whole_season }
import ./scorecard { Format }

// Returns the colors and symbols of the map alone.
fn slope_map(keys: Str) -> List<List<tui.Run>> { copy slope_frame(keys).runs()[1..21] }

test "v and Tab switch between the two maps" {
  expect ui.highlighted_text(slope_frame("d")).contains("Estimate")
  expect ui.highlighted_text(slope_frame("dv")).contains("Uncertainty")
  expect slope_map("dv") != slope_map("d")
  expect slope_map("d\t") == slope_map("dv") and slope_map("dvv") == slope_map("d")
}

test "v goes between two maps before the well, and reaches the rival's after the true depth" {
  var app = App.new(7)
  for (keys, title) in [
    ("v", "Uncertainty"),
    ("v", "Estimate"),
    ("dHHdwy", "True depth"),
    ("v", "Rival"),
    ("v", "Estimate"),
  ] {
    frame = type_keys(edit app, keys)
    expect ui.highlighted_text(frame).contains(title)
    expect frame.text().contains("Rival") == app.is_well_dug()
  }
}

test "the true map is shown only once the well is dug, and doesn't depend on the boreholes" {
  expect not slope_screen("dvv").contains("True depth")
  expect slope_map("dwy")[18] == slope_map("wy")[18]
  expect slope_map("dwyvv")[18] == slope_map("d")[18] and slope_map("dwy")[18] != slope_map("d")[18]
  expect slope_map("dwyvvvv") == slope_map("dwy")
}

test "each sample recolors both maps, even far from the rig" {
  layer = each("", "v")
  expect slope_map("{layer}d")[18] != slope_map(layer)[18]
  expect slope_map("{layer}dHHd")[18] != slope_map("{layer}dHH")[18]
}

test "the map marks the rig, and each borehole with its reading" {
  expect slope_screen("").lines()[11].find('+') == 41
  expect slope_screen("dHHdK").contains("●31.0") and slope_screen("dHHdK").contains("●21.0")
}

test "the borehole under the rig doesn't put its reading beside another borehole" {
  // The first finds 31.0 m, and the one to its northwest finds 29.9 m.
  screen = slope_screen("dkhdjl")
  expect screen.contains("●29.9") and not screen.contains("●31.0")
}

test "in a short window, two boreholes in one cell show the reading of the one under the rig" {
  (keys, shown, hidden) = each(("djd", "31.1", "31.0"), ("djdk", "31.0", "31.1"))
  map_rows = slope_frame(keys, size: (80, 14)).text().lines()[1..11].join("\n")
  expect map_rows.contains(shown) and not map_rows.contains(hidden)
}

test "the rig doesn't seem to stand on a mark that's a plot away, even if they share a cell" {
  // At 23 rows, plots 21,10 and 21,11 share a cell.
  (keys, rig, labels_at_23, labels_at_24) = each(
    ("d", "[●]", "33.9", "33.9"),
    ("dk", "[+]", "", "33.9"),
    ("dkj", "[●]", "33.9", "33.9"),
    ("dkk", "[+]", "33.9", "33.9"),
    ("dkd", "[●]", "34.8", "33.9 34.8"),
    ("wyk", "[+]", "", "33.9"),
  )
  (height, labels) = each((23, labels_at_23), (24, labels_at_24))
  var app = App.new(7)
  screen = type_keys(edit app, keys, (80, height)).text()
  map_rows = screen.lines()[1..height - 3].join("\n")
  expect map_rows.contains(rig)
  for label in ["33.9", "34.8"] { expect map_rows.contains(label) == labels.contains(label) }
}

test "a mark that the rig hid is back below it, once it moves on" {
  var app = App.new(7)
  screen = type_keys(edit app, "dkk", (80, 23)).text()
  expect screen.lines()[9].contains("[+]") and screen.lines()[10].contains("●33.9")
}

test "the legend has the scale of the map that's shown, and the prices" {
  expect slope_screen("").contains("0 m     20 m    40 m    60 m")
  expect slope_screen("v").contains("±0 m    ±8 m    ±16 m   ±24 m")
  expect slope_screen("").contains("soil $100  · gravel $150  ▲ rock $250")
  expect slope_screen("wy").contains("W your well  ★ best site  ● borehole")
}

test "a window that's a little too narrow doesn't cut the price of rock to $25" {
  legend = "{slope_frame("", size: (each(72, 73), 24)).text().lines()[21]}"
  expect legend.contains("$150") and not legend.contains("$2")
}

test "the keys and the valley's number fit side by side" {
  expect not slope_screen(each("", "w", "wy", "dq", "dr")).contains("…")
  var app = App.new(u32.max_value())
  frame = type_keys(edit app, "", paint: :in_shades)
  expect frame.text().contains("q quit") and frame.text().contains("Valley 4294967295")
}

test "the bottom line offers r and is whole, even beside the longest number" {
  var app = App.new(4_294_967_295)
  expect screen_after(edit app, "wy").lines()[23]
    == " Rival won  v maps  t card  n next  r again  ? help  q quit   Valley 4294967295"
}

test "no line is cut short at 80 by 24, even with the longest number and the widest lead" {
  (format, keys) = each(
    (Format.single, ""),
    (Format.single, "d"),
    (Format.single, "ds"),
    (Format.single, "w"),
    (Format.single, "wy"),
    (Format.single, "wyv"),
    (Format.season, ""),
    (Format.season, "wynwynwynwy"),
    (Format.season, "wynwynwynwyq"),
    (Format.season, "wynwynwynwyr"),
    (Format.season, five_wells),
  )
  var app = App.new(4_294_967_290, format)
  screen = screen_after(edit app, keys)
  expect not screen.contains("…") and screen.contains("Valley 42949672")
  expect if keys == "wynwynwynwy" { app.card.lead() <= -1000 } else { true }
}

test "the key hints offer s in an untouched single valley, and r after a game's last well" {
  (format, keys, hints) = each(
    (Format.single, "", "arrows move  d drill  w dig well  s season  ? help  q quit"),
    (Format.single, "d", "arrows move  d drill  v maps  w dig  t card  ? help  q quit"),
    (Format.single, "wy", "v maps  t card  n next  r again  ? help  q quit"),
    (Format.season, "", "arrows move  d drill  v maps  w dig  t card  ? help  q quit"),
    (Format.season, "wy", "v maps  t card  n next  ? help  q quit"),
    (Format.season, whole_season, "v maps  t card  n next  r again  ? help  q quit"),
  )
  var app = App.new(7, format)
  expect screen_after(edit app, keys).lines()[23].contains(hints)
}
