// Until a valley's well is dug, nothing that the player sees may depend on water that they haven't
// drilled. Most of these tests play the same keys over different hidden water, and compare screens.
import colors
import ./app { App }
import ./depth
import ./grid { Grid }
import ./palette { Paint }
import ./player {
  Press, Presses, Side, every_key, game_after, play, send_event, slope_screen, type_keys,
}
import ./scorecard { Format, Scorecard }
import ./survey { Sample }
import ./valley { Valley }
import ./view

// Water that's as shallow or as deep as can be sets off any hint that's kept for a rare depth.
type OtherWater = upside_down | shallowest | deepest

// Changes the water everywhere but at the boreholes.
fn with_other_water(land: Valley, drilled: [Sample], other: OtherWater) -> Valley {
  var water = Grid.of(plot => depth.Depth(match other {
    :upside_down => depth.shallowest + depth.deepest - land.water.at(plot)
    :shallowest => depth.shallowest
    :deepest => depth.deepest
  }))

  for borehole in drilled { water.set(borehole.plot, borehole.depth) }
  Valley { ..land, water }
}

fn expect_no_peeking(
  land: Valley,
  presses: [Press],
  size: (Int, Int),
  paint: Paint,
  other: OtherWater = :upside_down,
) {
  (screens, _, drilled) = play(App.in_valley(1, land), presses, size, paint)
  expect play(App.in_valley(1, with_other_water(land, drilled, other)), presses, size, paint).0
    == screens
}

// Shows both maps, the instructions, the scorecard and the well's question, before the first
// borehole and until the money has run out.
const tour: List<Press> = [
  :switch_map,
  :switch_map,
  :propose_well,
  :north,
  :help,
  :north,
  :scorecard,
  :north,
  :drill,
  :drill,
  :switch_map,
  :far_north,
  :far_north,
  :drill,
  :west,
  :next_valley,
  :switch_map,
  :move_and_drill,
  :propose_well,
  :south,
  :far_south,
  :move_and_drill,
  :move_and_drill,
  :move_and_drill,
  :move_and_drill,
  :move_and_drill,
  :move_and_drill,
  :switch_map,
  :scorecard,
  :north,
  :help,
]

expect slope_screen(tour.map(press => "{press.keys}").join("")).contains("time to dig the well")

test "no screen peeks on a tour of the game, in a tiny, usual or large window, with any paint" {
  size = each((12, 6), (80, 24), (200, 60))
  paint = each(Paint.in_color(35), :in_color(100), :in_shades)
  expect_no_peeking(valley.generate(7), tour, size, paint)
}

test "no screen peeks on the tour, even if the hidden water is as shallow or as deep as can be" {
  other = each(OtherWater.shallowest, :deepest)
  expect_no_peeking(valley.generate(7), tour, (80, 24), :in_color(35), other)
}

test "no screen peeks in a season's later village, where the rival has already shown its hand" {
  card = game_after(7, :season, "dHHdwyn").card
  land = valley.generate(8)
  (screens, _, drilled) = play(App.in_valley(8, land, card), tour, (80, 24), :in_color(35))
  other = App.in_valley(8, with_other_water(land, drilled, each(OtherWater.all)), card)
  expect play(other, tour, (80, 24), :in_color(35)).0 == screens
}

test "until the well is dug, no screen depends on water that wasn't drilled" (
  number: u32,
  drawn: Presses,
  width: Side,
  height: Side,
  support: colors.ColorSupport,
) {
  set_time_limit(120s)
  presses = drawn.filter(press => press is not :dig_well)
  land = valley.generate(number)
  expect_no_peeking(land, presses, (80, 24), :in_color(35))
  expect_no_peeking(land, presses, (width, height), palette.paint_for(support))
}

// The number is enough to make the water again, so it would be another way to peek.
test "nothing depends on the valley's number, but the last line, which gives it" {
  paint = each(Paint.in_color(35), :in_shades)
  land = valley.generate(7)
  (screens, others) = (
    play(App.in_valley(7, land), tour, (80, 24), paint).0,
    play(App.in_valley(8, land), tour, (80, 24), paint).0,
  )
  for at, screen in screens { expect screen[..23] == others[at][..23] }
}

test "no key on the keyboard says anything about water that wasn't drilled" {
  set_time_limit(120s)
  keys = each("", "Hd", "HdL", "HdLw", "HdL?", "HdLq", "HdLr", "Hdldldldldldldldl")
  land = valley.generate(7)
  var surveyed = App.in_valley(7, land)
  _ = type_keys(edit surveyed, keys)

  // The numbers would give it away too: at the center, valley 75 has 6.1 m and valley 49 has 62.4
  // m.
  var shallow = App.in_valley(75, with_other_water(land, surveyed.game.boreholes, :shallowest))
  var deep = App.in_valley(49, with_other_water(land, surveyed.game.boreholes, :deepest))
  _ = type_keys(edit shallow, keys)
  _ = type_keys(edit deep, keys)

  for event in every_key() {
    var app = copy shallow, other = copy deep
    (frame, has_quit) = send_event(edit app, event)
    (other_frame, other_has_quit) = send_event(edit other, event)
    expect has_quit == other_has_quit
    expect (app.game.money, app.is_well_dug()) == (other.game.money, other.is_well_dug())
    if app.game.money < surveyed.game.money or app.is_well_dug() { continue }

    // The last line has the valley's number.
    expect frame.runs()[..frame.rows - 1] == other_frame.runs()[..frame.rows - 1]
    expect view.key_hints(app) == view.key_hints(other)
  }
}

// Returns a season whose villages so far all had valley 7's land, whatever their numbers.
fn season_numbered_from(first: Int, village: Int, keys: Str) -> App {
  land = valley.generate(7)
  var app = App.in_valley(u32(first), land, Scorecard.new(Format.season))
  for at in 1..village {
    _ = type_keys(edit app, "wy", size: (1, 1))
    app = App.in_valley(u32(first + at), land, app.card)
  }

  _ = type_keys(edit app, keys, size: (1, 1))
  app
}

// A valley's number is enough to make its water, and a season's numbers run in a row. So a key
// could peek at any village from the number of another, which changing the water alone wouldn't
// show.
test "in every village, no key says anything about the next water that I'll dig for" {
  set_time_limit(120s)
  village = each(1..=5)
  (keys, ahead) = each(("", 0), ("wy", 1))

  // At the center, valley 75 has 6.1 m and valley 49 has 62.4 m.
  [shallow, deep] = [75, 49].map(number => {
    season_numbered_from(number - ahead - (village - 1), village, keys)
  }) else panic("there are two seasons")

  for event in every_key() {
    var app = copy shallow, other = copy deep
    (frame, has_quit) = send_event(edit app, event)
    (other_frame, other_has_quit) = send_event(edit other, event)
    expect has_quit == other_has_quit and app.card.format == other.card.format
    expect (app.rig, app.layer, app.notice, app.prompt)
      == (other.rig, other.layer, other.notice, other.prompt)
    expect (app.village_number(), app.game.money) == (other.village_number(), other.game.money)

    // The scorecard and the last line have the numbers, and a new village has ground of its own.
    if app.prompt is some(:scorecard) or app.game.ground() != shallow.game.ground() { continue }
    expect frame.runs()[..frame.rows - 1] == other_frame.runs()[..frame.rows - 1]
  }
}

// A key that's added one day would be an easy way to give a free hint, by drilling a copy of the
// game or by making a valley from its number. So each letter that's spare has to do nothing, both
// over deep water and over shallow: 33.9 and 9.1 m in valley 7, and 52.4 and 39.0 m in valley 8.
test "a letter that the game doesn't use does nothing, whatever water is here or still to come" {
  (format, keys) = each(
    (Format.single, ""),
    (Format.single, "HH"),
    (Format.season, "wy"),
    (Format.season, "wyL"),
    (Format.season, "wyn"),
    (Format.season, "wynL"),
  )
  var app = game_after(7, format, keys)
  before = type_keys(edit app, "").runs()
  for letter in "abcefgimopuxyz".chars { expect type_keys(edit app, "{letter}").runs() == before }
}
