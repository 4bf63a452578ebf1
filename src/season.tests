// Whole seasons against the rival, played by their keys at 80 by 24.
import ./app { App }
import ./game
import ./grid
import ./referee
import ./scorecard { Entry }
import ./player { Press, game_after, screen_after, type_keys, whole_season }
import ./valley

test "a season's purse pays for the boreholes, and carries on to the next village" {
  var app = App.new(7, :season)
  expect screen_after(edit app, "").contains("Village 1 of 5  $3000 left")
  for (keys, found, left) in [("d", "33.9 m", "$2750"), ("HHd", "9.1 m", "$2650")] {
    screen = screen_after(edit app, keys)
    expect screen.contains("Water at {found}") and screen.contains("{left} left")
  }

  dug = screen_after(edit app, "wy")
  expect dug.contains("Village 1 of 5  $2650  Score 1418") and dug.contains("You lead by 8 ")

  next = screen_after(edit app, "n")
  expect next.contains("Village 2 of 5  $2650 left") and next.contains("Valley 8")
  expect next.contains("Plot 21,11") and app.game.boreholes.is_empty()
  expect not next.contains("●") and not next.contains("lead") and not next.contains("Rival")
}

test "a season scores each well for its depth, and the money once" {
  var app = game_after(7, :season, whole_season)
  expect app.card.villages.map(
    village => (village.valley_number, village.best_site, village.player)
  )
    == [
      (7, 88, Entry { well: 91, spent: 350 }),
      (8, 70, Entry { well: 524, spent: 0 }),
      (9, 101, Entry { well: 248, spent: 0 }),
      (10, 67, Entry { well: 481, spent: 0 }),
      (11, 89, Entry { well: 296, spent: 0 }),
    ]

  screen = screen_after(edit app, "")
  expect screen.contains("Village 5 of 5  $2650  Score 5250") and screen.contains("Rival won")
}

test "the whole purse can go on one village, and the rival plays just as it would have" {
  set_time_limit(120s)
  var app = game_after(7, :season, "HHHH{"dl".repeat(20)}")
  expect app.game.money == 200 and app.rig == grid.center
  expect screen_after(edit app, "d").contains("It costs $250 to drill here, and you have $200.")
  expect screen_after(edit app, "LLLLhdld")
    .contains("Village 1 of 5  $0 left: time to dig the well")

  estimates = app.estimates() else panic("there are boreholes")
  expect app.game.boreholes.size == 22
  expect app.game.boreholes.all(borehole => estimates.at(borehole.plot).depth == borehole.depth)

  expect screen_after(edit app, "wynd").contains("to drill here, and you have $0.")
  _ = type_keys(edit app, "wynwynwynwy", size: (1, 1))
  thrifty = game_after(7, :season, whole_season)
  expect app.card.is_finished() and app.rival == thrifty.rival
  expect app.card.villages.map(village => village.rival)
    == thrifty.card.villages.map(village => village.rival)
}

type Survey = List<Press> where it.size <= 12

// The sums here are worked out from the rules in README.md, and not by the scorecard's code.
test "however a season is played, the money and the points add up, and the rival is unmoved" (
  first: u32,
  surveys: [Survey; 5],
) {
  set_time_limit(120s)
  var app = App.new(first, :season)
  var my_money = 3000, my_points = 0, its_money = 3000, its_points = 0
  for at, presses in surveys {
    // Seasons that are started over are in starting.tests.
    surveying = presses.filter(press => press is not :dig_well | :ask_to_restart | :start_over)
    keys = surveying.map(press => "{press.keys}").join("")

    // The x closes anything that's open.
    _ = type_keys(edit app, "{if at > 0 { "n" } else { "" }}{keys}xwy", size: (1, 1))

    land = valley.generate(first +% u32(at))
    my_money -= app.game.boreholes.sum(borehole => game.price(land.ground.at(borehole.plot)))
    my_points += 2 * (800 - land.water.at(app.rig))

    alone = referee.play_rival(land, game.Dollars(its_money), 5 - at)
    its_money -= alone.boreholes.sum(borehole => game.price(land.ground.at(borehole.plot)))
    its_points += 2 * (800 - land.water.at(alone.well else panic("the rival digs a well")))
    if at == 4 {
      (my_points, its_points) = (my_points + my_money / 5, its_points + its_money / 5)
    }

    expect app.rival == alone and app.game.money == my_money
    expect (app.card.purse(:player), app.card.purse(:rival)) == (my_money, its_money)
    expect app.card.score(:player).total() == my_points
    expect app.card.score(:rival).total() == its_points
  }
}
