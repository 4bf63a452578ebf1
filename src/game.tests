import ./fixtures { sloping_valley }

fn at(column: grid.Column, row: grid.Row) -> Plot { Plot { column, row } }

test "a borehole reads the water, and costs more in harder ground" {
  var game = Game.new(sloping_valley())
  expect game.drill(at(3, 2)) == 132 and game.money == 700
  expect game.drill(at(3, 1)) == 131 and game.money == 550
  expect game.drill(at(3, 0)) == 130 and game.money == 300
}

test "a plot can't be drilled twice" {
  var game = Game.new(sloping_valley())
  _ = game.drill(at(3, 2))
  expect game.drill(at(3, 2)) fails :already_drilled
  expect game.money == 700 and game.boreholes.size == 1
}

test "the last dollar can be spent, and the well can still be dug in rock" {
  var game = Game.new(sloping_valley())
  for column in 0..7 { _ = game.drill(at(column, 5)) }
  expect game.drill(at(0, 1)) fails :too_expensive
  _ = game.drill(at(7, 5))
  expect game.money == 0
  expect game.drill(at(8, 5)) fails :too_expensive
  expect game.dig_well(at(0, 0)) succeeds
}

test "a season's purse buys thirty boreholes in soil, and no more" {
  var game = Game.new(sloping_valley(), season_budget)
  for column in 0..30 { _ = game.drill(at(column, 5)) }
  expect game.money == 0 and game.starting_money == 3000
  expect game.drill(at(30, 5)) fails :too_expensive
}

test "the well reveals the water, and ends the game" {
  var game = Game.new(sloping_valley())
  _ = game.drill(at(3, 2))
  expect game.outcome() is none

  game.dig_well(at(5, 4))
  expect game.dig_well(at(0, 0)) fails :well_is_dug
  expect game.drill(at(0, 0)) fails :well_is_dug
  expect game.outcome() == Outcome {
    water: sloping_valley().water,
    well: Sample { plot: at(5, 4), depth: 154 },
    best: Sample { plot: at(0, 0), depth: 100 },
  }
}
