import ./fixtures { sloping_valley }
import ./grid { Column, Plot }

// Drills `count` boreholes in soil, and digs a well that's 10 m deep plus a meter for each column.
fn surveyed(money: Dollars, count: Int, column: Column) -> Game {
  var played = Game.new(sloping_valley(), money)
  for at in 0..count { _ = played.drill(Plot { column: at, row: 5 }) }
  played.dig_well(Plot { column, row: 0 })
  played
}

// Each surveyor's work is a count of boreholes and the well's column.
fn Scorecard.play(edit self, mine: (Int, Column), theirs: (Int, Column)) {
  player = surveyed(@purse(:player), mine.0, mine.1)
  rival = surveyed(@purse(:rival), theirs.0, theirs.1)
  @record(7, player, rival)
}

test "a village's row has the best site, and each surveyor's well and spending" {
  var card = Scorecard.new(:season)
  card.play((3, 2), (1, 5))
  expect card.villages == [
    Village {
      valley_number: 7,
      best_site: 100,
      player: Entry { well: 120, spent: 300 },
      rival: Entry { well: 150, spent: 100 },
    },
  ]
  expect (card.purse(:player), card.purse(:rival)) == (2700, 2900)
}

test "a single valley scores for its well's depth and for the money left" {
  var played = Game.new(sloping_valley()), card = Scorecard.new(:single)
  _ = played.drill(Plot { column: 3, row: 2 })
  played.dig_well(Plot { column: 5, row: 4 })
  card.record(7, played, surveyed(800, 0, 0))
  expect card.score(:player) == Score { for_depth: 1292, for_money: 140 }
}

test "in a season, money scores only after the fifth well, and can turn the result" {
  var card = Scorecard.new(:season)
  for _ in 0..4 { card.play((2, 0), (0, 1)) }
  expect card.score(:player) == Score { for_depth: 5600, for_money: 0 }
  expect card.who_leads() == "You lead by 80"

  card.play((2, 0), (0, 1))
  expect card.score(:player) == Score { for_depth: 7000, for_money: 400 }
  expect card.score(:rival) == Score { for_depth: 6900, for_money: 600 }
  expect card.who_leads() == "Rival won"
}

test "who leads goes by the totals, and equal totals are a tie" {
  (format, mine, verdict) = each(
    (Format.season, (0, 4), "Rival leads by 20"),
    (:season, (8, 3), "A tie so far"),
    (:single, (1, 2), "You won!"),
    (:single, (2, 2), "A tie"),
    (:single, (2, 3), "Rival won"),
  )
  var card = Scorecard.new(format)
  card.play((mine.0, Column(mine.1)), (1, 3))
  expect card.who_leads() == verdict
}
