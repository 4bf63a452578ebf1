import ./app { App }
import ./player { card_after, five_wells, game_after, type_keys, whole_season }
import ./scorecard { Format }

test "before the first well, the scorecard has no rows, and the purses are whole" {
  var app = App.new(7)
  expect card_after(edit app, each("t", "dt")) == [
    "You Rival",
    "Valley Best site Well Spent Pts Well Spent Pts",
    "Purse $800 $800",
    "Total 0 0",
    "No well has been dug yet.",
    "Press any key to go back, or q to quit.",
  ]
}

test "the scorecard stays as it stood at the last well, until the next" {
  var app = game_after(7, :season, "dHHdwy{each("", "v", "n", "ndLd")}")
  expect card_after(edit app, "t")[2..6] == [
    "7 8.8 m 9.1 m $350 1418 9.5 m $200 1410",
    "Purse $2650 $2800",
    "Total 1418 1410",
    "You lead by 8",
  ]
}

test "after a single valley's well, it adds the points for money" {
  var app = App.new(7)
  expect card_after(edit app, "dHHdwyt")[2..7] == [
    "7 8.8 m 9.1 m $350 1418 9.5 m $200 1410",
    "Purse $450 $600",
    "Points for money 90 120",
    "Total 1508 1530",
    "Rival won",
  ]
}

test "in valley 8, the rival doesn't chase an estimate that's shallower than any water" {
  var app = App.new(8)
  card = card_after(edit app, "wyt")
  expect card[2] == "8 7.0 m 52.4 m $0 552 7.0 m $600 1460" and card[5] == "Total 712 1500"
}

test "after a season's fifth well, it has five rows and the points for money" {
  var app = game_after(7, :season, whole_season)
  expect card_after(edit app, "t")[2..11] == [
    "7 8.8 m 9.1 m $350 1418 9.5 m $200 1410",
    "8 7.0 m 52.4 m $0 552 7.0 m $600 1460",
    "9 10.1 m 24.8 m $0 1104 10.3 m $800 1394",
    "10 6.7 m 48.1 m $0 638 15.8 m $500 1284",
    "11 8.9 m 29.6 m $0 1008 9.1 m $700 1418",
    "Purse $2650 $200",
    "Points for money 530 40",
    "Total 5250 7006",
    "Rival won",
  ]
}

test "the widest scorecard is whole at 80 columns and at 60" {
  var app = game_after(4_294_967_290, :season, "{"dl".repeat(15)}{five_wells}")
  wide = card_after(edit app, "t", (200, 60))
  expect wide.size == 12 and not wide.join("").contains("…")
  expect card_after(edit app, "", (each(80, 60), 24)) == wide
}

test "a narrow scorecard has both names, and both surveyors' points, purses and totals" {
  var app = App.new(7)
  card = card_after(edit app, "wyt", (each(58, 50, 40), 24))
  expect card[0] == "You Rival" and card[2].contains(" 922 ") and card[2].ends_with(" 1410")
  expect card[3..6] == ["Purse $800 $600", "Points for money 160 120", "Total 1082 1530"]
}

test "the scorecard leaves out what was spent under 59 columns, and the wells under 47" {
  (width, titles) = each((59, "Well Spent Pts"), (58, "Well Pts"), (47, "Well Pts"), (46, "Pts"))
  var app = App.new(7)
  card = card_after(edit app, "wyt", (width, 24))
  expect card[1] == "Valley Best site {titles} {titles}" and card[2].starts_with("7 8.8 m ")
}

test "at 40 columns, a row has all ten digits of its valley's number, and both surveyors' points" {
  var app = App.new(4_294_967_295)
  row = card_after(edit app, "wyt", (40, 24))[2]
  (mine, theirs) = (app.card.score(:player).for_depth, app.card.score(:rival).for_depth)
  expect row.starts_with("4294967295 ") and row.ends_with(" {mine} {theirs}")
}

type Wells = Int where 0 <= it <= 5

fn words_of(line: Str) -> List<Text> { line.words().map(word => "{word}") }

test "from 40 columns up, any scorecard has all that it must, and no number is cut" (
  first: u32,
  format: Format,
  wells: Wells,
) {
  set_time_limit(120s)
  var app = App.new(first, format)
  keys = "{"dl".repeat(3)}wyn".repeat(min(wells, format.villages)).trim_suffix("n")
  _ = type_keys(edit app, "{keys}t", size: (1, 1))
  wide = card_after(edit app, "")
  rows = app.card.villages.size

  for width in 40..=60 {
    narrow = card_after(edit app, "", (width, 24))
    expect narrow[0] == "You Rival"
    expect words_of(narrow[1]).all(word => words_of(wide[1]).has(word))
    for at, village in app.card.villages {
      words = words_of(narrow[2 + at])
      expect words.all(word => words_of(wide[2 + at]).has(word))
      expect words[0] == "{village.valley_number}"
      expect words[..words.size - 1].has("{2 * (800 - village.player.well)}")
      expect words[words.size - 1] == "{2 * (800 - village.rival.well)}"
    }

    // That's the purses, the totals and all below them, though a sentence may wrap.
    expect narrow[2 + rows..].join(" ") == wide[2 + rows..].join(" ")
  }
}
