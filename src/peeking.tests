// A valley's number is enough to make its water, and a season's numbers run in a row. So a key
// could peek at any village from the number of another, which changing the water alone wouldn't
// show.
import ./app { App }
import ./player { every_key, game_after, send_event, type_keys }
import ./scorecard { Format, Scorecard }
import ./valley

test "p does nothing between villages or in a later one, over deep water or shallow" {
  var app = game_after(7, :season, each("wy", "wyL", "wyn", "wynL"))
  before = type_keys(edit app, "").runs()
  expect type_keys(edit app, "p").runs() == before
}

// Returns a season whose villages so far all had valley 7's land, whatever their numbers.
fn season_numbered_from(first: Int, village: Int, keys: Str) -> App {
  land = valley.generate(7)
  var app = App.in_valley(u32(first), land, Scorecard.new(Format.season))
  for at in 1..village {
    _ = type_keys(edit app, "wy", size: (1, 1))
    app = App.in_valley(u32(first + at), land, app.card)
  }

  _ = type_keys(edit app, keys, size: (1, 1))
  app
}

test "in every village, no key says anything about the next water that I'll dig for" {
  set_time_limit(120s)
  village = each(1..=5)
  (keys, ahead) = each(("", 0), ("wy", 1))

  // At the center, valley 75 has 6.1 m and valley 49 has 62.4 m.
  [shallow, deep] = [75, 49].map(number => {
    season_numbered_from(number - ahead - (village - 1), village, keys)
  }) else panic("there are two seasons")

  for event in every_key() {
    var app = copy shallow, other = copy deep
    (frame, has_quit) = send_event(edit app, event)
    (other_frame, other_has_quit) = send_event(edit other, event)
    expect has_quit == other_has_quit and app.card.format == other.card.format
    expect (app.rig, app.layer, app.notice, app.prompt)
      == (other.rig, other.layer, other.notice, other.prompt)
    expect (app.village_number(), app.game.money) == (other.village_number(), other.game.money)

    // The scorecard and the last line have the numbers, and a new village has ground of its own.
    if app.prompt is some(:scorecard) or app.game.ground() != shallow.game.ground() { continue }
    expect frame.runs()[..frame.rows - 1] == other_frame.runs()[..frame.rows - 1]
  }
}
