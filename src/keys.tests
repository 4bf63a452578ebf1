// Moving the rig, and what holds whichever keys are typed.
import colors
import extra/term_ui as ui
import ./fixtures { sloping_valley }
import ./palette
import ./player {
  Press, Presses, Side, game_after, play, render, slope_frame, slope_screen, whole_season,
}

test "arrows and letters move the rig, and Shift moves it further" {
  (keys, plot) = each(
    ("", "21,11"),
    ("\x1b[A", "21,10"),
    ("\x1b[B", "21,12"),
    ("\x1b[C", "22,11"),
    ("\x1b[D", "20,11"),
    ("\x1b[1;2C", "26,11"),
    ("hhk", "19,10"),
    ("ljj", "22,13"),
    ("HJ", "16,16"),
    ("LLLLLKKK", "40,1"),
  )
  expect slope_screen(keys).contains("Plot {plot}")
}

test "the rig and the chosen map stay put through other keys" {
  keys = each("d", "dd", "vv", "? ", "wn", "n")
  frame = slope_frame("dHv{keys}k")
  expect frame.text().contains("Plot 16,10") and ui.highlighted_text(frame).contains("Uncertainty")
}

// The game's own keys, the same with Ctrl or Alt, and anything else that a terminal can send.
type Input = press(Press) | press_with(Press, tui.Mods) | other(tui.Event)

fn events_of(input: Input) -> List<tui.Event> {
  match input {
    :press(press) => press.keys.char_list().map(char => tui.Event.key(:char(char), :plain))
    :press_with(press, mods) => press.keys.char_list().map(char => tui.Event.key(:char(char), mods))
    :other(event) => [event]
  }
}

test "whatever is typed, only y at the question digs, and only n, s or r starts a valley" (
  inputs: List<Input>,
) {
  var app = each(App.in_valley(1, sloping_valley()), game_after(1, :season, whole_season))
  var session = ui.Session.new((40, 8))
  for event in inputs.first_items(30).flat_map(events_of) {
    was = copy app
    session.send_event(event)
    _ = render(edit session, edit app, :in_shades)

    is_yes = was.prompt is some(:question(:dig_well)) and event is :key(:char('y' | 'Y'), :plain)
    is_n = was.prompt is none and event is :key(:char('n'), :plain)
    is_s = was.prompt is none | some(:help) and event is :key(:char('s'), :plain)
    has_five_rows = was.card.villages.size == 5
    is_next = if has_five_rows {
      (was.prompt, event) is (some(:question(:leave(:next_valley))), :key(:char('n'), :plain))
        | (some(:question(:leave(:new_season))), :key(:char('s'), :plain))
    } else {
      (is_n and was.is_well_dug()) or (is_s and was.card.is_finished())
    }

    is_r = event is :key(:char('r'), :plain)
    is_free = was.prompt is none and not was.has_progress_to_lose() and not has_five_rows
    if is_r and (is_free or was.prompt is some(:question(:leave(:start_over)))) {
      expect app.valley_number == was.valley_number - u32(was.village_number() - 1)
      expect app.game.well is none and app.game.boreholes.is_empty()
      continue
    }

    expect app.valley_number == was.valley_number + if is_next { 1 } else { 0 }
    expect app.game.well == if is_yes { was.rig } else if is_next { none } else { was.game.well }

    is_drill = was.prompt is none and event is :key(:char('d' | ' '), :plain)
    expect is_drill or is_next or app.game.boreholes == was.game.boreholes
  }
}

test "any keys work in a window of any size, and the size doesn't change the game" (
  number: u32,
  presses: Presses,
  width: Side,
  height: Side,
  support: colors.ColorSupport,
) {
  fresh = App.new(number)
  (_, app, _) = play(fresh, presses, (width, height), palette.paint_for(support))
  expect app == play(fresh, presses, (10, 5), :in_shades).1
}
