// What each key does.
import extra/tui { Key, Mods }
import ./app { App, Exit, Prompt }
import ./grid { Direction }
import ./question { Question }
import ./scorecard { Scorecard }
import ./status
import ./valley

// How many plots the rig moves while Shift is held.
const long_move = 5

table movement_keys(direction: Direction) -> (Key, Char, Char) {
  :north => (:up, 'k', 'K')
  :south => (:down, 'j', 'J')
  :west  => (:left, 'h', 'H')
  :east  => (:right, 'l', 'L')
}

// A key that's passed on is left to the terminal, or to a dialog's scrolling.
pub type Response = handled | passed_on | quit

pub fn press(edit app: App, key: Key, mods: Mods) -> Response uses nothing {
  claim App.drill.calls.size <= 1

  // A key that makes a valley, even on a copy, could look at its water. So all that comes of such a
  // key is settled beforehand, and there's nowhere to put a hint.
  claim if valley.generate called {
    result is :handled and exit_for(key, mods) is some(exit) and app.has_arrived_from(old app, exit)
  }

  // No key loses a survey that has cost money, unless it answers a question that says so.
  spec is_season = (old app).card.format is :season
  spec is_paid_for =
    (old app).game.money < (old app).game.starting_money and not (old app).is_well_dug()
  claim if is_paid_for and not is_season and result is :quit {
    status.line(old app) == "Quit and abandon this survey?"
  }

  spec is_r = key is :char('r') and mods is :plain
  spec warning = if is_season {
    "Start over and abandon this season?"
  } else {
    "Start over and abandon this survey?"
  }

  spec agrees_to_start_over = is_r and status.line(old app) == warning
  claim if is_paid_for and not agrees_to_start_over {
    app.valley_number == (old app).valley_number
      and every borehole in (old app).game.boreholes { app.game.boreholes.has(borehole) }
  }

  // Nor does one lose a season, from its first borehole or well until its fifth well.
  spec finished = (old app).card.villages
  spec is_mid_season = is_season and finished.size < 5 and (is_paid_for or finished.size > 0)
  claim if is_mid_season and result is :quit {
    status.line(old app) == "Quit and abandon this season?"
  }

  claim if is_mid_season and not agrees_to_start_over {
    app.card.format is :season
      and app.card.villages.size >= finished.size
      and app.card.villages[..finished.size] == finished
  }

  // After the fifth well, no key loses the scorecard, unless it answers a question that says so.
  spec is_finished_season = is_season and finished.size == 5
  claim if is_finished_season and app.card != (old app).card {
    status.line(old app) == "Leave this season and lose its scorecard?"
  }

  // Only n, r or s asks that, and at the question, another key can only cancel.
  claim if app.prompt is some(:question(:leave(exit))) and result is not :passed_on {
    exit_for(key, mods) == exit
  }

  spec is_staying =
    (old app).prompt is some(:question(:leave(exit))) and exit_for(key, mods) != exit
  claim if is_staying { result is not :quit and app.card == (old app).card }

  // Only a plain q quits, or asks whether to. At that question, another key can only cancel.
  spec is_q = key is :char('q') and mods is :plain
  claim if not is_q {
    result is not :quit and (app.prompt is not some(:question(:quit)) or result is :passed_on)
  }

  // Only a plain r starts over. It does so at its own question, or if there's nothing to lose.
  spec is_asked = (old app).prompt is some(:question(:leave(:start_over)))
  spec is_free =
    (old app).prompt is none and not (is_paid_for or is_mid_season or is_finished_season)
  claim (App.leave(exit: :start_over) called) == (is_r and (is_asked or is_free))
  claim if is_r and (is_asked or is_free) {
    app.is_at_start_of((old app).first_valley(), Scorecard.new((old app).card.format))
  }

  claim if result is :passed_on { app == old app }
  spec is_canceled =
    (old app).prompt is some(:question(:quit)) or (is_asked and not is_r) or is_staying
  claim if is_canceled and result is :handled {
    app.prompt is none
      and (app.game, app.rig, app.layer, app.notice)
        == old (app.game, app.rig, app.layer, app.notice)
  }

  match app.prompt {
    some(prompt) => answer_prompt(edit app, prompt, key, mods)
    none => handle_keys(edit app, key, mods)
  }
}

spec fn exit_for(key: Key, mods: Mods) -> Exit? {
  match (key, mods) {
    (:char('n'), :plain) => :next_valley
    (:char('r'), :plain) => :start_over
    (:char('s'), :plain) => :new_season
    else => none
  }
}

// Two games that look alike still do after the same key, unless it digs the well in both, or makes
// a borehole in both that finds different water. That covers whatever a key calls, so a new one
// needs no proof of its own. Nothing runs this. It's about this game's water, and the claim on
// `press` is about any that's made from a number. The rest is `nothing_shown_peeks`, in view.stet.
pub fn no_key_peeks(edit app: App, edit other: App, key: Key, mods: Mods) -> (Response, Response) {
  proved require app.looks_like(other)

  claim app.looks_like(other)
    or (app.is_well_dug() and other.is_well_dug())
    or (has_drilled(old app, app)
      and has_drilled(old other, other)
      and app.game.boreholes.last() != other.game.boreholes.last())

  // Whether the game quits would be a hint too.
  claim result.0 == result.1

  (press(edit app, key, mods), press(edit other, key, mods))
}

// Says that there's one more borehole, which is under the rig and has been paid for.
spec fn has_drilled(before: App, after: App) -> Bool {
  after.game.boreholes.size == before.game.boreholes.size + 1
    and after.game.boreholes.last()?.plot == before.rig
    and after.game.money < before.game.money
}

fn answer_prompt(edit app: App, prompt: Prompt, key: Key, mods: Mods) -> Response {
  claim never uses App.drill

  // Ctrl-C, Ctrl-Z and Ctrl-L have to keep working, and so do the keys that scroll a dialog.
  if mods is :ctrl and key is :char('c' | 'z' | 'l') { return :passed_on }
  if prompt is :help | :scorecard and key is :page_up | :page_down { return :passed_on }

  match (prompt, key, mods) {
    (:question(question), _, _) if question.is_agreed_by(key, mods) => carry_out(edit app, question)
    (:help | :scorecard, :char('q'), :plain) => ask_or_carry_out(edit app, :quit)
    (:help, :char('s'), :plain) => {
      app.close_prompt()
      ask_or_carry_out(edit app, :leave(:new_season))
    }
    else => {
      app.close_prompt()
      :handled
    }
  }
}

fn handle_keys(edit app: App, key: Key, mods: Mods) -> Response {
  claim App.dig_well never called

  match (key, mods) {
    (:char('d' | ' '), :plain) => app.drill()
    (:char('v') | :tab, :plain) => app.switch_layer()
    (:char('w'), :plain) => app.propose_well()
    (:char('n'), :plain) => return ask_or_carry_out(edit app, :leave(:next_valley))
    (:char('s'), :plain) => return ask_or_carry_out(edit app, :leave(:new_season))
    (:char('r'), :plain) => return ask_or_carry_out(edit app, :leave(:start_over))
    (:char('t'), :plain) => app.open_scorecard()
    (:char('?'), :plain) => app.open_help()
    (:char('q'), :plain) => return ask_or_carry_out(edit app, :quit)
    else => {
      (direction, steps) = movement_for(key, mods) else return :passed_on
      app.move_rig(direction, steps)
    }
  }

  :handled
}

fn ask_or_carry_out(edit app: App, step: Question) -> Response {
  if app.ask(step) { :handled } else { carry_out(edit app, step) }
}

fn carry_out(edit app: App, step: Question) -> Response {
  match step {
    :dig_well => app.dig_well()
    :quit => return :quit
    :leave(exit) => app.leave(exit)
  }

  :handled
}

// Returns which way this key moves the rig, and by how many plots.
fn movement_for(key: Key, mods: Mods) -> (Direction, u8)? {
  for direction in Direction.all {
    (arrow, letter, capital) = movement_keys(direction)
    if mods is :plain and (key == arrow or key == :char(letter)) { return (direction, 1) }
    if (mods is :shift and key == arrow) or (mods is :plain and key == :char(capital)) {
      return (direction, long_move)
    }
  }

  none
}
