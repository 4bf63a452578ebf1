// What each key does. What's proved of them all is in key_rules.stet.
part key_rules

import extra/tui { Key, Mods }
import ./app { App, Exit, Prompt }
import ./grid { Direction }
import ./question { Question }
import ./scorecard { Scorecard }
import ./status
import ./valley

// How many plots the rig moves while Shift is held.
const long_move = 5

table movement_keys(direction: Direction) -> (Key, Char, Char) {
  :north => (:up, 'k', 'K')
  :south => (:down, 'j', 'J')
  :west  => (:left, 'h', 'H')
  :east  => (:right, 'l', 'L')
}

// A key that's passed on is left to the terminal, or to a dialog's scrolling.
pub type Response = handled | passed_on | quit

pub fn press(edit app: App, key: Key, mods: Mods) -> Response uses nothing {
  match app.prompt {
    some(prompt) => answer_prompt(edit app, prompt, key, mods)
    none => handle_keys(edit app, key, mods)
  }
}

fn answer_prompt(edit app: App, prompt: Prompt, key: Key, mods: Mods) -> Response {
  claim never uses App.drill

  // Ctrl-C, Ctrl-Z and Ctrl-L have to keep working, and so do the keys that scroll a dialog.
  if mods is :ctrl and key is :char('c' | 'z' | 'l') { return :passed_on }
  if prompt is :help | :scorecard and key is :page_up | :page_down { return :passed_on }

  match (prompt, key, mods) {
    (:question(question), _, _) if question.is_agreed_by(key, mods) => carry_out(edit app, question)
    (:help | :scorecard, :char('q'), :plain) => ask_or_carry_out(edit app, :quit)
    (:help, :char('s'), :plain) => {
      app.close_prompt()
      ask_or_carry_out(edit app, :leave(:new_season))
    }
    else => {
      app.close_prompt()
      :handled
    }
  }
}

fn handle_keys(edit app: App, key: Key, mods: Mods) -> Response {
  claim App.dig_well never called

  match (key, mods) {
    (:char('d' | ' '), :plain) => app.drill()
    (:char('v') | :tab, :plain) => app.switch_layer()
    (:char('w'), :plain) => app.propose_well()
    (:char('n'), :plain) => return ask_or_carry_out(edit app, :leave(:next_valley))
    (:char('s'), :plain) => return ask_or_carry_out(edit app, :leave(:new_season))
    (:char('r'), :plain) => return ask_or_carry_out(edit app, :leave(:start_over))
    (:char('t'), :plain) => app.open_scorecard()
    (:char('?'), :plain) => app.open_help()
    (:char('q'), :plain) => return ask_or_carry_out(edit app, :quit)
    else => {
      (direction, steps) = movement_for(key, mods) else return :passed_on
      app.move_rig(direction, steps)
    }
  }

  :handled
}

fn ask_or_carry_out(edit app: App, step: Question) -> Response {
  if app.ask(step) { :handled } else { carry_out(edit app, step) }
}

fn carry_out(edit app: App, step: Question) -> Response {
  match step {
    :dig_well => app.dig_well()
    :quit => return :quit
    :leave(exit) => app.leave(exit)
  }

  :handled
}

// Returns which way this key moves the rig, and by how many plots.
fn movement_for(key: Key, mods: Mods) -> (Direction, u8)? {
  for direction in Direction.all {
    (arrow, letter, capital) = movement_keys(direction)
    if mods is :plain and (key == arrow or key == :char(letter)) { return (direction, 1) }
    if (mods is :shift and key == arrow) or (mods is :plain and key == :char(capital)) {
      return (direction, long_move)
    }
  }

  none
}
