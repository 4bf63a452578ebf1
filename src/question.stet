// The questions that come before a step that can't be taken back: when each is asked, what it says,
// and which key agrees to it. Any other key cancels.
import extra/tui { Key, Mods }
import ./app { App, Exit }
import ./status

// Each is named for the step that it asks about.
pub type Question = dig_well | quit | leave(Exit)

// There's only one well, and the other keys may be slips: q is next to w, r is next to d and t, and
// n follows each of a season's first four wells.
pub fn Question.is_needed(self, app: App) -> Bool {
  match self {
    :dig_well => not app.is_well_dug()
    :quit => app.has_progress_to_lose()
    :leave(:start_over) => app.has_progress_to_lose() or app.is_finished_season()
    :leave(:next_valley | :new_season) => app.is_finished_season()
  }
}

// What the status line says.
pub fn Question.wording(self, app: App) -> Text {
  at_stake = if app.card.format is :season { "season" } else { "survey" }
  match self {
    :dig_well => "Dig the well here? {status.describe_water(app)}"
    :quit => "Quit and abandon this {at_stake}?"
    :leave(:start_over) if app.has_progress_to_lose() => "Start over and abandon this {at_stake}?"
    :leave(_) => "Leave this season and lose its scorecard?"
  }
}

// The key that agrees, and what the key hints say that it does.
table answer(question: Question) -> (Char, Str) {
  :dig_well            => ('y', "dig it and end the survey")
  :quit                => ('q', "quit")
  :leave(:start_over)  => ('r', "start over")
  :leave(:next_valley) => ('n', "next valley")
  :leave(:new_season)  => ('s', "new season")
}

// Esc and then a quick y arrive as Alt-y, which mustn't dig the well.
pub fn Question.is_agreed_by(self, key: Key, mods: Mods) -> Bool {
  mods is :plain and (key == :char(answer(self).0) or (self is :dig_well and key is :char('Y')))
}

pub fn Question.key_hints(self) -> Text {
  (letter, action) = answer(self)
  "{letter} {action}  any other key cancels"
}
