// What's proved of every key, including those that are added later. Each function here makes the
// claims for one rule in NOTES.md, about a call of `press`. Nothing runs them.
//
// The claims spell out their own conditions, keys and wordings, and take none from question.stet,
// so that a slip there can't change both the code and its check.
part of keys

// Rule 1, for this game's water. Two games that look alike still do after the same key, unless it
// digs the well in both, or makes a borehole in both that finds different water. What the screen
// makes of them is `nothing_shown_peeks`, in view.stet.
pub fn no_key_peeks(edit app: App, edit other: App, key: Key, mods: Mods) -> (Response, Response) {
  proved require app.looks_like(other)

  claim app.looks_like(other)
    or (app.is_well_dug() and other.is_well_dug())
    or (has_drilled(old app, app)
      and has_drilled(old other, other)
      and app.game.boreholes.last() != other.game.boreholes.last())

  // Whether the game quits would be a hint too.
  claim result.0 == result.1

  (press(edit app, key, mods), press(edit other, key, mods))
}

// Rule 1, for the water that a key could find in a copy of the game, or make from a number.
pub fn no_key_peeks_at_a_copy(edit app: App, key: Key, mods: Mods) -> Response {
  claim App.drill.calls.size <= 1

  // All that comes of making a valley is settled beforehand, so there's nowhere to put a hint.
  claim if valley.generate called {
    result is :handled and exit_for(key, mods) is some(exit) and app.has_arrived_from(old app, exit)
  }

  press(edit app, key, mods)
}

// Rule 10. No key loses a survey, a season or a finished season's scorecard, unless it answers a
// question that says so.
pub fn no_key_loses_progress_unasked(edit app: App, key: Key, mods: Mods) -> Response {
  spec before = old app
  spec is_season = before.card.format is :season
  spec start_over_wording = if is_season {
    "Start over and abandon this season?"
  } else {
    "Start over and abandon this survey?"
  }

  spec agrees_to_start_over = is_plain('r', key, mods) and status.line(before) == start_over_wording

  claim if is_mid_survey(before) and not is_season and result is :quit {
    status.line(before) == "Quit and abandon this survey?"
  }

  claim if is_mid_survey(before) and not agrees_to_start_over {
    app.valley_number == before.valley_number
      and every borehole in before.game.boreholes { app.game.boreholes.has(borehole) }
  }

  claim if is_mid_season(before) and result is :quit {
    status.line(before) == "Quit and abandon this season?"
  }

  claim if is_mid_season(before) and not agrees_to_start_over {
    app.card.format is :season
      and app.card.villages.size >= before.card.villages.size
      and app.card.villages[..before.card.villages.size] == before.card.villages
  }

  claim if has_five_wells(before) and app.card != before.card {
    status.line(before) == "Leave this season and lose its scorecard?"
  }

  press(edit app, key, mods)
}

// Rule 13. Only a plain r starts over. It does so at its own question, or if there's nothing to
// lose, and it leaves an untouched game where this one began.
pub fn only_r_starts_over(edit app: App, key: Key, mods: Mods) -> Response {
  spec before = old app
  spec has_nothing_to_lose =
    not (is_mid_survey(before) or is_mid_season(before) or has_five_wells(before))
  spec starts_over = is_plain('r', key, mods)
    and (before.prompt is some(:question(:leave(:start_over)))
      or (before.prompt is none and has_nothing_to_lose))

  claim (App.leave(exit: :start_over) called) == starts_over
  claim if starts_over {
    app.is_at_start_of(before.first_valley(), Scorecard.new(before.card.format))
  }

  press(edit app, key, mods)
}

// The table of questions. Only its own key brings one up or agrees to it, and any other cancels.
pub fn each_question_has_its_own_key(edit app: App, key: Key, mods: Mods) -> Response {
  spec before = old app

  // A key that's left to the terminal, or to a dialog's scrolling, changes nothing.
  claim if result is :passed_on { app == before }

  claim if result is :quit { is_plain('q', key, mods) }
  claim if result is not :passed_on and app.prompt is some(:question(asked)) {
    brings_up(asked, key, mods)
  }

  claim if before.prompt is some(:question(:quit)) and is_plain('q', key, mods) { result is :quit }
  claim if before.prompt is some(:question(asked)) and not agrees_to(asked, key, mods) {
    result is :passed_on or (result is :handled and has_only_closed_prompt(before, app))
  }

  press(edit app, key, mods)
}

// Says that money has been spent in this valley, and that its well isn't dug yet.
spec fn is_mid_survey(app: App) -> Bool {
  app.game.money < app.game.starting_money and not app.is_well_dug()
}

// Holds from a season's first borehole or well until its fifth well.
spec fn is_mid_season(app: App) -> Bool {
  wells = app.card.villages.size
  app.card.format is :season and wells < 5 and (is_mid_survey(app) or wells > 0)
}

spec fn has_five_wells(app: App) -> Bool {
  app.card.format is :season and app.card.villages.size == 5
}

// Says that there's one more borehole, which is under the rig and has been paid for.
spec fn has_drilled(before: App, after: App) -> Bool {
  after.game.boreholes.size == before.game.boreholes.size + 1
    and after.game.boreholes.last()?.plot == before.rig
    and after.game.money < before.game.money
}

spec fn has_only_closed_prompt(before: App, after: App) -> Bool {
  after.prompt is none
    and (after.game, after.card, after.rig, after.layer, after.notice)
      == (before.game, before.card, before.rig, before.layer, before.notice)
}

spec fn is_plain(letter: Char, key: Key, mods: Mods) -> Bool {
  key == :char(letter) and mods is :plain
}

spec fn exit_for(key: Key, mods: Mods) -> Exit? {
  match (key, mods) {
    (:char('n'), :plain) => :next_valley
    (:char('r'), :plain) => :start_over
    (:char('s'), :plain) => :new_season
    else => none
  }
}

spec fn brings_up(question: Question, key: Key, mods: Mods) -> Bool {
  match question {
    :dig_well => is_plain('w', key, mods)
    :quit => is_plain('q', key, mods)
    :leave(exit) => exit_for(key, mods) == exit
  }
}

spec fn agrees_to(question: Question, key: Key, mods: Mods) -> Bool {
  if question is :dig_well { return is_plain('y', key, mods) or is_plain('Y', key, mods) }
  brings_up(question, key, mods)
}
