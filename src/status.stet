// The sentence under the map, which says what just happened or what's under the rig.
import ./app { App }
import ./depth { Depth }
import ./game { Outcome, Refusal }
import ./survey { Estimate }

pub fn line(app: App) -> Text {
  if app.prompt is some(:question(question)) { return question.wording(app) }

  match app.notice {
    some(:struck(reading, expected)) => describe_strike(app, reading, expected)
    some(:well_dug) => describe_well(app.game.outcome() else panic("the well was just dug"))
    some(:refused(reason)) => describe_refusal(app, reason)
    some(:season_refused) => match app.card.format {
      :single => "You've drilled here, so dig the well before you start a season."
      :season => "You're already in a season."
    }
    none => describe_plot(app)
  }
}

fn describe_strike(app: App, reading: Depth, expected: Estimate?) -> Text {
  found = "Water at {depth.text(reading)}"
  guess = expected else return "{found}. Drill somewhere else to see which way it slopes."
  is_best = app.game.boreholes.count(borehole => borehole.depth <= reading) == 1
  "{found}, where the map said {estimate_text(guess)}.{if is_best { " Your best yet!" } else { "" }}"
}

fn describe_well(outcome: Outcome) -> Text {
  depths = "Your well is {depth.text(outcome.well.depth)} deep, and the best site is"
  "{verdict(outcome.well.depth - outcome.best.depth)} {depths} {depth.text(outcome.best.depth)}."
}

table verdict(decimeters_from_best: Int) -> Str {
  0         => "Perfect!"
  1..=20    => "The village rejoices!"
  21..=70   => "A good well."
  71..=150  => "It will do."
  151..=300 => "That's a long rope."
  else      => "A weary haul."
}

fn describe_refusal(app: App, reason: Refusal) -> Text {
  match reason {
    :well_is_dug => "The well is dug, so the survey is over."
    :already_drilled => "You've already drilled here."
    :too_expensive => {
      "It costs ${app.game.price_at(app.rig)} to drill here, and you have ${app.game.money}."
    }
  }
}

fn describe_plot(app: App) -> Text {
  place = "Plot {app.rig.column + 1},{app.rig.row + 1}: {app.game.ground_at(app.rig).name}"
  if app.layer is :rival { return "{place}. {describe_rival_estimate(app)}" }
  match app.game.refusal(app.rig) {
    some(:well_is_dug) => "{place}. {describe_water(app)}"
    some(:already_drilled) => "{place}, drilled. {describe_water(app)}"
    some(:too_expensive) | none => {
      "{place}, ${app.game.price_at(app.rig)} to drill. {describe_water(app)}"
    }
  }
}

// Says what's known of the water under the rig.
pub fn describe_water(app: App) -> Text {
  guess = app.estimates().map(estimates => estimate_text(estimates.at(app.rig)))
  truth = app.game.outcome().map(outcome => depth.text(outcome.water.at(app.rig)))
  match (truth, guess) {
    (none, none) => "No samples yet, so no estimate."
    (none, some(estimated)) => "Estimated depth {estimated}."
    (some(actual), none) => "True depth {actual}."
    (some(actual), some(estimated)) => "True depth {actual}, estimated {estimated}."
  }
}

fn describe_rival_estimate(app: App) -> Text {
  estimates = app.rival_estimates() else return "The rival took no samples."
  "The rival estimated {estimate_text(estimates.at(app.rig))}."
}

fn estimate_text(estimate: Estimate) -> Text {
  "{depth.text(estimate.depth)} ± {depth.text(estimate.uncertainty)}"
}
