// The sentence under the map, which says what just happened or what's under the rig.
import ./app { App }
import ./depth { Depth }
import ./game { Refusal }
import ./survey { Estimate }

pub fn line(app: App) -> Text {
  match app.notice {
    some(:struck(reading, expected)) => describe_strike(app, reading, expected)
    some(:refused(reason)) => describe_refusal(app, reason)
    none => describe_plot(app)
  }
}

fn describe_strike(app: App, reading: Depth, expected: Estimate?) -> Text {
  found = "Water at {depth.text(reading)}"
  guess = expected else return "{found}. Drill somewhere else to see which way it slopes."
  is_best = app.game.boreholes.count(borehole => borehole.depth <= reading) == 1
  "{found}, where the map said {estimate_text(guess)}.{if is_best { " Your best yet!" } else { "" }}"
}

fn describe_refusal(app: App, reason: Refusal) -> Text {
  match reason {
    :well_is_dug => "The well is dug, so the survey is over."
    :already_drilled => "You've already drilled here."
    :too_expensive => {
      "It costs ${app.game.price_at(app.rig)} to drill here, and you have ${app.game.money}."
    }
  }
}

fn describe_plot(app: App) -> Text {
  place = "Plot {app.rig.column + 1},{app.rig.row + 1}: {app.game.ground_at(app.rig).name}"
  if app.game.refusal(app.rig) is some(:already_drilled) {
    return "{place}, drilled. {describe_water(app)}"
  }

  "{place}, ${app.game.price_at(app.rig)} to drill. {describe_water(app)}"
}

// Says what's known of the water under the rig.
fn describe_water(app: App) -> Text {
  estimates = app.estimates() else return "No samples yet, so no estimate."
  "Water at {estimate_text(estimates.at(app.rig))}."
}

fn estimate_text(estimate: Estimate) -> Text {
  "{depth.text(estimate.depth)} ± {depth.text(estimate.uncertainty)}"
}
