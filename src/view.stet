// What the screen shows, and what each key does.
import extra/term_ui as ui
import extra/tui { Key, Style }
import ./app { App, Prompt }
import ./grid { Direction, Plot }
import ./help
import ./legend
import ./map { Shading }
import ./marks { Mark }
import ./palette { Paint }
import ./status
import ./survey

// How many plots the rig moves while Shift is held.
const long_move = 5

const muted = Style { dim: true }
const selected = Style { reverse: true, bold: true }

table movement_keys(direction: Direction) -> (Key, Char, Char) {
  :north => (:up, 'k', 'K')
  :south => (:down, 'j', 'J')
  :west  => (:left, 'h', 'H')
  :east  => (:right, 'l', 'L')
}

// This runs again after every key, so the state may change only inside a handler.
pub fn show(edit app: App, paint: Paint) {
  // Only the keys drill or dig, so nothing that draws can peek by trying that on a copy.
  claim never uses App.drill except [handle_keys]
  claim never uses App.dig_well except [answer_prompt]

  shading = shading_for(app)
  header(app)
  ui.canvas((edit frame) => {
    map.draw(edit frame, app.game.ground(), shading, paint)
    marks.draw(edit frame, marks_for(app), app.rig)
  })

  ui.canvas(
    height: :fixed(1),
    (edit frame) => legend.draw(edit frame, app.layer.scale, app.is_over(), paint),
  )
  is_news = app.notice is not none or app.prompt is not none
  ui.label(" {status.line(app)}", style: Style { bold: is_news })
  ui.row(gap: 2, padding: (1, 0), style: muted, () => {
    ui.label(key_hints(app), width: :fill)
    ui.label("Valley {app.valley_number}")
  })

  if app.prompt is some(:help) { help.show() }
  if app.prompt is some(prompt) { answer_prompt(edit app, prompt) } else { handle_keys(edit app) }
}

// Two games that differ only in water that wasn't drilled give the same things to draw. `show` and
// `header` should take all that they say about the water from these.
pub proof fn nothing_shown_peeks(app: App, other: App) {
  require app.looks_like(other)

  claim shading_for(app) == shading_for(other)
  claim marks_for(app) == marks_for(other)
  claim app.game.ground() == other.game.ground()
  claim app.layers() == other.layers()
  claim standing(app) == standing(other)
  claim status.line(app) == status.line(other)
  claim key_hints(app) == key_hints(other)
}

fn shading_for(app: App) -> Shading? {
  claim (result is none) == (app.layer is not :truth and app.game.boreholes.is_empty())
  claim if result is some(shading) {
    shading.scale == if app.layer is :uncertainty { :uncertainty } else { :depth }
  }

  // Each map is colored by its own numbers, and the estimates are made from the boreholes alone.
  claim if result is some(shading) and survey.estimate(app.game.boreholes) is some(estimates) {
    every plot: Plot {
      (if app.layer is :estimate { shading.values.at(plot) == estimates.at(plot).depth })
        and (if app.layer is :uncertainty {
          shading.values.at(plot) == estimates.at(plot).uncertainty
        })
    }
  }

  claim if result is some(shading) and app.layer is :truth {
    every plot: Plot { shading.values.at(plot) == app.game.land().water.at(plot) }
  }

  values = match app.layer {
    :estimate => (try app.estimates()).map(estimate => Int(estimate.depth))
    :uncertainty => (try app.estimates()).map(estimate => Int(estimate.uncertainty))
    :truth => (try app.game.outcome()).water.map(reading => Int(reading))
  }

  Shading { scale: app.layer.scale, values }
}

fn marks_for(app: App) -> List<Mark> {
  claim every mark in result { mark.site.depth == app.game.land().water.at(mark.site.plot) }
  claim if not app.is_over() {
    result == app.game.boreholes.map(site => Mark { symbol: marks.borehole, site })
  }

  boreholes = app.game.boreholes.map(site => Mark { symbol: marks.borehole, site })
  outcome = app.game.outcome() else return boreholes
  well = Mark { symbol: marks.well, site: outcome.well }
  best = Mark { symbol: marks.best_site, site: outcome.best }

  // A plot gets one mark, so that its depth isn't written twice.
  var seen = Set<Plot>()
  ([well, best] + boreholes).filter(mark => seen.add(mark.site.plot))
}

fn header(app: App) {
  ui.row(padding: (1, 0), () => {
    for layer in app.layers() {
      ui.label(" {layer.title} ", style: if layer == app.layer { selected } else { muted })
    }

    ui.label(standing(app), style: Style { bold: true }, align: :right, width: :fill)
  })
}

fn standing(app: App) -> Text {
  if app.game.outcome()?.score is some(score) {
    return "Score {score.total()}: {score.for_depth} depth + {score.for_money} money"
  }

  can_drill = grid.plots.any(plot => app.game.refusal(plot) is none)
  if can_drill { "${app.game.money} left" } else { "${app.game.money} left: time to dig the well" }
}

fn key_hints(app: App) -> Str {
  if app.prompt is some(:confirm_well) {
    return "y dig it and end the survey  any other key cancels"
  }

  if app.is_over() { return "arrows look  v maps  n next valley  ? help  q quit" }

  "arrows move  d drill  v maps  w dig well  ? help  q quit"
}

fn answer_prompt(edit app: App, prompt: Prompt) {
  // `show` lets this dig, so it mustn't draw.
  claim never uses ui.View except [ui.intercept_keys, ui.quit]

  ui.intercept_keys(event => {
    // Ctrl-C, Ctrl-Z and Ctrl-L have to keep working, and so do the keys that scroll the help.
    :key(key, mods) = event else return false
    if mods is :ctrl and key is :char('c' | 'z' | 'l') { return false }
    if prompt is :help and key is :page_up | :page_down { return false }

    // Esc and then a quick y arrive as Alt-y, which mustn't dig the well.
    match (prompt, key, mods) {
      (:confirm_well, :char('y' | 'Y'), :plain) => app.dig_well()
      (:help, :char('q'), :plain) => ui.quit()
      else => app.close_prompt()
    }

    true
  })
}

fn handle_keys(edit app: App) {
  // `show` lets this drill, so it mustn't draw, or try a borehole on a copy before the real one.
  claim never uses ui.View except [ui.is_pressed, ui.quit]
  claim App.drill.calls.size <= 1

  handle_movement(edit app)
  if ui.is_pressed(:char('d')) or ui.is_pressed(:char(' ')) { app.drill() }
  if ui.is_pressed(:char('v')) or ui.is_pressed(:tab) { app.switch_layer() }
  if ui.is_pressed(:char('w')) { app.propose_well() }
  if ui.is_pressed(:char('n')) { app.start_next_valley() }
  if ui.is_pressed(:char('?')) { app.open_help() }
  if ui.is_pressed(:char('q')) { ui.quit() }
}

fn handle_movement(edit app: App) {
  for direction in Direction.all {
    (arrow, letter, capital) = movement_keys(direction)
    if ui.is_pressed(arrow) or ui.is_pressed(:char(letter)) { app.move_rig(direction, 1) }
    if ui.is_pressed(arrow, mods: :shift) or ui.is_pressed(:char(capital)) {
      app.move_rig(direction, long_move)
    }
  }
}
