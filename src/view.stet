// What the screen shows, and what each key does.
import extra/term_ui as ui
import extra/tui { Key, Style }
import ./app { App, Layer }
import ./grid { Direction, Grid }
import ./legend
import ./map { Shading }
import ./marks { Mark }
import ./status

// How many plots the rig moves while Shift is held.
const long_move = 5

const muted = Style { dim: true }
const selected = Style { reverse: true, bold: true }

table movement_keys(direction: Direction) -> (Key, Char, Char) {
  :north => (:up, 'k', 'K')
  :south => (:down, 'j', 'J')
  :west  => (:left, 'h', 'H')
  :east  => (:right, 'l', 'L')
}

// This runs again after every key, so the state may change only inside a handler.
pub fn show(edit app: App) {
  shading = shading_for(app)
  header(app)
  ui.canvas((edit frame) => {
    map.draw(edit frame, app.game, shading)
    marks.draw(edit frame, marks_for(app), app.rig)
  })

  ui.canvas(height: :fixed(1), (edit frame) => legend.draw(edit frame, app.layer.scale))
  ui.label(" {status.line(app)}", style: Style { bold: app.notice is not none })
  ui.label(" arrows move  d drill  v switch map  q quit", style: muted)

  handle_movement(edit app)
  if ui.is_pressed(:char('d')) or ui.is_pressed(:char(' ')) { app.drill() }
  if ui.is_pressed(:char('v')) or ui.is_pressed(:tab) { app.switch_layer() }
  if ui.is_pressed(:char('q')) { ui.quit() }
}

fn shading_for(app: App) -> Shading? {
  estimates = try app.estimates()
  values = match app.layer {
    :estimate => Grid.of(plot => Int(estimates.at(plot).depth))
    :uncertainty => Grid.of(plot => Int(estimates.at(plot).uncertainty))
  }

  Shading { scale: app.layer.scale, values }
}

fn marks_for(app: App) -> List<Mark> { app.game.boreholes.map(site => Mark { symbol: "●", site }) }

fn header(app: App) {
  ui.row(padding: (1, 0), () => {
    for layer in Layer.all {
      ui.label(" {layer.title} ", style: if layer == app.layer { selected } else { muted })
    }

    ui.label("Valley {app.valley_number}", style: muted, align: :center, width: :fill)
    ui.label("${app.game.money} left", style: Style { bold: true })
  })
}

fn handle_movement(edit app: App) {
  for direction in Direction.all {
    (arrow, letter, capital) = movement_keys(direction)
    if ui.is_pressed(arrow) or ui.is_pressed(:char(letter)) { app.move_rig(direction, 1) }
    if ui.is_pressed(arrow, mods: :shift) or ui.is_pressed(:char(capital)) {
      app.move_rig(direction, long_move)
    }
  }
}
