// What the screen shows.
import random
import extra/term_ui as ui
import extra/tui { Style }
import ./app { App }
import ./game { Game }
import ./grid { Plot }
import ./help
import ./keys
import ./legend
import ./map { Shading }
import ./marks { Mark }
import ./palette { Paint }
import ./scorecard_view
import ./status
import ./survey
import ./valley

const muted = Style { dim: true }
const selected = Style { reverse: true, bold: true }

// This runs again after every key, so the state may change only inside a handler.
pub fn show(edit app: App, paint: Paint) {
  // Only the keys drill, dig or make a valley, so nothing else can peek by trying that on a copy.
  claim never uses Game.drill except [keys.press]
  claim never uses Game.dig_well except [keys.press]
  claim never uses valley.generate except [keys.press]
  claim never uses valley.generate except [App.leave]

  // There's no other way to get a valley's water from its number.
  claim never uses random.stream except [valley.generate]

  // `no_key_peeks` covers only what `keys.press` does, so a key can't be given a meaning here.
  claim never uses ui.is_pressed except [ui.dialog]
  claim never uses ui.on_event except [ui.dialog]
  claim before keys.press(pressed) { pressed == old app and keys.press never called }
  claim every keys.press(pressed) returned _ { app == pressed }
  claim if keys.press never called { app == old app }
  claim before ui.quit { keys.press returned :quit }

  draw(app, paint)
  ui.intercept_keys(event => {
    // Each key is handed over just as it was typed.
    claim before keys.press(_, sent, sent_mods) { event == :key(sent, sent_mods) }
    claim (keys.press called) == (event is :key(_, _))

    :key(key, mods) = event else return false
    response = keys.press(edit app, key, mods)
    if response is :quit { ui.quit() }
    response is not :passed_on
  })
}

fn draw(app: App, paint: Paint) {
  claim never uses keys.press
  claim never uses ui.intercept_keys

  shading = shading_for(app)
  header(app)
  ui.canvas((edit frame) => {
    map.draw(edit frame, app.game.ground(), shading, paint)
    marks.draw(edit frame, marks_for(app), app.rig)
  })

  ui.canvas(
    height: :fixed(1),
    (edit frame) => legend.draw(edit frame, app.layer, app.is_well_dug(), paint),
  )
  is_news = app.notice is not none or app.prompt is not none
  ui.label(" {status.line(app)}", style: Style { bold: is_news })
  footer(app)
  if app.prompt is some(:help) { help.show() }
  if app.prompt is some(:scorecard) { scorecard_view.show(app.card) }
}

// Two games that differ only in water that wasn't drilled give the same things to draw. `draw`,
// `header` and `footer` should take all that they say about the water from these.
pub proof fn nothing_shown_peeks(app: App, other: App) {
  require app.looks_like(other)

  claim shading_for(app) == shading_for(other)
  claim marks_for(app) == marks_for(other)
  claim app.game.ground() == other.game.ground()
  claim app.layers() == other.layers()
  claim money_and_score(app) == money_and_score(other)
  claim status.line(app) == status.line(other)
  claim app.card == other.card
  claim who_leads(app) == who_leads(other)
  claim key_hints(app) == key_hints(other)
}

fn shading_for(app: App) -> Shading? {
  claim (result is none) == match app.layer {
    :estimate | :uncertainty => app.game.boreholes.is_empty()
    :truth => false
    :rival => app.rival is some(theirs) and theirs.boreholes.is_empty()
  }

  claim if result is some(shading) {
    shading.scale == if app.layer is :uncertainty { :uncertainty } else { :depth }
  }

  // Each map is colored by its own numbers, and the estimates are made from the boreholes alone.
  claim if result is some(shading) and survey.estimate(app.game.boreholes) is some(estimates) {
    every plot: Plot {
      (if app.layer is :estimate { shading.values.at(plot) == estimates.at(plot).depth })
        and (if app.layer is :uncertainty {
          shading.values.at(plot) == estimates.at(plot).uncertainty
        })
    }
  }

  claim if result is some(shading) and app.layer is :truth {
    every plot: Plot { shading.values.at(plot) == app.game.land().water.at(plot) }
  }

  claim if result is some(shading) and app.layer is :rival {
    app.rival is some(theirs)
      and survey.estimate(theirs.boreholes) is some(estimates)
      and every plot: Plot { shading.values.at(plot) == estimates.at(plot).depth }
  }

  values = match app.layer {
    :estimate => (try app.estimates()).map(estimate => Int(estimate.depth))
    :uncertainty => (try app.estimates()).map(estimate => Int(estimate.uncertainty))
    :truth => (try app.game.outcome()).water.map(reading => Int(reading))
    :rival => (try app.rival_estimates()).map(estimate => Int(estimate.depth))
  }

  Shading { scale: app.layer.scale, values }
}

fn marks_for(app: App) -> List<Mark> {
  claim every mark in result { mark.site.depth == app.game.land().water.at(mark.site.plot) }
  claim if not app.is_well_dug() {
    result == app.game.boreholes.map(site => Mark { symbol: marks.borehole, site })
  }

  shown = if app.layer is :rival and app.rival is some(theirs) { theirs } else { app.game }
  boreholes = shown.boreholes.map(site => Mark { symbol: marks.borehole, site })
  outcome = shown.outcome() else return boreholes
  well = Mark { symbol: marks.well, site: outcome.well }
  best = Mark { symbol: marks.best_site, site: outcome.best }
  landmarks: List<Mark> = if app.layer is :rival { [well] } else { [well, best] }

  // A plot gets one mark, so that its depth isn't written twice.
  var seen = Set<Plot>()
  (landmarks + boreholes).filter(mark => seen.add(mark.site.plot))
}

fn header(app: App) {
  ui.row(padding: (1, 0), () => {
    for layer in app.layers() {
      ui.label(" {layer.title} ", style: if layer == app.layer { selected } else { muted })
    }

    ui.label(money_and_score(app), style: Style { bold: true }, align: :right, width: :fill)
  })
}

fn money_and_score(app: App) -> Text {
  if app.card.format is :season {
    village = "Village {app.village_number()} of {app.card.format.villages}"
    if not app.is_well_dug() { return "{village}  {money_left(app)}" }
    return "{village}  ${app.game.money}  Score {app.card.score(:player).total()}"
  }

  if not app.is_well_dug() { return money_left(app) }
  score = app.card.score(:player)
  "Score {score.total()}: {score.for_depth} depth + {score.for_money} money"
}

fn money_left(app: App) -> Text {
  can_drill = grid.plots.any(plot => app.game.refusal(plot) is none)
  if can_drill { "${app.game.money} left" } else { "${app.game.money} left: time to dig the well" }
}

fn footer(app: App) {
  ui.row(gap: 2, padding: (1, 0), () => {
    if who_leads(app) is some(text) { ui.label(text, style: Style { bold: true }) }
    ui.label(key_hints(app), style: muted, width: :fill)
    ui.label("Valley {app.valley_number}", style: muted)
  })
}

fn who_leads(app: App) -> Text? {
  if app.is_well_dug() { app.card.who_leads() } else { none }
}

pub fn key_hints(app: App) -> Text {
  if app.prompt is some(:question(question)) { return question.key_hints() }
  if app.card.is_finished() { return "v maps  t card  n next  r again  ? help  q quit" }
  if app.is_well_dug() { return "v maps  t card  n next  ? help  q quit" }
  if app.can_start_season() {
    return "arrows move  d drill  w dig well  s season  ? help  q quit"
  }

  "arrows move  d drill  v maps  w dig  t card  ? help  q quit"
}
