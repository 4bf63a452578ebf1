// The row that says what the map's colors and symbols mean.
import extra/tui { Frame, Style }
import ./app { Layer }
import ./depth
import ./game
import ./map
import ./marks
import ./palette { Paint, Scale }
import ./valley { Ground }

const bands_per_tick = 8

// A number that's cut short reads as another, so a label that doesn't fit is left out.
pub fn draw(edit frame: Frame, layer: Layer, is_well_dug: Bool, paint: Paint) {
  scale = layer.scale
  for band in 0..palette.band_count {
    tick = band / bands_per_tick * bands_per_tick
    label = tick_label(scale, tick).char_list()
    blank = if paint is :in_shades { palette.shade_of(band) } else { " " }
    fits = 1 + tick + label.size <= frame.columns
    text = if fits and label.get(band - tick) is some(char) { "{char}" } else { "{blank}" }
    frame.put(1 + band, 0, text, scale.color_of(band).as_background(100))
  }

  var column = palette.band_count + 3
  for label in symbol_labels(layer, is_well_dug) {
    width = label.char_count()
    if column + width <= frame.columns { frame.put(column, 0, label, Style {}) }
    column += width + 2
  }
}

fn symbol_labels(layer: Layer, is_well_dug: Bool) -> List<Text> {
  if not is_well_dug { return Ground.all.map(price_label) }
  if layer is :rival {
    return ["{marks.well} rival's well", "{marks.borehole} its borehole"]
  }

  ["{marks.well} your well", "{marks.best_site} best site", "{marks.borehole} borehole"]
}

fn tick_label(scale: Scale, band: palette.Band) -> Text {
  meters = scale.top * band / palette.band_count / depth.per_meter
  match scale {
    :depth => "{meters} m"
    :uncertainty => "±{meters} m"
  }
}

fn price_label(ground: Ground) -> Text {
  "{map.ground_symbol(ground)} {ground.name} ${game.price(ground)}"
}
