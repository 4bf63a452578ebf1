// The row that says what the map's colors and symbols mean.
import extra/tui { Frame, Style }
import ./depth
import ./game
import ./map
import ./marks
import ./palette { Paint, Scale }
import ./valley { Ground }

const bands_per_tick = 8

pub fn draw(edit frame: Frame, scale: Scale, is_over: Bool, paint: Paint) {
  for band in 0..palette.band_count {
    tick = band / bands_per_tick * bands_per_tick
    label = tick_label(scale, tick).char_list()
    blank = if paint is :in_shades { palette.shade_of(band) } else { " " }
    text = if label.get(band - tick) is some(char) { "{char}" } else { "{blank}" }
    frame.put(1 + band, 0, text, scale.color_of(band).as_background(100))
  }

  symbols = if is_over {
    "{marks.well} your well  {marks.best_site} best site  {marks.borehole} borehole"
  } else {
    Ground.all.map(price_label).join("  ")
  }

  frame.put(palette.band_count + 3, 0, symbols, Style {})
}

fn tick_label(scale: Scale, band: palette.Band) -> Text {
  meters = scale.top * band / palette.band_count / depth.per_meter
  match scale {
    :depth => "{meters} m"
    :uncertainty => "±{meters} m"
  }
}

fn price_label(ground: Ground) -> Text {
  "{map.ground_symbol(ground)} {ground.name} ${game.price(ground)}"
}
