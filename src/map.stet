// Draws the valley, stretched to fill a frame of any size.
import extra/tui { Frame, Style }
import ./grid { Grid, Plot }
import ./palette { Band, Paint, Rgb, Scale }
import ./valley { Ground }

// What the map's colors show. The values are in decimeters.
pub data Shading { scale: Scale, values: Grid<Int> }

pub table ground_symbol(ground: Ground) -> Str {
  :soil   => " "
  :gravel => "·"
  :rock   => "▲"
}

// With no shading, it shows the bare ground. It isn't given the game, so it can't peek at the
// water.
pub fn draw(edit frame: Frame, land: Grid<Ground>, shading: Shading?, paint: Paint) {
  for row in 0..frame.rows {
    for column in 0..frame.columns {
      ground = land.at(plot_of(frame, column, row))
      bands = shading.map(shown => shown.bands_at(frame, column, row))
      match paint {
        :in_color(contrast) => put_colored(edit frame, column, row, ground, bands, contrast)
        :in_shades => put_shaded(edit frame, column, row, ground, bands)
      }
    }
  }
}

// A cell is two pixels, one above the other.
type CellBands { scale: Scale, upper: Band, lower: Band }

// The ground's symbols go on every other cell, so that the contours show between them.
fn put_colored(
  edit frame: Frame,
  column: Int,
  row: Int,
  ground: Ground,
  bands: CellBands?,
  contrast: Int,
) {
  (upper, lower) = if bands is some(found) {
    (found.scale.color_of(found.upper), found.scale.color_of(found.lower))
  } else {
    (palette.ground_color(ground), palette.ground_color(ground))
  }

  if ground is not :soil and (column + row) % 2 == 0 {
    frame.put(
      column,
      row,
      ground_symbol(ground),
      upper.mixed_with(lower, 50).as_background(contrast),
    )
  } else if upper == lower {
    frame.put(column, row, " ", Style { background: upper.color() })
  } else {
    frame.put(column, row, "▀", Style { color: upper.color(), background: lower.color() })
  }
}

// Here a symbol leaves a hole in the shading, so there are fewer.
fn put_shaded(edit frame: Frame, column: Int, row: Int, ground: Ground, bands: CellBands?) {
  text = match bands {
    some(found) if ground is :soil or (column + 2 * row) % 4 != 0 => palette.shade_of(found.upper)
    else => ground_symbol(ground)
  }

  frame.put(column, row, text, Style {})
}

fn Shading.bands_at(self, frame: Frame, column: Int, row: Int) -> CellBands {
  CellBands {
    scale: @scale,
    upper: @band_at(frame, column, row, 0.25),
    lower: @band_at(frame, column, row, 0.75),
  }
}

// `down` is how far the point is below the top of the cell, from 0 to 1.
fn Shading.band_at(self, frame: Frame, column: Int, row: Int, down: F64) -> Band {
  x = (F64(column) + 0.5) * F64(grid.columns) / F64(frame.columns) - 0.5
  y = (F64(row) + down) * F64(grid.rows) / F64(frame.rows) - 0.5
  @scale.band_of(interpolate(@values, x, y))
}

// Blends the four nearest plots. Beyond the middle of an outermost plot, its value carries on.
fn interpolate(values: Grid<Int>, x: F64, y: F64) -> F64 {
  northwest = Plot {
    column: x.floor().to_int_clamped(0, grid.columns - 1),
    row: y.floor().to_int_clamped(0, grid.rows - 1),
  }

  across = max(x - F64(northwest.column), 0.0)
  down = max(y - F64(northwest.row), 0.0)
  north = blend_eastward(values, northwest, across)
  south = blend_eastward(values, northwest.moved(:south, 1), across)
  blend(north, south, down)
}

fn blend_eastward(values: Grid<Int>, west: Plot, share: F64) -> F64 {
  blend(F64(values.at(west)), F64(values.at(west.moved(:east, 1))), share)
}

fn blend(from: F64, to: F64, share: F64) -> F64 { from + (to - from) * share }

// Returns the plot that's under the middle of a cell.
fn plot_of(frame: Frame, column: Int, row: Int) -> Plot {
  Plot {
    column: (2 * column + 1) * grid.columns / (2 * frame.columns),
    row: (2 * row + 1) * grid.rows / (2 * frame.rows),
  }
}

// Returns the cell that's over the middle of a plot.
pub fn cell_of(frame: Frame, plot: Plot) -> (Int, Int) {
  (
    (2 * plot.column + 1) * frame.columns / (2 * grid.columns),
    (2 * plot.row + 1) * frame.rows / (2 * grid.rows),
  )
}
