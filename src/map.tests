import extra/tui { Color }
import ./fixtures { sloping_valley }

fn drawn(size: (Int, Int), shading: Shading?, paint: Paint = :in_color(35)) -> Frame {
  var frame = Frame.new(size)
  draw(edit frame, sloping_valley().ground, shading, paint)
  frame
}

fn backgrounds(frame: Frame, row: Int) -> List<Color> {
  frame.runs()[row].flat_map(run => List.filled(run.text.char_count(), run.style.background))
}

test "the map shows rock and gravel" {
  lines = drawn((80, 20), none).text().lines().map(line => "{line}")
  expect lines[0].count("▲") == 40 and lines[1].count("·") == 40 and lines[2].is_blank()
}

test "before the first borehole, each kind of ground has its own color" {
  frame = drawn((80, 20), none)
  for row, ground in [Ground.rock, :gravel, :soil] {
    expect backgrounds(frame, row) == List.filled(80, palette.ground_color(ground).color())
  }
}

test "with 16 colors, the ground's symbols are black or white, so that they can't vanish" {
  values = Grid.of(plot => plot.column * 800 / 39)
  shading = Shading { scale: each(Scale.all), values }
  frame = drawn((80, 20), shading, palette.paint_for(:ansi16))
  symbols = frame.runs()[0].filter(run => run.text.contains("▲"))
  expect symbols.size == 40
  expect symbols.all(run => run.style.color is :rgb(0, 0, 0) | :rgb(255, 255, 255))
}

test "shading fills the frame, and runs through every band in order" {
  values = Grid.of(plot => plot.column * 800 / 39)
  frame = drawn((200, 50), Shading { scale: :depth, values })
  var colors = backgrounds(frame, 49)
  expect colors.size == 200
  colors.dedup()
  expect colors == List.filled_by(palette.band_count, band => Scale.depth.color_of(band).color())
}

test "with no colors, the shading is drawn in shades, and the rock still shows" {
  values = Grid.of(plot => plot.column * 800 / 39)
  frame = drawn((80, 20), Shading { scale: :depth, values }, :in_shades)
  var shades = frame.text().lines()[10].char_list()
  shades.dedup()
  expect shades == "█▓▒░:".char_list() and frame.text().count("▲") == 20
}

test "interpolation keeps each plot's own value, and blends between plots" (plot: Plot) {
  values = Grid.of(each_plot => 10 * each_plot.column + 100 * each_plot.row)
  expect interpolate(values, F64(plot.column), F64(plot.row)) == F64(values.at(plot))
  expect interpolate(values, 1.5, 2.25) == 240.0
  expect interpolate(values, -0.4, 19.4) == 1900.0
}

test "a plot is drawn on its own ground, if there's a cell for each" (
  plot: Plot,
  extra_columns: u8,
  extra_rows: u8,
) {
  frame = Frame.new((grid.columns + Int(extra_columns), grid.rows + Int(extra_rows)))
  (column, row) = cell_of(frame, plot)
  expect plot_of(frame, column, row) == plot
}
