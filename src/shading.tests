// A player steers by the colors, so these tests read whole screens, and compare each cell of the
// map with the number that it stands for. They use none of the code that chooses or places the
// colors.
import colors { ColorSupport }
import extra/tui { Color, Frame, Style }
import ./app { App, Layer }
import ./depth
import ./grid { Grid, Plot }
import ./palette { Paint }
import ./player { Side, keys_to, type_keys }
import ./survey
import ./valley { Valley }

// The legend has 32 steps, which start in its second column.
const step_count = 32

table decimeters_per_step(layer: Layer) -> Int {
  :estimate or :truth or :rival => 25
  :uncertainty                  => 10
}

data Cell { text: Text, style: Style }

fn cells_of(frame: Frame) -> List<List<Cell>> {
  frame.runs().map(runs => {
    var cells = runs.flat_map(run => {
      run.text.char_list().map(char => Cell { text: "{char}", style: run.style })
    })

    // The runs leave out the blanks at the end of a row.
    cells.grow_to(frame.columns, Cell { text: " ", style: Style {} })
    cells
  })
}

type Sites = List<Plot> where 1 <= it.size <= 8

// Drills at each of the sites that it can, and then shows the layer.
fn surveyed(land: Valley, sites: [Plot], layer: Layer) -> App {
  var app = App.in_valley(1, land)
  drilling = sites.map(site => "{keys_to(site)}d").join("")
  switching = match layer {
    :estimate => ""
    :uncertainty => "v"
    :truth => "wy"
    :rival => "wyv"
  }

  _ = type_keys(edit app, "{drilling}{switching}", size: (10, 5))
  app
}

fn numbers_for(land: Valley, app: App, layer: Layer) -> Grid<Int> {
  surveyor = if layer is :rival { app.rival else panic("the well is dug") } else { app.game }
  estimates = survey.estimate(surveyor.boreholes) else panic("there are boreholes")
  Grid.of(plot => match layer {
    :estimate | :rival => Int(estimates.at(plot).depth)
    :uncertainty => estimates.at(plot).uncertainty
    :truth => land.water.at(plot)
  })
}

// Lays `pixel_count` pixels along `plot_count` plots. Returns the plots whose middles are less than
// a plot from the middle of this pixel, with weights that add up to `2 * pixel_count`.
fn nearby(pixel: Int, pixel_count: Int, plot_count: Int) -> List<(Int, Int)> {
  middle = ((2 * pixel + 1) * plot_count).clamp(pixel_count, (2 * plot_count - 1) * pixel_count)
  weights = List.filled_by(plot_count, at => {
    (at, 2 * pixel_count - (middle - (2 * at + 1) * pixel_count).abs())
  })

  weights.filter(((_, weight)) => weight > 0)
}

// Returns the step of the legend that a pixel belongs to, by exact arithmetic. The map uses floats,
// so a blend of plots that's exactly on the line between two steps may be drawn as either.
fn steps_at(
  numbers: Grid<Int>,
  layer: Layer,
  across: [(Int, Int)],
  down: [(Int, Int)],
) -> List<Int> {
  var total = 0, step_size = 0
  for (column, column_weight) in across {
    for (row, row_weight) in down {
      total += numbers.at(Plot { column, row }) * column_weight * row_weight
      step_size += decimeters_per_step(layer) * column_weight * row_weight
    }
  }

  step = min(total / step_size, step_count - 1)
  is_blend = across.size > 1 or down.size > 1
  if is_blend and step > 0 and total == step * step_size { [step - 1, step] } else { [step] }
}

fn halfway(a: Color, b: Color) -> Color {
  (:rgb(red, green, blue), :rgb(to_red, to_green, to_blue)) = (a, b) else panic("the map is in RGB")
  :rgb(mean(red, to_red), mean(green, to_green), mean(blue, to_blue))
}

fn mean(from: Int, to: Int) -> u8 { u8(from + (to - from) / 2) }

// Says whether a cell shows these two steps of the legend, one above the other, on this ground.
fn shows(cell: Cell, legend: [Cell], upper: Int, lower: Int, symbol: Str, paint: Paint) -> Bool {
  if paint is :in_shades {
    return cell.text == palette.shade_of(upper) or (symbol != " " and cell.text == symbol)
  }

  (top, bottom) = (legend[1 + upper].style.background, legend[1 + lower].style.background)
  match cell.text {
    "▀" => cell.style.color == top and cell.style.background == bottom
    " " => cell.style.background == top and top == bottom
    else => cell.text == symbol and cell.style.background == halfway(top, bottom)
  }
}

fn is_mark(cell: Cell) -> Bool { "[+]●★W.0123456789".contains(cell.text) }

fn expect_true_colors(land: Valley, sites: [Plot], layer: Layer, size: (Int, Int), paint: Paint) {
  var app = surveyed(land, sites, layer)
  numbers = numbers_for(land, app, layer)
  screen = cells_of(type_keys(edit app, "", size, paint))

  // There's a header above the map, and the legend and two lines of text are below it.
  (width, height) = (size.0, size.1 - 4)
  legend = screen[1 + height]
  var marked = 0
  for row in 0..height {
    (top, bottom) = (nearby(2 * row, 2 * height, 20), nearby(2 * row + 1, 2 * height, 20))
    for column in 0..width {
      cell = screen[1 + row][column]
      if is_mark(cell) {
        marked += 1
        continue
      }

      across = nearby(column, width, 40)
      under = Plot { column: (2 * column + 1) * 20 / width, row: (2 * row + 1) * 10 / height }
      symbol = [" ", "·", "▲"][Int(land.ground.at(under))]
      expect steps_at(numbers, layer, across, top).any(upper => {
        steps_at(numbers, layer, across, bottom)
          .any(lower => { shows(cell, legend, upper, lower, symbol, paint) })
      })
    }
  }

  // The rig covers three cells, and each borehole, the well and the best site at most five.
  site_count = if layer is :rival and app.rival is some(theirs) {
    theirs.boreholes.size + 1
  } else {
    sites.size + 2
  }

  expect marked <= 3 + 5 * site_count
}

// At 40 by 14, each plot is exactly one pixel.
test "each plot has the color that the legend gives to its number, on every map" {
  sites = [Plot { column: 5, row: 3 }, Plot { column: 30, row: 8 }, Plot { column: 17, row: 16 }]
  size = each((40, 14), (80, 24), (133, 47))
  paint = each(Paint.in_color(35), :in_shades)
  expect_true_colors(valley.generate(7), sites, each(Layer.all), size, paint)
}

test "the colors are true in any valley and window, wherever the boreholes are" (
  number: u32,
  sites: Sites,
  extra_columns: Side,
  extra_rows: Side,
  support: ColorSupport,
) {
  set_time_limit(120s)
  land = valley.generate(number)
  size = (1 + step_count + extra_columns, 5 + extra_rows / 2)
  for layer in Layer.all {
    expect_true_colors(land, sites, layer, size, palette.paint_for(support))
  }
}

test "each of the legend's numbers starts at the step that it names" {
  layer = each(Layer.all)
  var app = surveyed(valley.generate(7), [grid.center], layer)
  legend = cells_of(type_keys(edit app, ""))[21]
  for step in 0..step_count by 8 {
    label = legend[1 + step..9 + step].map(cell => cell.text).join("")
    sign = if layer is :uncertainty { "±" } else { "" }
    expect label.trim_end() == "{sign}{step * decimeters_per_step(layer) / 10} m"
  }
}

test "with no colors, the legend has the map's shades between its numbers" {
  var app = surveyed(valley.generate(7), [grid.center], :estimate)
  legend = type_keys(edit app, "", paint: :in_shades).text().lines()[21].char_list()
  expect legend[1..=step_count] == "0 m███▓▓20 m▒▒▒▒40 m░░::60 m    ".char_list()
}

test "the rig stands on its plot, and the status line gives the numbers that the colors show" (
  number: u32,
  sites: Sites,
  plot: Plot,
  is_well_dug: Bool,
) {
  set_time_limit(120s)
  land = valley.generate(number)
  var app = surveyed(land, sites, if is_well_dug { :truth } else { :estimate })
  [guess, doubt, truth] = [Layer.estimate, :uncertainty, :truth].map(
    layer => depth.text(numbers_for(land, app, layer).at(plot))
  ) else panic("there are three maps")
  frame = type_keys(edit app, keys_to(plot))
  lead = if is_well_dug { "True depth {truth}, estimated" } else { "Estimated depth" }
  expect frame.text().lines()[22].contains("{lead} {guess} ± {doubt}.")
  expect cells_of(frame)[1 + plot.row][1 + 2 * plot.column].style.reverse
}
