// These tests read the numbers on whole screens as a player would, and check that each one says
// what it seems to. They use none of the code that places them.
import random { Rng }
import extra/tui { Frame }
import ./app { App, Layer }
import ./depth { Depth }
import ./grid { Direction, Grid, Plot }
import ./player { Side, game_after, type_keys, whole_season }
import ./valley { Ground, Valley }

// A column and a row of the map.
type Cell = (Int, Int)

data Label { reading: Int, row: Int, first_column: Int, last_column: Int }

data ShownMap { symbols: Map<Cell, Char>, labels: List<Label> }

// There's a header above the map, and three rows below it.
fn read_map(frame: Frame) -> ShownMap {
  var symbols = Map<Cell, Char>(), labels = List<Label>()
  for row, line in frame.text().lines()[1..frame.rows - 3] {
    var digits = ""
    for column, char in "{line} ".char_list() {
      if char is '●' | 'W' | '★' { symbols[(column, row)] = char }
      if char is '0'..='9' | '.' {
        digits.push_char(char)
      } else if not digits.is_empty() {
        reading = digits.replace(".", "").to_int() else panic("a label has digits")
        labels.push(Label {
          reading,
          row,
          first_column: column - digits.size,
          last_column: column - 1,
        })

        digits.clear()
      }
    }
  }

  ShownMap { symbols, labels }
}

// A number belongs to the marks beside it, or if there are none, to those just above or below it.
fn ShownMap.owners_of(self, label: Label) -> List<Cell> {
  beside = @symbols.keys().filter(((column, row)) => {
    row == label.row and (column == label.first_column - 1 or column == label.last_column + 1)
  })

  if not beside.is_empty() { return beside }
  @symbols.keys().filter(((column, row)) => {
    (row - label.row).abs() == 1 and label.first_column <= column <= label.last_column
  })
}

fn cell_over(plot: Plot, frame: Frame) -> Cell {
  ((2 * plot.column + 1) * frame.columns / 80, (2 * plot.row + 1) * (frame.rows - 4) / 40)
}

// A number says which plot it came from. There are more plots than depths, but two plots share one
// only if they're 18 rows apart.
fn numbered_valley(best_site: Plot) -> Valley {
  Valley {
    ground: Grid.of(_ => Ground.soil),
    water: Grid.of(plot => {
      offset = plot.column - best_site.column + 40 * (plot.row - best_site.row)
      Depth(if offset == 0 { 40 } else { 41 + (offset - 1).floor_mod(720) })
    }),
  }
}

// The plots that have a mark, and the symbol that each should have.
fn sites_of(app: App, best_site: Plot) -> Map<Plot, Char> {
  surveyor = if app.layer is :rival { app.rival else panic("the well is dug") } else { app.game }
  var sites = Map.of(surveyor.boreholes, borehole => (borehole.plot, '●'))
  if surveyor.well is some(well) {
    if app.layer is not :rival { sites[best_site] = '★' }
    sites[well] = 'W'
  }

  sites
}

fn expect_true_marks(land: Valley, app: App, frame: Frame) {
  shown = read_map(frame)
  sites = sites_of(app, land.best_site())

  // The status line is about the plot under the rig, so the map has to agree with it.
  middle = cell_over(app.rig, frame)
  expect frame.text().lines()[1 + middle.1].char_list()[middle.0] == (sites.get(app.rig) else '+')

  in_sight = sites.keys().filter(plot => plot == app.rig or cell_over(plot, frame) != middle)
  expect Set.of(shown.symbols.keys()) == Set.of(in_sight.map(plot => cell_over(plot, frame)))

  var labeled = Set<Cell>()
  for label in shown.labels {
    [cell] = shown.owners_of(label) else panic("a number belongs to just one mark")
    plot = in_sight.first_where(
      site => cell_over(site, frame) == cell and land.water.at(site) == label.reading
    ) else panic("no site in that mark's cell has this depth")
    expect shown.symbols[cell] == sites[plot] and labeled.add(cell)
  }
}

fn move_to(edit app: App, plot: Plot) {
  app.move_rig(:west, 255)
  app.move_rig(:north, 255)
  app.move_rig(:east, u8(plot.column))
  app.move_rig(:south, u8(plot.row))
}

// Returns eight plots, all within a few of each other, so that their marks compete for room.
fn crowd_at(corner: Plot, edit rng: Rng) -> List<Plot> {
  List.filled_by(8, _ => corner.moved(:east, u8(rng.below(6))).moved(:south, u8(rng.below(4))))
}

test "every site in sight is marked, and each number on the map reads as the depth at its own mark" (
  corner: Plot,
  seed: u32,
  width: Side,
  height: Side,
) {
  set_time_limit(120s)
  var rng = random.new(seed)
  (sites, visits) = (crowd_at(corner, edit rng), crowd_at(corner, edit rng))
  land = numbered_valley(best_site: visits[0])

  var app = App.in_valley(1, land)
  for at, plot in sites + visits {
    move_to(edit app, plot)
    if at < 7 { app.drill() }
    if at == 7 { _ = type_keys(edit app, "wy") }
    for size in [(80, 24), (1 + width, 5 + height / 2)] {
      frame = type_keys(edit app, "", size)
      expect_true_marks(land, app, frame)
    }
  }
}

test "the Rival map marks the rival's sites with their depths, and none of the player's" (
  best_site: Plot,
  rig: Plot,
) {
  land = numbered_valley(best_site)
  var app = App.in_valley(1, land)
  _ = type_keys(edit app, "dKdLwyv")
  move_to(edit app, rig)
  frame = type_keys(edit app, "")
  expect app.layer is :rival
  expect_true_marks(land, app, frame)
}

test "in any window and on every map, the rig's middle shows only its own plot's mark" (
  best_site: Plot,
  width: Side,
  height: Side,
) {
  set_time_limit(120s)
  land = numbered_valley(best_site)
  var app = App.in_valley(1, land)
  _ = type_keys(edit app, "dkdLwy", size: (1, 1))
  for _ in Layer.all {
    app.switch_layer()
    for site in sites_of(app, best_site).keys().last_items(4) {
      for direction in Direction.all {
        move_to(edit app, site.moved(direction, 1))
        frame = type_keys(edit app, "", size: (1 + width, 5 + height / 4))
        expect_true_marks(land, app, frame)
      }
    }
  }
}

test "marks that are well apart all have their depths, wherever the rig is" (rig: Plot) {
  land = numbered_valley(Plot { column: 39, row: 19 })
  var app = App.in_valley(1, land)
  for (column, row) in [(0, 0), (39, 0), (0, 19), (10, 10), (30, 10)] {
    move_to(edit app, Plot { column, row })
    app.drill()
  }

  move_to(edit app, grid.center)
  _ = type_keys(edit app, "wy")
  move_to(edit app, rig)
  frame = type_keys(edit app, "")
  expect_true_marks(land, app, frame)
  expect read_map(frame).labels.size == 7
}

// A number that ends in an ellipsis is plainly cut short, so it's left out.
fn whole_numbers_in(line: Str) -> List<Text> {
  var numbers = List<Text>(), digits = ""
  for char in "{line} ".char_list() {
    if char is '0'..='9' | '.' {
      digits.push_char(char)
      continue
    }

    number = digits.trim_chars(".")
    if not number.is_empty() and char != '…' { numbers.push("{number}") }
    digits.clear()
  }

  numbers
}

test "no window is so narrow that a number outside the map turns into another" {
  var app = App.in_valley(12_345, numbered_valley(best_site: Plot { column: 3, row: 3 }))
  _ = type_keys(edit app, each("", "d", "dLd", "dLv", "dLw", "dLwy", "dLwyl", "dLwyv", "dLwyvvv"))
  expect_no_cut_numbers(edit app)
}

test "nor is one so narrow that a season's purse, score or lead turns into another" {
  var app = game_after(7, :season, each("d", "dwy", "dwynwy", whole_season))
  expect_no_cut_numbers(edit app)
}

fn expect_no_cut_numbers(edit app: App) {
  wide = type_keys(edit app, "", size: (200, 5)).text()
  for width in 1..=80 {
    narrow = type_keys(edit app, "", size: (width, 5)).text()
    for row, line in narrow.lines() {
      if row == 1 { continue }  // the map
      for number in whole_numbers_in(line) {
        expect whole_numbers_in(wide.lines()[row]).has(number)
      }
    }
  }
}
