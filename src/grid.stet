// The valley is divided into square plots. Their number doesn't depend on the terminal's size, so
// resizing the window can't change a game.

pub const columns = 40
pub const rows = 20
pub const plot_count = columns * rows

pub type Column = Int where 0 <= it < columns
pub type Row = Int where 0 <= it < rows
pub data Plot { column: Column, row: Row }

pub const center = Plot { column: columns / 2, row: rows / 2 }

pub table Direction | across: Int | down: Int {
  north             | 0           | -1
  south             | 0           | 1
  west              | -1          | 0
  east              | 1           | 0
}

// Stops at the edge of the valley.
pub fn Plot.moved(self, direction: Direction, steps: u8) -> Plot {
  Plot {
    column: (@column + direction.across * steps).clamp(0, columns - 1),
    row: (@row + direction.down * steps).clamp(0, rows - 1),
  }
}

pub fn Plot.distance_to(self, other: Plot) -> F64 {
  across = other.column - @column
  down = other.row - @row
  F64(across * across + down * down).sqrt()
}

// Every plot, in reading order. A proof can't see a constant's value, so its type has to say that.
pub type AllPlots = List<Plot>
  where it.size == plot_count and every at in 0..it.size { it[at] == plot_at(at) }

pub const plots: AllPlots = List.filled_by(plot_count, at => plot_at(at))

fn plot_at(at: Size) -> Plot { Plot { column: at % columns, row: at / columns } }

fn Plot.index(self) -> Size { @row * columns + @column }

// A value for each plot.
pub type Grid<T> { pub readonly values: List<T> } where values.size == plot_count

pub fn Grid.of<T>(value_at: fn(Plot) -> T) -> Grid<T> {
  Grid { values: List.filled_by(plot_count, at => value_at(plot_at(at))) }
}

pub fn Grid.at<T: Copy>(self, plot: Plot) -> T { @values[plot.index()] }

pub fn Grid.map<T, R>(self, f: fn(T) -> R) -> Grid<R> { Grid { values: @values.map(f) } }

pub fn Grid.set<T>(edit self, plot: Plot, take value: T) { @values[plot.index()] = value }

// The other claims read grids by `at`, so this shows that no two plots share a value.
pub proof fn each_plot_has_its_own_value(plot: Plot) { claim Grid.of(own => own).at(plot) == plot }

test "a grid gives each plot its own value" {
  own = Grid.of(plot => plot)
  expect Set.of(plots).size == plot_count and plots.all(plot => own.at(plot) == plot)
}

expect center.distance_to(Plot { column: 23, row: 6 }) == 5.0
expect center.moved(:north, 1) == Plot { column: 20, row: 9 }
expect center.moved(:east, 5) == Plot { column: 25, row: 10 }
expect center.moved(:west, 99).moved(:south, 99) == Plot { column: 0, row: 19 }
