// Draws what stands on the map: the rig, and sites with their depths.
import extra/tui { Frame, Style }
import ./depth
import ./grid { Plot }
import ./map
import ./survey { Sample }

const label_style = Style { color: :rgb(255, 255, 255), background: :rgb(25, 25, 30) }

// This is reversed so that the rig stands out even where there are no colors.
const rig_style = Style { color: :rgb(255, 255, 255), background: :rgb(0, 0, 0), reverse: true }

pub const borehole = "●"
pub const well = "W"
pub const best_site = "★"

pub data Mark { symbol: Text, site: Sample }

// A column and a row of the frame.
type Cell = (Int, Int)

// In a small window, plots share cells. The rig's cell shows only the mark on its own plot, and any
// other cell shows the earliest.
pub fn draw(edit frame: Frame, marks: [Mark], rig: Plot) {
  (rig_column, rig_row) = map.cell_of(frame, rig)
  frame.put(rig_column - 1, rig_row, "[+]", rig_style)

  var marked = Set<Cell>()
  shown = marks
    .filter(mark => {
      mark.site.plot == rig or map.cell_of(frame, mark.site.plot) != (rig_column, rig_row)
    })
    .sorted_by(mark => mark.site.plot != rig)  // Its label gets the first choice of place.
    .filter(mark => marked.add(map.cell_of(frame, mark.site.plot)))
  for mark in shown {
    (column, row) = map.cell_of(frame, mark.site.plot)
    is_under_rig = row == rig_row and (column - rig_column).abs() <= 1
    frame.put(column, row, mark.symbol, if is_under_rig { rig_style } else { label_style })
  }

  var taken = marked.union(Set.of(span(rig_column - 1, rig_row, 3)))
  for mark in shown { draw_label(edit frame, mark.site, marked, edit taken) }
}

// A label goes in the first place where all of it fits and it can't be taken for another mark's, or
// else is left out. The status line still gives the depth when the rig is there.
fn draw_label(edit frame: Frame, site: Sample, marked: Set<Cell>, edit taken: Set<Cell>) {
  label = depth.in_meters(site.depth)
  width = label.size
  own = map.cell_of(frame, site.plot)
  for (across, down) in label_offsets(width) {
    (column, row) = (own.0 + across, own.1 + down)
    cells = span(column, row, width)
    has_room = cells.all(cell => is_inside(frame, cell))
      and span(column - 1, row, width + 2).all(cell => cell == own or not taken.has(cell))

    // Beside its mark, a label plainly belongs to that one, whatever is above or below.
    above_and_below = span(column, row - 1, width) + span(column, row + 1, width)
    is_clear = down == 0 or above_and_below.all(cell => cell == own or not marked.has(cell))
    if has_room and is_clear {
      frame.put(column, row, label, label_style)
      taken.extend(cells)
      return
    }
  }
}

// Where a label may start, from its mark: beside it if possible, or else above or below it.
fn label_offsets(width: Size) -> List<(Int, Int)> {
  above_or_below = [-1, 2 - width, 0, 1 - width].flat_map(across => [(across, -1), (across, 1)])
  [(1, 0), (-width, 0)] + above_or_below
}

fn span(column: Int, row: Int, width: Size) -> List<Cell> {
  List.filled_by(width, offset => (column + offset, row))
}

fn is_inside(frame: Frame, cell: Cell) -> Bool {
  0 <= cell.0 < frame.columns and 0 <= cell.1 < frame.rows
}
