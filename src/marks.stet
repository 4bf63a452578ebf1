// Draws what stands on the map: the rig, and sites with their depths.
import extra/tui { Frame, Style }
import ./depth
import ./grid { Plot }
import ./map
import ./survey { Sample }

const label_style = Style { color: :rgb(255, 255, 255), background: :rgb(25, 25, 30) }

// This is reversed so that the rig stands out even where there are no colors.
const rig_style = Style { color: :rgb(255, 255, 255), background: :rgb(0, 0, 0), reverse: true }

pub const borehole = "●"
pub const well = "W"
pub const best_site = "★"

pub data Mark { symbol: Text, site: Sample }

// Where marks share a cell, the earlier one is shown.
pub fn draw(edit frame: Frame, marks: [Mark], rig: Plot) {
  (rig_column, rig_row) = map.cell_of(frame, rig)
  frame.put(rig_column - 1, rig_row, "[+]", rig_style)

  var taken = Set.of(span(rig_column - 1, rig_row, 3))
  for mark in reverse marks {
    (column, row) = map.cell_of(frame, mark.site.plot)
    is_under_rig = row == rig_row and (column - rig_column).abs() <= 1
    frame.put(column, row, mark.symbol, if is_under_rig { rig_style } else { label_style })
    taken.add((column, row))
  }

  for mark in marks { draw_label(edit frame, mark.site, edit taken) }
}

// A label that was partly covered would read as another number, so it goes wherever all of it fits,
// or else is left out. The status line still gives the depth when the rig is there.
fn draw_label(edit frame: Frame, site: Sample, edit taken: Set<(Int, Int)>) {
  label = depth.in_meters(site.depth)
  (column, row) = map.cell_of(frame, site.plot)
  width = label.size
  for (across, down) in [(1, 0), (-width, 0), (-1, -1), (-1, 1), (2 - width, -1), (2 - width, 1)] {
    cells = span(column + across, row + down, width)
    if cells.all(cell => is_inside(frame, cell) and not taken.has(cell)) {
      frame.put(column + across, row + down, label, label_style)
      taken.extend(span(column + across - 1, row + down, width + 2))
      return
    }
  }
}

fn span(column: Int, row: Int, width: Size) -> List<(Int, Int)> {
  List.filled_by(width, offset => (column + offset, row))
}

fn is_inside(frame: Frame, cell: (Int, Int)) -> Bool {
  0 <= cell.0 < frame.columns and 0 <= cell.1 < frame.rows
}
