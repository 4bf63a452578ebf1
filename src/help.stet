// The instructions, which are shown at the start and by the ? key.
import extra/term_ui as ui
import extra/tui { Style }
import ./depth
import ./game

const keys: List<(Text, Text)> = [
  ("arrows, hjkl", "move the rig (with Shift, it goes further)"),
  ("d, Space", "drill a test borehole"),
  ("v, Tab", "switch between estimated depth and uncertainty"),
  ("w", "dig the well, and see where the water really was"),
]

pub fn show() {
  ui.dialog("help", "Where to Dig the Well", width: :fixed(70), gap: 1, () => {
    ui.text(
      "The village has paid for one well, and has ${game.budget} for test boreholes. "
        + "Find where the water is shallowest. It rises and falls smoothly, "
        + "and rocky ground says nothing about it, but costs more to drill."
    )
    ui.text(
      "The maps know only what you've drilled, and the truth is within their ± "
        + "about two times in three. Probe near a good reading, or gamble on the unknown?"
    )
    ui.text(
      "You score {game.points_per_meter} for each meter that the well is shallower than "
        + "{depth.deepest / depth.per_meter} m, and 1 for each ${game.dollars_per_point} left."
    )
    ui.column(() => for (key, action) in keys { ui.label("{key.pad_end(14)}{action}") })
    ui.label("Press any key to play, or q to quit.", style: Style { bold: true }, align: :center)
  })
}
