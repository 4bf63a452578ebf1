// The instructions, which are shown at the start and by the ? key.
import extra/term_ui as ui
import extra/tui { Style }
import ./depth
import ./game
import ./scorecard { Format }

const keys: List<(Text, Text)> = [
  ("arrows, hjkl", "move the rig (with Shift, it goes further)"),
  ("d, Space", "drill a test borehole"),
  ("v, Tab", "switch between estimated depth and uncertainty"),
  ("w", "dig the well, and see where the water really was"),
  ("r, s, t", "start over, start a season, or show the scorecard"),
]

// At 80 by 24, this just leaves the header and the last line showing.
pub fn show() {
  ui.dialog("help", "Where to Dig the Well", width: :fixed(74), gap: 1, () => {
    ui.text(
      "A village has paid for one well, and has ${game.budget} for test boreholes: "
        + "${game.price(:soil)} in soil, ${game.price(:gravel)} in gravel and "
        + "${game.price(:rock)} in rock. Find where the water is shallowest. "
        + "It lies {depth.shallowest / depth.per_meter} to {depth.deepest / depth.per_meter} m down, "
        + "and rises and falls smoothly. The ground says nothing about it. "
        + "The maps know only what you've drilled, and the truth is within their ± "
        + "about two times in three."
    )
    ui.text(
      "You score {scorecard.points_per_meter} for each meter that the well is shallower than "
        + "{scorecard.zero_points_depth / depth.per_meter} m, and 1 for each ${scorecard.dollars_per_point} left. "
        + "A season is {Format.season.villages} villages on one purse of ${Format.season.purse}, "
        + "and its money scores only after the last well."
    )
    ui.text(
      "A rival surveys every game, with its own purse and the same rules. "
        + "Once your well is dug, v shows its map. The higher total wins."
    )
    ui.column(() => for (key, action) in keys { ui.label("{key.pad_end(14)}{action}") })
    ui.label("Press any key to play, or q to quit.", style: Style { bold: true }, align: :center)
  })
}
