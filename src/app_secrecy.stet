// Proves that no step before the well lets the hidden water into what the player sees. Nothing runs
// this. The rest of the proof is `nothing_shown_peeks`, in view.stet.
part of app

// Every step but `dig_well`.
pub type Step =
  | move_rig(Direction, u8)
  | switch_layer
  | drill
  | propose_well
  | open_help
  | close_prompt
  | start_next_valley

fn take_step(edit app: App, step: Step) {
  match step {
    :move_rig(direction, steps) => app.move_rig(direction, steps)
    :switch_layer => app.switch_layer()
    :drill => app.drill()
    :propose_well => app.propose_well()
    :open_help => app.open_help()
    :close_prompt => app.close_prompt()
    :start_next_valley => app.start_next_valley()
  }
}

// Two games that look alike still do after the same step, unless it makes a borehole that finds
// different water in each.
pub fn no_step_peeks(edit app: App, edit other: App, step: Step) {
  proved require app.looks_like(other)

  spec rig = old app.rig
  spec makes_borehole = step is :drill and (old app.game).refusal(rig) is none
  spec water_differs = (old app.game).land().water.at(rig) != (old other.game).land().water.at(rig)
  claim app.looks_like(other) or (makes_borehole and water_differs)

  take_step(edit app, step)
  take_step(edit other, step)
}
