// Plays a single valley and then a season in the built program, PROGRAM, on an ordinary terminal
// and on a huge one. Then it starts the season over, after its last well and in the middle.
import exec
import net
import settings
import tasks
import extra/tui

// Plays the program's output on `screen`, which is a terminal emulator, until that shows `text`.
fn wait_for(terminal: net.Conn, edit screen: tui.Pane, text: Str) {
  while not screen.frame(0).text().contains(text) {
    output = tasks.limit_waits(10s, () => terminal.next()) catch _ { none }
    _ = screen.push(output else panic("it didn't show {text}, but {screen.frame(0).text()}"))
  }
}

// Each step is the keys to type, and what the screen should then show in any valley.
const steps: List<(Text, Text)> = [
  ("", "Press any key"),
  (" ", "Plot 21,11"),
  ("HHd", "to see which way it slopes"),
  ("LLLLd", "where the map said"),
  ("v", "±24 m"),
  ("HHHHw", "± 0.0 m."),
  ("y", "and the best site is"),
  ("n", "$800 left"),
  ("s", "Village 1 of 5  $3000 left"),
  // This tries more plots than the purse can pay for.
  ("HHHH{"dl".repeat(39)}w", "Dig the well here?"),
  ("yv", "The rival estimated"),
  ("nq", "Quit and abandon this season?"),
  ("ywynwynwynwy", "r again"),
  ("t", "Points for money"),
  (" n", "Leave this season and lose its scorecard?"),
  ("rr", "r start over  any other key cancels"),  // The first r only cancels.
  ("r", "Village 1 of 5  $3000 left"),
  ("HHHH{"dl".repeat(39)}wynr", "Start over and abandon this season?"),
  ("r", "Village 1 of 5  $3000 left"),
]

fn play(columns: tui.Dimension, rows: tui.Dimension) {
  program = settings.program("PROGRAM") else panic("PROGRAM isn't set")
  options = exec.Start {
    input: :terminal,
    output: :terminal,
    rows: u16(rows),
    columns: u16(columns),
    input_permit: exec.any_input(),
  }

  :started(child) = exec.start(program, options) else panic("it didn't start")
  terminal = Exec.stream(child, :input) else panic("it has no terminal")
  var screen = tui.Pane.new(columns, rows, 0)
  for (keys, expected) in steps {
    terminal.add(keys.bytes)
    wait_for(terminal, edit screen, expected)
  }

  terminal.add("q".bytes)

  // Read to the end, since it can't end while the terminal's buffer is full.
  while tasks.limit_waits(10s, () => terminal.next()) is not none {}
  if not exec.wait_for_end(child) is :exited(0) { panic("it didn't end cleanly") }
}

fn main() {
  play(80, 24)
  play(400, 120)
}
