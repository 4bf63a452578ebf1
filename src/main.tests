// These tests run the real main on a fake terminal. Time is simulated, so waiting takes no time.
import sockets { FakeSignals }
import system { FakeEnv, FakeLog, FakeStdin, FakeStdout }
import unix { FakeTerminal }
import extra/tui

with Env = FakeEnv.new(),
  Log = FakeLog.new(),
  Signals = FakeSignals.new(),
  Stdin = FakeStdin { input: [], stays_open: true },
  Stdout, Console = FakeStdout.new(),
  Terminal = FakeTerminal.new()

// Returns what the terminal showed just before the program left its full screen.
fn last_frame() -> tui.Frame {
  var screen = tui.Pane.new(80, 24, 0)
  _ = screen.push(Stdout.out.cut_bytes("\x1b[?1049l").0)
  screen.frame(0)
}

fn last_screen() -> Text { last_frame().text() }

test "q quits, and the terminal is put back" {
  // If the q were lost, the program would rightly keep running.
  run_as_written()
  Stdin.after(1s, " l")
  Stdin.after(2s, "q")
  expect main() == 0 and Terminal.mode is :normal
  expect last_screen().contains("Plot 22,11")
}

test "the instructions come first, and q quits from them" {
  run_as_written()
  Stdin.after(1s, "q")
  expect main() == 0 and last_screen().contains("Press any key to play")
}

// Types the keys in valley 7, once the instructions are closed, and then one last key.
fn exit_code_after(keys: Str, last_key: Str) -> u8 {
  Env.arguments = ["--valley", "7"]
  Stdin.after(1s, " {keys}")
  Stdin.after(2s, last_key)
  main()
}

test "in the middle of a survey, it takes a second q to quit, even from the instructions" {
  run_as_written()
  (last_key, exit_code) = each(("q", 0), ("\x03", 130))
  expect exit_code_after(each("dq", "d?q"), last_key) == exit_code and Terminal.mode is :normal
  expect last_screen().contains("Quit and abandon this survey?")
  expect not last_screen().contains("Press any key")
}

test "one q quits before the first borehole, and after the well" {
  run_as_written()
  (keys, shown) = each(
    ("l", "Plot 22,11"),
    ("dHHdwy", "Your well is 9.1 m deep, and the best site is 8.8 m."),
    ("dwy?", "Press any key"),
    ("dwyn", "Valley 8"),
  )
  expect exit_code_after(keys, "q") == 0 and last_screen().contains(shown)
}

test "Ctrl-C isn't a success" {
  run_as_written()
  Stdin.after(1s, "\x03")
  expect main() == 130
}

test "the terminal is put back after SIGTERM" {
  run_as_written()  // If the signal were lost, the program would rightly keep running.
  Signals.after(1s, :term)
  _ = main()
  expect Terminal.mode is :normal and Signals.exit_signal == :term
}

test "it says so if there's no terminal" {
  Terminal.attached = false
  expect main() == 1 and Log.lines.any(line => line.contains("can't use the terminal"))
}

test "the map is drawn in shades only if there are no colors" {
  run_as_written()
  is_colorless = each(false, true)
  if is_colorless { Env.vars["NO_COLOR"] = "1" }
  Env.vars["TERM"] = "xterm-256color"
  Stdin.after(1s, " dv")
  Stdin.after(2s, "qq")
  expect main() == 0 and last_screen().contains("▒") == is_colorless
}

test "--valley chooses the valley" {
  run_as_written()
  Env.arguments = ["--valley", "7"]
  Stdin.after(1s, " HHd")
  Stdin.after(2s, "qq")
  expect main() == 0 and last_screen().contains("Valley 7")
  expect last_screen().contains("Water at 9.1 m")
}

test "--season starts a season" {
  run_as_written()
  Env.arguments = ["--season", "7"]
  Stdin.after(1s, " ")
  Stdin.after(2s, "q")
  expect main() == 0 and last_screen().contains("Valley 7")
  expect last_screen().contains("Village 1 of 5  $3000 left")
}

test "--season and --valley can't be given together" {
  run_as_written()
  Env.arguments = ["--season", "7", "--valley", "7"]
  expect main() == 2 and Stdout.out.is_empty()
  expect Log.lines.any(line => line.contains("--valley and --season can't be given together"))
}

test "without --valley, it's one of 100,000, at random" {
  run_as_written()
  Random.below.answer_next(4321)
  Stdin.after(1s, " q")
  expect main() == 0 and last_screen().contains("Valley 4321")
  expect Random.below(100_000) called
}

test "r keeps a random valley's number" {
  run_as_written()
  Random.below.answer_next(4321)
  Stdin.after(1s, " wyr")
  Stdin.after(2s, "q")
  expect main() == 0 and last_screen().contains("Valley 4321")
  expect last_screen().contains("$800 left") and Random.below.calls.size == 1
}

test "a valley's number has to be in range" {
  run_as_written()
  Env.arguments = [each("--valley", "--season"), each("-1", "4294967296", "wet")]
  expect main() == 2
}

// Returns the color of each of the legend's 32 steps, as a terminal of this kind is sent it.
fn legend_colors(term: Str, keys: Str) -> List<tui.Color> {
  Env.vars["TERM"] = term
  Stdin.after(1s, keys)
  Stdin.after(2s, "qq")
  expect main() == 0
  legend = last_frame().runs()[21]
  copy legend.flat_map(run => List.filled(run.text.char_count(), run.style.background))[1..=32]
}

test "with 16 colors, water at 28 m doesn't look like water at 12 m" {
  run_as_written()
  steps = legend_colors("xterm", " d")
  expect steps[280 / 25] != steps[120 / 25]
}

// The other tests read the colors in 24 bits, before they're rounded to those that a terminal has.
test "on every kind of terminal, each color of a map stands for one unbroken range of numbers" {
  run_as_written()
  (term, color_term, least) =
    each(("xterm", "", 5), ("xterm-256color", "", 16), ("xterm-256color", "truecolor", 32))
  Env.vars["COLORTERM"] = color_term
  var steps = legend_colors(term, each(" d", " dv"))
  steps.dedup()
  expect steps.size >= least
  for color in steps { expect steps.count(other => other == color) == 1 }
}
