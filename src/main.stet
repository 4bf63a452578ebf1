// well
//
// Where to Dig the Well: a game of finding groundwater on a small budget.
import cli
import io
import screen_io { ScreenIo }
import terminal
import extra/term_ui as ui
import ./app { App }
import ./palette
import ./view

// Drill a few test boreholes, and then choose where to dig the village's well.
data Options {
  valley: u32?,  // play valley N, and not a random one
  season: u32?,  // play a season of five villages, starting at valley N
} where valley is none or season is none, "--valley and --season can't be given together"

Options is cli.Cli { valley as "--valley N", season as "--season N" }

// A random valley has a number that's short enough to pass on to a friend.
const random_valley_count = 100_000

// How long the program has to finish after a signal such as SIGTERM.
const time_to_stop = 5s

// Takes over the terminal, runs the view until it ends, and then puts the terminal back.
fn run_on_screen(edit app: App) -> ui.Ending {
  (ending, received) = terminal.full_screen(time_to_stop, screen => with ScreenIo = screen.io() {
    paint = palette.paint_for(ScreenIo.palette())
    ui.run(edit app, (edit draft, edit provider) => with ui.View = edit provider {
      view.show(edit draft, paint)
    })
  })

  // If a signal stopped the program, it exits by that signal once main has returned.
  if received is some(signal) { Signals.exit_with_signal(signal) }
  ending
}

fn main() -> u8 {
  options = cli.read<Options>("well") catch e { return cli.report(e) }
  var app = match options.season {
    some(first) => App.new(first, :season)
    none => App.new(options.valley else u32(Random.below(random_valley_count)))
  }

  app.open_help()
  ending = run_on_screen(edit app) catch e {
    return io.report(1, "well: can't use the terminal: {e}")
  }

  match ending {
    :quit => 0
    :interrupted => 130  // as a shell reports Ctrl-C
  }
}
