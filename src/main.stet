// endings
//
// Drills Finnish noun endings on the terminal until the learner quits.
import cli
import io
import screen_io { ScreenIo }
import terminal
import extra/term_ui as ui
import ./drill { Drill }
import ./drill_view { DrillScreen }
import ./stock_text

// Drills Finnish noun endings.
data Options is cli.Cli {}

// How long the program has to finish after a signal such as SIGTERM.
const time_to_stop = 5s

// Takes over the terminal, runs the view until it ends, and then puts the terminal back.
fn run_on_screen(edit app: DrillScreen) -> ui.Ending {
  (ending, received) = terminal.full_screen(time_to_stop, screen => with ScreenIo = screen.io() {
    ui.run(edit app, (edit draft, edit provider) => with ui.View = edit provider {
      drill_view.show(edit draft)
    })
  })

  // If a signal stopped the program, it exits by that signal once main has returned.
  if received is some(signal) { Signals.exit_with_signal(signal) }
  ending
}

fn main() -> u8 {
  _ = cli.read<Options>("endings") catch e { return cli.report(e) }
  stock = stock_text.parse(stock_text.built_in()) catch _ { panic("the built-in stock loads") }
  var app = DrillScreen { drill: Drill.new(stock, Random.below(Int.max_value())) }
  ending = run_on_screen(edit app) catch e {
    return io.report(1, "endings: can't use the terminal: {e}")
  }

  match ending {
    :quit => 0
    :interrupted => 130  // as a shell reports Ctrl-C
  }
}
