// endings [--only NAMES] [FILE]
//
// Drills Finnish noun endings on the terminal until the learner quits.
import cli
import io
import screen_io { ScreenIo }
import settings
import system
import terminal
import extra/term_ui as ui
import ./choice
import ./stock_file { Location, StockFile }
import ./view { App }

// Drills Finnish noun endings.
data Options {
  file: cli.File?,   // the stock to use, in place of the one in your config folder
  only: List<Text>,  // drill only these endings, as in --only inessive,elative
}

Options is cli.Cli { file as "FILE", only as "--only NAMES" }

// Only a save can write a file, so its claims cover every edit.
claim never uses files except [StockFile.open, StockFile.reload, StockFile.save]

// How long the program has to finish after a signal such as SIGTERM.
const time_to_stop = 5s

// Takes over the terminal, runs the view until it ends, and then puts the terminal back.
fn run_on_screen(edit app: App) -> ui.Ending {
  (ending, received) = terminal.full_screen(time_to_stop, screen => with ScreenIo = screen.io() {
    ui.run(edit app, (edit draft, edit provider) => with ui.View = edit provider {
      view.show(edit draft)
    })
  })

  // If a signal stopped the program, it exits by that signal once main has returned.
  if received is some(signal) { Signals.exit_with_signal(signal) }
  ending
}

fn stock_location(options: Options) -> Location {
  if options.file is some(file) { return :named(file.path()) }
  folder = settings.path("XDG_CONFIG_HOME/finnish-endings")
    else settings.path("HOME/.config/finnish-endings")
    else fail settings.invalid("HOME", "it isn't set, so name a file for the stock")
  :config_folder(folder)
}

fn main() -> u8 {
  options = cli.read<Options>("endings") catch e { return cli.report(e) }
  location = stock_location(options) catch e { return io.report(2, "endings: {e}") }
  file = StockFile.open(location) catch e {
    return io.report(1, "endings: {system.unquoted_line(e.message)}")
  }

  chosen = choice.parse(options.only, file.stock.grammar) catch e {
    return io.report(2, "endings: --only: {system.unquoted_line(e.message)}")
  }

  var app = App.new(file, Random.below(Int.max_value()), chosen)
  ending = run_on_screen(edit app) catch e {
    return io.report(1, "endings: can't use the terminal: {e}")
  }

  match ending {
    :quit => 0
    :interrupted => 130  // as a shell reports Ctrl-C
  }
}
