// towel-tracer LOTS TRANSFERS
//
// Loads a mill's records, and lets the user trace its lots until she quits.
import cli
import io
import screen_io { ScreenIo }
import system
import terminal
import extra/term_ui as ui
import extra/tui
import ./app { App }
import ./records
import ./view

// Files are only read, or saved under a name that's free.
claim never uses files except [io.read_text, io.save_new]

// Follows a towel mill's lots to find what several faulty cartons have in common.
data Options {
  lots: cli.File,       // a CSV file with the columns lot, stage, kg and customer
  transfers: cli.File,  // a CSV file with the columns from, to and kg
}

Options is cli.Cli { lots as "LOTS", transfers as "TRANSFERS" }

// How long the program has to finish after a signal such as SIGTERM.
const time_to_stop = 5s

const ui_options = ui.Options {
  theme: ui.Theme { inactive_selection: tui.Style { reverse: true } },
}

type Failure { message: LogLine }

fn read_file(path: Path) -> Text {
  io.read_text(path) catch e { fail Failure { message: "can't read {e}" } }
}

fn load(lots: Path, transfers: Path) -> App {
  loaded = records.read(read_file(lots), read_file(transfers)) catch records.Mistake(mistake) {
    file = match mistake.file {
      :lots => lots.display()
      :transfers => transfers.display()
    }

    fail Failure { message: "{file}, line {mistake.line}: {system.unquoted_line(mistake.message)}" }
  }

  App.new(loaded)
}

// Takes over the terminal, runs the view until it ends, and then puts the terminal back.
fn run_on_screen(edit app: App) -> ui.Ending {
  (ending, received) = terminal.full_screen(time_to_stop, screen => with ScreenIo = screen.io() {
    ui.run(edit app, ui_options, (edit draft, edit provider) => with ui.View = edit provider {
      view.show(edit draft)
    })
  })

  // If a signal stopped the program, it exits by that signal once main has returned.
  if received is some(signal) { Signals.exit_with_signal(signal) }
  ending
}

fn main() -> u8 {
  options = cli.read<Options>("towel-tracer") catch e { return cli.report(e) }
  var app = load(options.lots.path(), options.transfers.path()) catch failure {
    return io.report(1, "towel-tracer: {failure.message}")
  }

  ending = run_on_screen(edit app) catch e {
    return io.report(1, "towel-tracer: can't use the terminal: {e}")
  }

  match ending {
    :quit => 0
    :interrupted => 130  // as a shell reports Ctrl-C
  }
}
