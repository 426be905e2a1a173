// tilegap STOCK PANEL
//
// Shows a damaged panel on the terminal, offers salvaged tiles for its gaps, and prints a pull list
// of those that were pinned.
import cli
import io
import screen_io { ScreenIo }
import system
import terminal
import extra/term_ui as ui
import ./app { App }
import ./board { Board }
import ./outline { Mistake }
import ./panel_file
import ./pull_list
import ./stock_file
import ./view

// Finds salvaged tiles that continue the pattern around a panel's gaps, and prints a pull list.
data Options {
  stock: cli.File,  // the salvaged tiles
  panel: cli.File,  // the damaged panel
}

Options is cli.Cli { stock as "STOCK", panel as "PANEL" }

type Failure { message: Text }

fn in_file(file: cli.File, mistake: Mistake) -> Failure {
  line = if mistake.line_number is some(number) { ":{number}" } else { "" }
  Failure { message: "{file.path().display()}{line}: {mistake.message}" }
}

fn read_text(file: cli.File) -> Text {
  io.read_text(file.path()) catch e { fail Failure { message: "{e.unquoted()}" } }
}

fn load(options: Options) -> App {
  (stock_text, panel_text) = (read_text(options.stock), read_text(options.panel))
  salvage = stock_file.read(stock_text) catch mistake { fail in_file(options.stock, mistake) }
  var palette = salvage.palette
  wall = panel_file.read(panel_text, edit palette, salvage.grid_size) catch mistake {
    fail in_file(options.panel, mistake)
  }

  App.new(Board.new(wall, salvage.designs), palette)
}

// How long the program has to finish after a signal such as SIGTERM.
const time_to_stop = 5s

// Takes over the terminal, runs the view until it ends, and then puts the terminal back. The
// screen is shown even if standard output is redirected, which then gets only the pull list.
fn run_on_screen(edit app: App) -> ui.Ending {
  (ending, received) = terminal.take_over_output(() => {
    terminal.full_screen(time_to_stop, screen => with ScreenIo = screen.io() {
      // The overview is nothing but color, and needs more than the basic 16.
      if terminal.palette(:output) is :plain | :no_color | :ansi16 { app.zoom = :close_up }

      // With the mouse left alone, text can be selected. Nothing uses Alt, so a key that follows
      // Esc quickly is still itself.
      options = ui.Options { uses_mouse: false, uses_alt: false }
      ui.run(edit app, options, (edit draft, edit provider) => with ui.View = edit provider {
        view.show(edit draft)
      })
    })
  })

  // If a signal stopped the program, it exits by that signal once main has returned.
  if received is some(signal) { Signals.exit_with_signal(signal) }
  ending
}

fn run(options: Options) -> u8 {
  var app = load(options)
  ending = run_on_screen(edit app) catch e {
    fail Failure { message: "can't use the terminal: {e}" }
  }

  // The output may go to a printer, so there's none after Ctrl-C. A shell reports that as 130.
  if ending is :interrupted { return 130 }
  io.write_stdout(pull_list.text(app.board)) catch e {
    fail Failure { message: "can't print the pull list: {e}" }
  }

  0
}

fn main() -> u8 {
  options = cli.read<Options>("tilegap") catch e { return cli.report(e) }
  run(options) catch failure {
    io.report(1, "tilegap: {system.unquoted_line(failure.message)}")
  }
}
