// tilegap STOCK PANEL [--pins FILE]
//
// Shows a damaged panel on the terminal, offers salvaged tiles for its gaps, and prints a pull list
// of those that were pinned.
import cli
import io
import screen_io { ScreenIo }
import system
import terminal
import extra/term_ui as ui
import ./app { App }
import ./board { Board }
import ./outline { Mistake }
import ./panel_file
import ./pull_list
import ./reread { Sources }
import ./saving { Saver }
import ./stock_file
import ./view

// Finds salvaged tiles that continue the pattern around a panel's gaps, and prints a pull list.
data Options {
  stock: cli.File,  // the salvaged tiles
  panel: cli.File,  // the damaged panel
  pins: cli.File?,  // keep the pins in this file, and carry on from it
}

Options is cli.Cli { stock as "STOCK", panel as "PANEL" }

type Failure { message: Text }

type State { app: App, saver: Saver? }

fn in_file(file: cli.File, mistake: Mistake) -> Failure {
  Failure { message: mistake.in_file(file.path().display()) }
}

fn read_text(file: cli.File) -> Text {
  io.read_text(file.path()) catch e { fail Failure { message: "{e.unquoted()}" } }
}

fn open_pins(file: cli.File, edit board: Board) -> Saver {
  {
    // A save replaces the file, and what's printed would then go to the old one, and be lost.
    if io.is_same_file(file.path(), "/dev/stdout") {
      fail Failure { message: "the pull list and the pins would go to one file" }
    }

    Saver.open(file.path(), edit board)
  } catch e {
    fail match e {
      Failure(failure) => failure
      Mistake(mistake) => in_file(file, mistake)
      io.Error(problem) => Failure { message: "{problem.unquoted()}" }
    }
  }
}

fn load(options: Options) -> (State, Sources) {
  (stock_text, panel_text) = (read_text(options.stock), read_text(options.panel))
  salvage = stock_file.read(stock_text) catch mistake { fail in_file(options.stock, mistake) }
  var palette = salvage.palette
  wall = panel_file.read(panel_text, edit palette, salvage.grid_size) catch mistake {
    fail in_file(options.panel, mistake)
  }

  var board = Board.new(wall, salvage.designs)
  saver = if options.pins is some(file) { open_pins(file, edit board) } else { none }
  sources = Sources { stock: options.stock.path(), panel: options.panel.path(), panel_text }
  (State { app: App.new(board, palette), saver }, sources)
}

// How long the program has to finish after a signal such as SIGTERM.
pub const time_to_stop = 5s

// Takes over the terminal, runs the view until it ends, and then puts the terminal back. The
// screen is shown even if standard output is redirected, which then gets only the pull list.
fn run_on_screen(edit state: State, sources: Sources) -> ui.Ending {
  (ending, received) = terminal.take_over_output(() => {
    terminal.full_screen(time_to_stop, screen => with ScreenIo = screen.io() {
      // The overview is nothing but color, and needs more than the basic 16.
      if terminal.palette(:output) is :plain | :no_color | :ansi16 { state.app.zoom = :close_up }

      // With the mouse left alone, text can be selected. Nothing uses Alt, so a key that follows
      // Esc quickly is still itself.
      options = ui.Options { uses_mouse: false, uses_alt: false }
      ended = ui.run(
        edit state,
        options,
        (edit draft, edit provider) => with ui.View = edit provider {
          view.show(edit draft.app, sources)
          saving.autosave(edit draft.saver, draft.app.board)
        },
      )

      // Until the terminal is given back, a second Ctrl-C can't end the program as it saves.
      if edit state.saver is some(saver) { as_cleanup(() => saver.finish(state.app)) }
      ended
    })
  })

  // If a signal stopped the program, it exits by that signal once main has returned. That mustn't
  // hide a failed save's exit code.
  if received is some(signal) and state.saver?.warning() is none {
    Signals.exit_with_signal(signal)
  }

  ending
}

// Whatever else has gone wrong, the closing message says what became of the pins.
fn State.failure(self, message: Str) -> Failure {
  about_pins = if @saver?.warning() is some(warning) { ", and {warning}" } else { "" }
  Failure { message: message + about_pins }
}

fn run(options: Options) -> u8 {
  // Only q prints, and what it prints is the pull list.
  claim before io.write_stdout(printed) {
    run_on_screen returned :quit and any pull_list.text(_) returned list { printed == list.bytes }
  }

  claim never uses Stdout except [run_on_screen, io.write_stdout]

  // Every write goes through the function that leaves other programs' files alone.
  claim never uses files except [files.read, saving.write]

  var (state, sources) = load(options)
  ending = run_on_screen(edit state, sources) catch e {
    fail state.failure("can't use the terminal: {e}")
  }

  // The output may go to a printer, so there's none after Ctrl-C.
  if ending is :quit {
    io.write_stdout(pull_list.text(state.app.board)) catch e {
      fail state.failure("can't print the pull list: {e}")
    }
  }

  if state.saver?.warning() is some(message) { fail Failure { message } }
  match ending {
    :quit => 0
    :interrupted => 130  // as a shell reports Ctrl-C
  }
}

fn main() -> u8 {
  options = cli.read<Options>("tilegap") catch e { return cli.report(e) }
  run(options) catch failure {
    io.report(1, "tilegap: {system.unquoted_line(failure.message)}")
  }
}
