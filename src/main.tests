// These tests run the real main on a simulated machine, with the files in samples/.
import extra/tui
import server/scenarios { HostProcess, becomes_true, run_command, start_command, write_file }

const sample_stock: [u8] = embed "../samples/stock.txt"
const sample_panel: [u8] = embed "../samples/panel.txt"

fn with_samples(steps: fn()) {
  scenarios.run(main, autostart: false, () => {
    write_file("stock.txt", sample_stock)
    write_file("panel.txt", sample_panel)
    steps()
  })
}

fn screen(program: HostProcess) -> Text {
  var pane = tui.Pane.new(80, 24, 0)
  _ = pane.push(program.terminal_output().bytes)
  pane.frame(0).text()
}

// Types the keys, and waits for the screen to show the text.
fn press(program: HostProcess, keys: Str, expected: Str) {
  program.type_text(keys)
  expect becomes_true(1s, () => screen(program).contains(expected))
}

// Its standard output is a pipe, as when the pull list is sent to a file.
fn start(arguments: Str = "stock.txt panel.txt") -> HostProcess {
  program = start_command(arguments, has_piped_output: true, has_terminal: true)
  expect becomes_true(1s, () => screen(program).contains("Rua das Flores"))
  program
}

test "q prints the pull list, and nothing else" with scenarios {
  with_samples(() => {
    program = start()
    press(program, "n", "C2 is open")
    program.type_text("q")
    expect program.wait_for_exit(1s) == 0
    expect program.stdout()
      == "Pull list: Stair at Rua das Flores\n0 of 5 gaps pinned\n\nStill open: B2, C2, B3, C3, E3\n"
  })
}

test "Ctrl-C prints nothing, and isn't a success" with scenarios {
  with_samples(() => {
    program = start()
    program.type_text("\x03")
    expect program.wait_for_exit(1s) == 130 and program.stdout() == ""
  })
}

fn complaint(arguments: Str) -> Text {
  result = run_command(arguments)
  expect result.exit_code == 1 and result.stdout == ""
  result.stderr
}

test "it says what keeps it from starting" with scenarios {
  with_samples(() => {
    write_file("empty.txt", "")
    expect complaint("panel.txt stock.txt")
      == "tilegap: panel.txt:1: \"title\" isn't one of: color, tile\n"
    expect complaint("stock.txt empty.txt") == "tilegap: empty.txt: the panel needs \"title\"\n"
    expect complaint("stock.txt lost.txt") == "tilegap: lost.txt: no such file or folder\n"
    expect complaint("stock.txt panel.txt").starts_with("tilegap: can't use the terminal")
  })
}
