// Runs the real main on a simulated machine, with copies of the files in samples/.
import extra/tui
import server/scenarios { HostProcess, becomes_true, run_command, start_command, wait, write_file }
import ./helpers { lined_panel, lined_stock, sample_panel, sample_stock }
import ./main

pub const without_pins = "stock.txt panel.txt"
pub const with_pins = "stock.txt panel.txt --pins stair.pins"

// What's saved once the best candidate is pinned in the first gap, and then in the second too.
pub const one_pin = "panel Stair at Rua das Flores\npin B2 0 estrela\n"
pub const two_pins = one_pin + "pin C2 90 estrela\n"

// What's saved once the first of those is unpinned.
pub const second_pin = "panel Stair at Rua das Flores\npin C2 90 estrela\n"

const full_color: [Str] = ["TERM=xterm-256color", "COLORTERM=truecolor"]

pub fn with_samples(settings: [Str] = full_color, steps: fn()) {
  scenarios.run(main.main, autostart: false, settings: settings, () => {
    write_file("stock.txt", sample_stock)
    write_file("panel.txt", sample_panel)
    steps()
  })
}

pub fn frame(program: HostProcess) -> tui.Frame {
  var pane = tui.Pane.new(80, 24, 0)
  _ = pane.push(program.terminal_output().bytes)
  pane.frame(0)
}

pub fn screen(program: HostProcess) -> Text { frame(program).text() }

pub fn expect_to_show(program: HostProcess, text: Str) {
  expect becomes_true(1s, () => screen(program).contains(text))
}

// Its standard output is a pipe, as when the pull list is sent to a file.
pub fn start(arguments: Str = without_pins, title: Str = "Rua das Flores") -> HostProcess {
  program = start_command(arguments, has_piped_output: true, has_terminal: true)
  expect_to_show(program, title)
  program
}

// Types the keys, and returns the screen.
pub fn press(program: HostProcess, keys: Str) -> Text {
  program.type_text(keys)
  wait(100ms)
  screen(program)
}

// Types the keys and q, and returns what a run that succeeds has printed.
pub fn pull_list_after(program: HostProcess, keys: Str) -> Text {
  program.type_text(keys + "q")
  expect program.wait_for_exit(1s) == 0
  program.stdout()
}

// What's said by a run that refuses to start.
pub fn complaint(arguments: Str) -> Text {
  result = run_command(arguments)
  expect result.exit_code == 1 and result.stdout == ""
  result.stderr
}

// The note that's printed for each pin, after these keys and q, with the lined stock and panel.
pub fn lined_notes(keys: Str) -> List<Text> {
  write_file("stock.txt", lined_stock())
  write_file("panel.txt", lined_panel())
  program = start(title: "Lines")
  expect_to_show(program, "A2 is open")
  pull_list_after(program, keys)
    .lines()
    .filter_map(line => line.cut_text("°").1.map(note => Text(note.trim())))
}
