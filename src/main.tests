// These tests run the real main on a simulated machine, with the files in samples/.
import extra/tui
import server/scenarios {
  HostProcess, becomes_true, main_host, read_file, run_command, start_command, wait, write_file,
}

const sample_stock: [u8] = embed "../samples/stock.txt"
const sample_panel: [u8] = embed "../samples/panel.txt"

fn with_samples(steps: fn()) {
  scenarios.run(main, autostart: false, () => {
    write_file("stock.txt", sample_stock)
    write_file("panel.txt", sample_panel)
    steps()
  })
}

fn screen(program: HostProcess) -> Text {
  var pane = tui.Pane.new(80, 24, 0)
  _ = pane.push(program.terminal_output().bytes)
  pane.frame(0).text()
}

// Types the keys, and waits for the screen to show the text.
fn press(program: HostProcess, keys: Str, expected: Str) {
  program.type_text(keys)
  expect becomes_true(1s, () => screen(program).contains(expected))
}

// Its standard output is a pipe, as when the pull list is sent to a file.
fn start(arguments: Str = "stock.txt panel.txt") -> HostProcess {
  program = start_command(arguments, has_piped_output: true, has_terminal: true)
  expect becomes_true(1s, () => screen(program).contains("Rua das Flores"))
  program
}

test "q prints the pull list, and nothing else" with scenarios {
  with_samples(() => {
    program = start()
    press(program, "n", "C2 is open")
    program.type_text("q")
    expect program.wait_for_exit(1s) == 0
    expect program.stdout()
      == "Pull list: Stair at Rua das Flores\n0 of 5 gaps pinned\n\nStill open: B2, C2, B3, C3, E3\n"
  })
}

test "Ctrl-C prints nothing, and isn't a success" with scenarios {
  with_samples(() => {
    program = start()
    program.type_text("\x03")
    expect program.wait_for_exit(1s) == 130 and program.stdout() == ""
  })
}

fn complaint(arguments: Str) -> Text {
  result = run_command(arguments)
  expect result.exit_code == 1 and result.stdout == ""
  result.stderr
}

test "it says what keeps it from starting" with scenarios {
  with_samples(() => {
    write_file("empty.txt", "")
    expect complaint("panel.txt stock.txt")
      == "tilegap: panel.txt:1: \"title\" isn't one of: color, tile\n"
    expect complaint("stock.txt empty.txt") == "tilegap: empty.txt: the panel needs \"title\"\n"
    expect complaint("stock.txt lost.txt") == "tilegap: lost.txt: no such file or folder\n"
    expect complaint("stock.txt panel.txt").starts_with("tilegap: can't use the terminal")
  })
}

const with_pins = "stock.txt panel.txt --pins stair.pins"
const one_pin = "panel Stair at Rua das Flores\npin B2 0 estrela\n"

test "pins are saved as they're made, so even a killed run can be carried on" with scenarios {
  with_samples(() => {
    first = start(with_pins)
    first.type_text("\r\r")
    expect becomes_true(1s, () => read_file("stair.pins") == one_pin)
    first.signal(:kill)

    second = start(with_pins)
    press(second, "", "C2 is open")
    second.type_text("\r\r" + each("q", "\x03"))
    _ = second.wait_for_exit(1s)
    expect read_file("stair.pins") == one_pin + "pin C2 90 estrela\n"
  })
}

test "of two runs on one file, the second doesn't erase the first's pins" with scenarios {
  with_samples(() => {
    (first, second) = (start(with_pins), start(with_pins))
    first.type_text("\r\r")
    expect becomes_true(1s, () => read_file("stair.pins") == one_pin)
    press(second, "n\r\r", "can't save the pins: another program has changed their file")
    second.type_text("q")
    expect second.wait_for_exit(1s) == 1 and second.stdout().contains("C2   estrela")
    expect read_file("stair.pins") == one_pin
  })
}

test "pins that were refused aren't later taken for the run's own, and erased" with scenarios {
  with_samples(() => {
    (first, second) = (start(with_pins), start(with_pins))
    first.type_text("n\r\r")
    expect becomes_true(1s, () => read_file("stair.pins") is not none)
    press(second, "\r\r", "another program has changed their file")
    press(second, "un\r\x1b[B\r", "C2 is pinned")

    // The first run now saves just what the second had tried to.
    first.type_text("u\x1b[D\r\r")
    wait(2s)
    second.type_text("q")
    expect second.wait_for_exit(1s) == 1 and read_file("stair.pins") == one_pin
  })
}

test "two runs that make the same pin both succeed" with scenarios {
  with_samples(() => {
    (first, second) = (start(with_pins), start(with_pins))
    first.type_text("\r\rq")
    second.type_text("\r\rq")
    expect first.wait_for_exit(2s) == 0 and second.wait_for_exit(2s) == 0
    expect read_file("stair.pins") == one_pin
  })
}

test "a full disk is reported, and the pins are saved once there's room" with scenarios {
  with_samples(() => {
    program = start(with_pins)
    main_host().edit_disk(disk => disk.free_bytes = 0)
    press(program, "\r\r", "can't save the pins")
    main_host().edit_disk(disk => disk.free_bytes = 1 << 20)
    expect becomes_true(1s, () => not screen(program).contains("can't save"))
    expect read_file("stair.pins") == one_pin
  })
}

test "a pins file that no longer holds is reported, and left alone" with scenarios {
  with_samples(() => {
    saved = one_pin + "pin C2 90 estrela\npin B3 270 estrela\n"
    write_file("stair.pins", saved)
    expect complaint(with_pins)
      == "tilegap: stair.pins:4: this can't be pinned: every copy is pinned elsewhere\n"
    expect read_file("stair.pins") == saved
  })
}
