// These tests run the real main on a simulated machine, with the files in samples/.
import sim
import tasks
import unix
import server/scenarios {
  HostProcess, becomes_true, main_host, power_loss, read_file, remove_file, wait, write_file,
}
import ./helpers { lined_panel, lined_stock, load_board, sample_panel, sample_stock, with_line }
import ./machine_helpers {
  complaint, expect_to_show, one_pin, press, pull_list_after, screen, start, two_pins, with_pins,
  with_samples, without_pins,
}
import ./screen_helpers { ctrl_c, ctrl_z, down, escape, left, right, up }

test "q prints the pull list, and nothing else" with scenarios {
  with_samples(() => {
    program = start()
    expect press(program, "n").contains("C2 is open")
    program.type_text("q")
    expect program.wait_for_exit(1s) == 0
    expect program.stdout()
      == "Pull list: Stair at Rua das Flores\n0 of 5 gaps pinned\n\nStill open: B2, C2, B3, C3, E3\n"
  })
}

test "Ctrl-C prints nothing, and isn't a success" with scenarios {
  with_samples(() => {
    program = start()
    program.type_text(ctrl_c)
    expect program.wait_for_exit(1s) == 130 and program.stdout() == ""
  })
}

test "it says what keeps it from starting" with scenarios {
  with_samples(() => {
    write_file("empty.txt", "")
    expect complaint("panel.txt stock.txt")
      == "tilegap: panel.txt:1: \"title\" isn't one of: color, tile\n"
    expect complaint("stock.txt empty.txt") == "tilegap: empty.txt: the panel needs \"title\"\n"
    expect complaint("stock.txt lost.txt") == "tilegap: lost.txt: no such file or folder\n"
    expect complaint(without_pins).starts_with("tilegap: can't use the terminal")
  })
}

test "pins are saved as they're made, so even a killed run can be carried on" with scenarios {
  with_samples(() => {
    first = start(with_pins)
    first.type_text("\r\r")
    expect becomes_true(1s, () => read_file("stair.pins") == one_pin)
    first.signal(:kill)

    second = start(with_pins)
    expect_to_show(second, "C2 is open")
    second.type_text("\r\r" + each("q", ctrl_c))
    _ = second.wait_for_exit(1s)
    expect read_file("stair.pins") == two_pins
  })
}

test "of two runs on one file, the second doesn't erase the first's pins" with scenarios {
  with_samples(() => {
    (first, second) = (start(with_pins), start(with_pins))
    first.type_text("\r\r")
    expect becomes_true(1s, () => read_file("stair.pins") == one_pin)
    second.type_text("n\r\r")
    expect_to_show(second, "the pins are in stair.pins.unsaved, since another program has changed")
    second.type_text("q")
    expect second.wait_for_exit(1s) == 1 and second.stdout().contains("C2   estrela")
    expect read_file("stair.pins") == one_pin
    expect read_file("stair.pins.unsaved") == "panel Stair at Rua das Flores\npin C2 90 estrela\n"
  })
}

test "pins that were refused aren't later taken for the run's own, and erased" with scenarios {
  with_samples(() => {
    (first, second) = (start(with_pins), start(with_pins))
    first.type_text("n\r\r")
    expect becomes_true(1s, () => read_file("stair.pins") is not none)
    second.type_text("\r\r")
    expect_to_show(second, "another program has changed their file")
    expect press(second, "un\r" + down + "\r").contains("C2 is pinned")

    // The first run now saves just what the second had tried to.
    first.type_text("u" + left + "\r\r")
    wait(2s)
    second.type_text("q")
    expect second.wait_for_exit(1s) == 1 and read_file("stair.pins") == one_pin
  })
}

fn expect_pins_to_have_moved(program: HostProcess) {
  expect program.wait_for_exit(2s) == 1
  expect program.stderr().ends_with(
    "tilegap: the pins are in stair.pins.unsaved, since another program has changed their file\n"
  )
}

const swap_for_verde = "\r" + down + "\r"
const verde_pin = "panel Stair at Rua das Flores\npin B2 0 estrela verde\n"

test "another run's file is left alone, even if it has just the pin that this one makes"
    with scenarios {
  (keys, unsaved) = each((swap_for_verde, verde_pin), ("", one_pin))
  with_samples(() => {
    (first, second) = (start(with_pins), start(with_pins))
    first.type_text("\r\rq")
    expect first.wait_for_exit(1s) == 0
    second.type_text("\r\r")
    wait(1s)
    second.type_text(keys + "q")
    expect_pins_to_have_moved(second)
    expect read_file("stair.pins") == one_pin and read_file("stair.pins.unsaved") == unsaved
  })
}

test "of two runs that save the same pin at once, only one gets the file" with scenarios {
  with_samples(() => {
    (first, second) = (start(with_pins), start(with_pins))
    first.type_text("\r\rq")
    second.type_text("\r\rq")
    expect [first.wait_for_exit(2s) else -1, second.wait_for_exit(2s) else -1].sorted() == [0, 1]
    expect read_file("stair.pins") == one_pin and read_file("stair.pins.unsaved") == one_pin
  })
}

test "a run that waits for another's slow save doesn't take that for its own" with scenarios {
  with_samples(() => {
    (first, second) = (start(with_pins), start(with_pins))
    scenarios.set_disk_fault(:slow(each(600ms, 800ms, 1200ms)))
    first.type_text("\r\rq")
    second.type_text("\r\r")
    expect first.wait_for_exit(5s) == 0
    scenarios.set_disk_fault(:ok)
    second.type_text(swap_for_verde + "q")
    expect_pins_to_have_moved(second)
    expect read_file("stair.pins") == one_pin and read_file("stair.pins.unsaved") == verde_pin
  })
}

test "another program's file isn't taken for a save that failed" with scenarios {
  with_samples(() => {
    program = start(with_pins)
    is_written_first = each(false, true)
    if is_written_first { write_file("stair.pins", one_pin) }
    main_host().edit_disk(disk => disk.free_bytes = 0)
    program.type_text("\r\r")
    expect_to_show(program, "can't save the pins")
    main_host().edit_disk(disk => disk.free_bytes = 1 << 20)
    if not is_written_first { write_file("stair.pins", one_pin) }
    program.type_text(swap_for_verde + "q")
    expect_pins_to_have_moved(program)
    expect read_file("stair.pins") == one_pin and read_file("stair.pins.unsaved") == verde_pin
  })
}

test "saving the file from an editor with no change is harmless" with scenarios {
  with_samples(() => {
    program = start(with_pins)
    program.type_text("\r\r")
    wait(1s)
    write_file("stair.pins", one_pin)
    program.type_text("n\r\rq")
    expect program.wait_for_exit(1s) == 0 and read_file("stair.pins.unsaved") is none
    expect read_file("stair.pins") == two_pins
  })
}

test "a full disk is reported, and the pins are saved once there's room" with scenarios {
  with_samples(() => {
    program = start(with_pins)
    main_host().edit_disk(disk => disk.free_bytes = 0)
    program.type_text("\r\r")
    expect_to_show(program, "can't save the pins")
    main_host().edit_disk(disk => disk.free_bytes = 1 << 20)
    expect becomes_true(1s, () => not screen(program).contains("can't save"))
    expect read_file("stair.pins") == one_pin
  })
}

test "a wrong drift is refused at its line" with scenarios {
  with_samples(() => {
    (drift, line) =
      each(("drift 4", 4), ("drift -1", 4), ("drift one", 4), ("drift", 4), ("drift 1\ndrift 1", 5))
    write_file("stock.txt", lined_stock())
    write_file("panel.txt", lined_panel(drift))
    expect complaint(without_pins).starts_with("tilegap: panel.txt:{line}: ")
  })
}

test "a saved pin that drifts holds only while the panel allows that" with scenarios {
  with_samples(() => {
    saved = "panel Lines\npin A2 0 aside\n"
    write_file("stock.txt", lined_stock())
    write_file("panel.txt", lined_panel())
    write_file("stair.pins", saved)
    program = start(with_pins, title: "Lines")
    expect_to_show(program, "A2  ✓ aside")
    program.type_text("q")
    expect program.wait_for_exit(1s) == 0

    write_file("panel.txt", lined_panel(""))
    expect complaint(with_pins)
      == "tilegap: stair.pins:2: this can't be pinned: it breaks a neighbor's lines\n"
    expect read_file("stair.pins") == saved
  })
}

// The note that's printed for each pin, after these keys and q.
fn lined_notes(keys: Str) -> List<Text> {
  write_file("stock.txt", lined_stock())
  write_file("panel.txt", lined_panel())
  program = start(title: "Lines")
  expect_to_show(program, "A2 is open")
  pull_list_after(program, keys)
    .lines()
    .filter_map(line => line.cut_text("°").1.map(note => Text(note.trim())))
}

test "two pins that drift against each other both say so, until one is unpinned" with scenarios {
  with_samples(() => {
    aside_and_straight = "\r" + down.repeat(5) + "\rn\r" + down.repeat(4) + "\r"
    expect lined_notes(aside_and_straight) == [
      "2 cells drift at A1, 2 cells drift at A3",
      "2 cells drift at A2, 2 mm too narrow, 2 mm too short",
    ]
    expect lined_notes(aside_and_straight + "u") == ["2 cells drift at A1"]
  })
}

test "a near miss is never pinned, and q still prints among them" with scenarios {
  with_samples(() => {
    at_misses = "\r" + down + down + "m\r"
    expect lined_notes(at_misses).is_empty()
    expect lined_notes(at_misses + "m\r\rm\r") == ["1 cell drifts at A1"]
  })
}

test "a pins file that no longer holds is reported, and left alone" with scenarios {
  with_samples(() => {
    saved = one_pin + "pin C2 90 estrela\npin B3 270 estrela\n"
    write_file("stair.pins", saved)
    expect complaint(with_pins)
      == "tilegap: stair.pins:4: this can't be pinned: every copy is pinned elsewhere\n"
    expect read_file("stair.pins") == saved
  })
}

test "a run that changes no pin leaves the file's comments alone" with scenarios {
  with_samples(() => {
    saved = "# Monday\r\npin b2 0 estrela\r\n"
    write_file("stair.pins", saved)
    program = start(with_pins)
    program.type_text("n\r" + escape + "q")
    expect program.wait_for_exit(1s) == 0 and read_file("stair.pins") == saved
  })
}

test "a save keeps the file's comments, even those of a gap that's unpinned" with scenarios {
  with_samples(() => {
    top = "# top\npanel Stair at Rua das Flores\n"
    write_file("stair.pins", top + "# check in daylight\npin C2 90 estrela\n# end\n")
    program = start(with_pins)
    program.type_text("\r\r")
    wait(1s)
    expect read_file("stair.pins")
      == top + "pin B2 0 estrela\n# check in daylight\npin C2 90 estrela\n# end\n"
    program.type_text(right + "uq")
    expect program.wait_for_exit(1s) == 0
    expect read_file("stair.pins") == top + "pin B2 0 estrela\n# check in daylight\n# end\n"
  })
}

test "an edit that's made during a run isn't overwritten" with scenarios {
  with_samples(() => {
    write_file("stair.pins", one_pin)
    program = start(with_pins)
    edited = each(one_pin + "# Ask Rui\n", "")
    write_file("stair.pins", edited)
    program.type_text("\r\rq")
    expect program.wait_for_exit(1s) == 1 and read_file("stair.pins") == edited
    expect program.stdout().contains("2 of 5 gaps pinned")
  })
}

test "after an edit, the pins go to a new file, from which a run can carry on" with scenarios {
  with_samples(() => {
    (taken, free): (List<Text>, Text) = each(
      ([], "stair.pins.unsaved"),
      (["stair.pins.unsaved", "stair.pins.unsaved-3"], "stair.pins.unsaved-2"),
    )

    // A name is taken even if its file has just what this run would put there.
    for name in taken { write_file(name, two_pins) }
    program = start(with_pins)
    program.type_text("\r\r")
    expect becomes_true(1s, () => read_file("stair.pins") == one_pin)
    write_file("stair.pins", one_pin + "# note\n")
    program.type_text("n\r\r")
    if each(false, true) {
      wait(270ms)
      expect read_file(free) == two_pins and screen(program).contains("{free},")
    }

    program.type_text(ctrl_c)
    expect program.wait_for_exit(1s) == 1 and program.stdout() == ""
    expect read_file("stair.pins") == one_pin + "# note\n" and read_file(free) == two_pins
    expect taken.all(name => read_file(name) == two_pins)
    expect program.stderr()
      .ends_with("tilegap: the pins are in {free}, since another program has changed their file\n")

    expect_to_show(start("stock.txt panel.txt --pins {free}"), "2 of 5 gaps pinned")
  })
}

test "two runs that are both turned away get a new file each, with the comments" with scenarios {
  with_samples(() => {
    write_file("stair.pins", "# top\n" + one_pin)
    (first, second) = (start(with_pins), start(with_pins))
    write_file("stair.pins", "")
    first.type_text("\r\r" + ctrl_c)
    second.type_text("n\r\r" + ctrl_c)
    for (program, pin) in [(first, "pin C2 90 estrela\n"), (second, "pin B3 270 estrela\n")] {
      expect program.wait_for_exit(2s) == 1
      name = (program.stderr().cut_text("the pins are in ").1 else "").cut(',').0
      expect read_file(name) == "# top\n" + one_pin + pin
    }
  })
}

test "an edit after the last save is a failure only if it takes a new pin out" with scenarios {
  (edited, is_lost): (Text, Bool) = each(
    (one_pin + "pin C2 90 estrela\n# note\n", false),
    ("pin C2 90 estrela\r\n", false),
    (one_pin + "# note\n", true),
  )
  with_samples(() => {
    write_file("stair.pins", one_pin)
    program = start(with_pins)
    program.type_text("\r\r")
    wait(1s)
    write_file("stair.pins", edited)
    program.type_text("q")
    expect program.wait_for_exit(1s) == if is_lost { 1 } else { 0 }
    expect read_file("stair.pins") == edited
    expect read_file("stair.pins.unsaved") == if is_lost { two_pins } else { none }
  })
}

test "a pin that's made again is the run's, and survives an editor's older text" with scenarios {
  (away, back) = each(("u", "\r\r"), (swap_for_verde, "\r" + up + "\r"))
  with_samples(() => {
    write_file("stair.pins", one_pin)
    program = start(with_pins)
    program.type_text(left + away)
    wait(1s)
    older = "{read_file("stair.pins") else ""}# note\n"
    program.type_text(back)
    wait(1s)
    write_file("stair.pins", older)
    program.type_text(each("q", ctrl_c))
    expect_pins_to_have_moved(program)
    expect read_file("stair.pins") == older and read_file("stair.pins.unsaved") == one_pin
  })
}

test "a pin that's made again with no save between is the run's too" with scenarios {
  with_samples(() => {
    typed = "pin b2 0 estrela\n"
    write_file("stair.pins", typed)
    program = start(with_pins)
    program.type_text(left + each("u\r\r", "\r\r"))
    wait(1s)
    if each(true, false) {
      write_file("stair.pins", "# note\n")
      program.type_text("q")
      expect_pins_to_have_moved(program)
      expect read_file("stair.pins") == "# note\n" and read_file("stair.pins.unsaved") == one_pin
    } else {
      program.type_text("q")
      expect program.wait_for_exit(1s) == 0 and read_file("stair.pins") == typed
    }
  })
}

const second_pin = "panel Stair at Rua das Flores\npin C2 90 estrela\n"

// Returns once the unpin of B2 has gone to the .unsaved file.
fn unpin_after_a_note() -> HostProcess {
  write_file("stair.pins", two_pins)
  program = start(with_pins)
  write_file("stair.pins", two_pins + "# note\n")
  program.type_text(up + "u")
  wait(1s)
  expect read_file("stair.pins.unsaved") == second_pin
  program
}

test "an .unsaved file that's removed is made again, even after just an unpin" with scenarios {
  with_samples(() => {
    program = unpin_after_a_note()
    remove_file("stair.pins.unsaved")
    program.type_text(each("q", ctrl_c))
    expect_pins_to_have_moved(program)
    expect read_file("stair.pins") == two_pins + "# note\n"
    expect read_file("stair.pins.unsaved") == second_pin
  })
}

test "the file that the closing message names has even the pins that the run began with"
    with scenarios {
  (edited, name): (Text, Text) =
    each(("# older\n", "stair.pins.unsaved-2"), (second_pin + "# note\n", "stair.pins.unsaved"))
  with_samples(() => {
    program = unpin_after_a_note()
    write_file("stair.pins.unsaved", edited)
    program.type_text("q")
    expect program.wait_for_exit(1s) == 1 and program.stderr().contains("the pins are in {name},")
    expect read_file("stair.pins.unsaved") == edited
    expect (read_file(name) else "").starts_with(second_pin)
  })
}

test "a pins file that's removed is made again, if the run has saved" with scenarios {
  (keys, saved): (Text, Text?) = each((up + "u", second_pin), (up, none))
  with_samples(() => {
    write_file("stair.pins", two_pins)
    program = start(with_pins)
    program.type_text(keys)
    wait(1s)
    remove_file("stair.pins")
    program.type_text("q")
    expect program.wait_for_exit(1s) == 0
    expect read_file("stair.pins") == saved and read_file("stair.pins.unsaved") is none
  })
}

// README.md gives this limit.
test "an edit after an unpin is let be, even if it puts the pin back" with scenarios {
  with_samples(() => {
    write_file("stair.pins", two_pins)
    program = start(with_pins)
    program.type_text(up + "u")
    wait(1s)
    edited = concat([each(two_pins, ""), each([u8('#')], [u8(0xff)])])
    write_file("stair.pins", edited)
    program.type_text("q")
    expect program.wait_for_exit(1s) == 0 and read_file("stair.pins.unsaved") is none
    expect scenarios.read_file_bytes("stair.pins") == edited
  })
}

test "an empty file that appears during a run is another program's" with scenarios {
  with_samples(() => {
    program = start(with_pins)
    write_file("stair.pins", "")
    program.close_output()
    program.type_text("\r\rq")
    expect program.wait_for_exit(1s) == 1
    expect read_file("stair.pins") == "" and read_file("stair.pins.unsaved") == one_pin
    expect program.stderr().contains("can't print the pull list")
      and program.stderr().contains("the pins are in stair.pins.unsaved,")
  })
}

test "if the pins file still can't be written at the end, the pins go to a new one" with scenarios {
  with_samples(() => {
    program = start(with_pins)
    write_file("stair.pins/photo", "")  // It's now a folder.
    program.type_text("\r\r")
    expect_to_show(program, "can't save the pins")
    program.type_text(ctrl_c)
    expect program.wait_for_exit(1s) == 1 and read_file("stair.pins.unsaved") == one_pin
    expect program.stderr()
      .ends_with("the pins are in stair.pins.unsaved, since their file can't be written\n")
  })
}

test "a free name that's taken at any point of a save isn't overwritten" with scenarios {
  with_samples(() => {
    program = start(with_pins)
    write_file("stair.pins", "# note\n")
    operation = each(1..=60)
    (_, was_free) = sim.pause_at_file_operation(
      operation,
      1m,
      () => {
        program.type_text("\r\rq")
        expect program.wait_for_exit(2m) == 1
      },
      _ => {
        is_free = read_file("stair.pins.unsaved") is none
        if is_free { write_file("stair.pins.unsaved", "# theirs\n") }
        is_free
      },
    )

    if operation == 60 { expect was_free is none }  // So no operation was left out.
    expect [read_file("stair.pins.unsaved"), read_file("stair.pins.unsaved-2")]
      == if was_free == true { ["# theirs\n", one_pin] } else { [one_pin, none] }
  })
}

test "a pin is saved within a quarter of a second, even while keys keep coming" with scenarios {
  with_samples(() => {
    program = start(with_pins)
    program.type_text("\r\r")
    for _ in 0..6 {
      wait(45ms)
      program.type_text("z")
    }

    expect read_file("stair.pins") == one_pin
  })
}

fn sample_state(pins_path: Path) -> State {
  var (board, palette) = load_board(sample_stock, sample_panel)
  pins = PinsFile.open(pins_path, edit board)
  State { app: App.new(board, palette), pins }
}

// A key takes no time on the simulated machine, so this sleeps for each one of a burst.
test "however slow the keys are, none is handled while a pin has waited 250 ms" (
  choices: [u8; 12],
  delays: [u8; 5],
) with Fs, Disk, FileInfo, FileControl = system.FakeDisk.new() {
  keys = choices.map(choice => ["\r\rn", "\r\r", "u", "n", "z", "pp", "x"][choice % 7]).join("")
  var state = sample_state("p"), session = ui.Session.new((80, 24))
  var last_in_step = Clock.monotonic(), waits = List<Duration>()
  session.send_keys(keys, uses_alt: false)
  _ = session.render((edit provider) => with ui.View = edit provider {
    view.show(edit state.app, (edit _) => {})
    autosave(edit state)
    ui.intercept_keys(_ => {
      saved = Fs.files.get("p")?.utf8_lossy() else "panel Stair at Rua das Flores\n"
      if saved == pins_file.text(state.app.board, pins_file.Comments {}) {
        last_in_step = Clock.monotonic()
      }

      waits.push(Clock.monotonic() - last_in_step)
      _ = tasks.sleep(2ms * delays[waits.size % delays.size])
      false
    })
  })

  expect waits.size == keys.size
  expect waits.filter(waited => waited >= 250ms) == []
}

test "a signal saves the last pin, and prints nothing" with scenarios {
  with_samples(() => {
    program = start(with_pins)
    program.type_text("\r\r")
    wait(50ms)
    expect screen(program).contains("B2 is pinned") and read_file("stair.pins") is none
    (signal, exit_code) = each((unix.SignalKind.term, 143), (unix.SignalKind.hup, 129))
    program.signal(signal)
    expect program.wait_for_exit(1s) == exit_code and program.stdout() == ""
    expect read_file("stair.pins") == one_pin
  })
}

// No timer runs while the program is suspended, and it may never be resumed.
test "a pin is saved before Ctrl-Z suspends the program" with scenarios {
  with_samples(() => {
    program = start(with_pins)
    program.type_text("\r\r" + ctrl_z)
    wait(50ms)
    expect read_file("stair.pins") == one_pin
  })
}

test "no control key keeps a pin from being saved in time" with scenarios {
  with_samples(() => {
    program = start(with_pins)
    program.type_text("\r\r")
    program.type_bytes([u8(each(0..32))])
    wait(270ms)
    expect read_file("stair.pins") == one_pin
  })
}

test "a pull list that can't be printed is a failure, and the pins are still saved" with scenarios {
  with_samples(() => {
    program = start(with_pins)
    program.close_output()
    program.type_text("\r\rq")
    expect program.wait_for_exit(1s) == 1 and read_file("stair.pins") == one_pin
  })
}

test "whatever fails during a save, the file has the old pins or the new" with scenarios {
  with_samples(() => {
    write_file("stair.pins", one_pin)
    program = start(with_pins)
    simulate(() => {
      program.type_text("\r\r")
      wait(1s)
      program.type_text("q")
      _ = program.wait_for_exit(1m)
    })

    power_loss()
    saved = read_file("stair.pins")
    expect saved == two_pins or (saved == one_pin and program.exit_code() != 0)
  })
}

// A save can fail after it has replaced the file, and the pins may change before the next try.
fn expect_saving_to_recover(replay: Str = "") {
  with_samples(() => {
    program = start(with_pins)
    simulate(replay: replay, () => {
      program.type_text("\r\r")
      wait(300ms)
      program.type_text("n\r\r")
      wait(1s)
    })

    // The fault may have ended it, or have sent a signal that it's still saving after.
    if program.wait_for_exit(time_to_stop) is not none { return }
    program.type_text("q")
    expect program.wait_for_exit(1m) == 0
    expect read_file("stair.pins") == two_pins
  })
}

test "a run never takes its own failed save for another program's" with scenarios {
  expect_saving_to_recover()
}

test "not even after a panic that comes once the file has been replaced" with scenarios {
  expect_saving_to_recover(replay: "task_panic(Disk.sync_yielding, 2)")
}

// The second fault is in the save that comes before the n.
test "a save that crashes or is canceled doesn't swallow the key that comes after it"
    with scenarios {
  fault = each("task_panic", "cancel")
  expect_saving_to_recover(replay: "{fault}(Disk.sync_yielding, 1), {fault}(Disk.sync_yielding, 2)")
}

test "whatever fails as the pins move to a new file, they all end up in that one" with scenarios {
  with_samples(() => {
    program = start(with_pins)
    write_file("stair.pins", "# note\n")
    write_file("stair.pins.unsaved", "# earlier\n")
    simulate(() => {
      program.type_text("\r\r")
      wait(300ms)
      program.type_text("n\r\r")
      wait(1s)
    })

    if program.wait_for_exit(time_to_stop) is none {  // Or else the fault ended it.
      program.type_text(ctrl_c)
      expect program.wait_for_exit(1m) == 1
      expect read_file("stair.pins.unsaved-2") == two_pins
      expect read_file("stair.pins.unsaved-3") is none
    }

    expect read_file("stair.pins") == "# note\n"
      and read_file("stair.pins.unsaved") == "# earlier\n"
  })
}

test "a signal in the middle of a slow save loses no pin" with scenarios {
  with_samples(() => {
    program = start(with_pins)
    scenarios.set_disk_fault(:slow(700ms))
    program.type_text("\r\r")
    wait(each(400ms, 1100ms))
    program.signal(:term)
    expect program.wait_for_exit(time_to_stop) == 143 and read_file("stair.pins") == one_pin
  })
}

test "a second Ctrl-C, or a hangup, doesn't cut the last save short" with scenarios {
  with_samples(() => {
    program = start(with_pins)
    scenarios.set_disk_fault(:slow(300ms))
    program.type_text("\r\r" + ctrl_c)
    wait(100ms)
    expect read_file("stair.pins") is none
    if each(true, false) { program.type_text(ctrl_c) } else { program.signal(:hup) }
    expect program.wait_for_exit(5s) is not none and read_file("stair.pins") == one_pin
  })
}

test "a failed save's warning goes away, even if its pin was taken back" with scenarios {
  with_samples(() => {
    program = start(with_pins)
    main_host().edit_disk(disk => disk.free_bytes = 0)
    program.type_text("\r\r")
    expect_to_show(program, "can't save the pins")
    expect press(program, "u").contains("back in stock")
    main_host().edit_disk(disk => disk.free_bytes = 1 << 20)
    expect becomes_true(1s, () => not screen(program).contains("can't save"))
  })
}

test "a file that's put back as it was counts as changed" with scenarios {
  with_samples(() => {
    write_file("stair.pins", one_pin)
    program = start(with_pins)
    program.type_text("\r\r")
    expect becomes_true(1s, () => read_file("stair.pins") != one_pin)
    write_file("stair.pins", one_pin)
    program.type_text("n\r\rq")
    expect program.wait_for_exit(1s) == 1 and read_file("stair.pins") == one_pin
  })
}

test "a pins file that can't be read isn't taken for an empty one" with scenarios {
  with_samples(() => {
    write_file("stair.pins", [0xff, 0xfe])
    expect complaint(with_pins).starts_with("tilegap: stair.pins: ")
  })
}

test "a color that only the panel has is drawn" with scenarios {
  with_samples(() => {
    headings = "title Rua das Flores\nsize 140 x 140\nglaze glossy\ncolor r red\n"
    write_file("panel.txt", headings + "tile rust\n{" rrrrrrrr\n".repeat(8)}layout\n rust _")
    program = start()
    expect press(program, "z").contains("r r r r r r r r")
  })
}

test "a terminal with few colors starts in the close-up" with scenarios {
  (settings, is_close_up): (List<Text>, Bool) = each(
    (["TERM=xterm-256color"], false),
    (["TERM=xterm-256color", "NO_COLOR=1"], true),
    (["TERM=vt100"], true),
  )
  with_samples(settings.map(setting => setting[..]), () => {
    expect screen(start()).contains("::::") == is_close_up
  })
}

// Text that's pasted from a PDF or a file's name often has an accent as a character of its own, and
// text from a word processor has spaces that don't break.
test "a glaze is the panel's, however its accents, spaces and capitals were typed" with scenarios {
  (in_panel, in_stock) = each(
    ("estanífero", "estani\u{301}fero"),
    ("tin white", "tin\u{a0}white"),
    ("glossy", "glossy\u{a0}"),
    ("weiß", "WEISS"),
  )
  with_samples(() => {
    details = "\n copies 1\n size 140 x 140\n w\n glaze"
    write_file("stock.txt", "color w white\ntile odd{details} matte\ntile twin{details} {in_stock}")
    write_file("panel.txt", "title Rua das Flores\nsize 140 x 140\nglaze {in_panel}\nlayout\n _")
    program = start()
    program.type_text("\r\rq")
    expect program.wait_for_exit(1s) == 0
    expect program.stdout().contains("A1   twin      0°  no edge confirms it\n")
  })
}

test "a comment after a glaze is refused, but a glaze can have a number" with scenarios {
  with_samples(() => {
    write_file("stock.txt", with_line(sample_stock, 14, "  glaze glossy # checked"))
    expect complaint(with_pins) == "tilegap: stock.txt:14: a comment needs a line of its own\n"
    write_file("stock.txt", with_line(sample_stock, 14, "  glaze cobalt #2"))
    expect pull_list_after(start(with_pins), "\r\r")
      .contains("B2   estrela    0°  cobalt #2 glaze\n")
  })
}

test "crate 10 comes after crate 3 on the pull list" with scenarios {
  with_samples(() => {
    write_file("stock.txt", with_line(sample_stock, 15, "  location crate 10"))
    pulls = pull_list_after(start(with_pins), "\r\rn".repeat(5))
      .lines()
      .filter(line => line.starts_with("[ ]"))
      .map(line => line.words().list().join(" "))
    expect pulls == [
      "[ ] 1 estrela lascada crate 1 140 x 140 glossy 0",
      "[ ] 2 estrela do Porto crate 3 137 x 138 glossy 0",
      "[ ] 2 estrela crate 10 140 x 140 glossy 0",
    ]
  })
}

test "a location with no value is reported at its own line" with scenarios {
  with_samples(() => {
    line = each(15, 43)
    write_file("stock.txt", with_line(sample_stock, line, "  location"))
    expect complaint(with_pins) == "tilegap: stock.txt:{line}: \"location\" needs a value\n"
  })
}

test "the glaze Weiß is shown as weiß" with scenarios {
  with_samples(() => {
    write_file("stock.txt", with_line(sample_stock, 14, "  glaze Weiß"))
    list = pull_list_after(start(with_pins), "\r\r")
    expect list.contains("140 x 140  weiß ") and list.contains("B2   estrela    0°  weiß glaze\n")
  })
}
