// Runs the real main while another run or an editor changes or removes the file that it saves to.
import sim
import server/scenarios {
  HostProcess, becomes_true, main_host, read_file, remove_file, wait, write_file,
}
import ./machine_helpers {
  expect_to_show, one_pin, press, screen, second_pin, start, two_pins, with_pins, with_samples,
}
import ./screen_helpers { ctrl_c, down, escape, left, up }

fn expect_pins_to_have_moved(program: HostProcess) {
  expect program.wait_for_exit(2s) == 1
  expect program.stderr().ends_with(
    "tilegap: the pins are in stair.pins.unsaved, since another program has changed their file\n"
  )
}

const swap_for_verde = "\r" + down + "\r"
const verde_pin = "panel Stair at Rua das Flores\npin B2 0 estrela verde\n"

test "of two runs on one file, the second doesn't erase the first's pins" with scenarios {
  with_samples(() => {
    (first, second) = (start(with_pins), start(with_pins))
    first.type_text("\r\r")
    expect becomes_true(1s, () => read_file("stair.pins") == one_pin)
    second.type_text("n\r\r")
    expect_to_show(second, "the pins are in stair.pins.unsaved, since another program has changed")
    second.type_text("q")
    expect second.wait_for_exit(1s) == 1 and second.stdout().contains("C2   estrela")
    expect read_file("stair.pins") == one_pin
    expect read_file("stair.pins.unsaved") == "panel Stair at Rua das Flores\npin C2 90 estrela\n"
  })
}

test "pins that were refused aren't later taken for the run's own, and erased" with scenarios {
  with_samples(() => {
    (first, second) = (start(with_pins), start(with_pins))
    first.type_text("n\r\r")
    expect becomes_true(1s, () => read_file("stair.pins") is not none)
    second.type_text("\r\r")
    expect_to_show(second, "another program has changed their file")
    expect press(second, "un\r" + down + "\r").contains("C2 is pinned")

    // The first run now saves just what the second had tried to.
    first.type_text("u" + left + "\r\r")
    wait(2s)
    second.type_text("q")
    expect second.wait_for_exit(1s) == 1 and read_file("stair.pins") == one_pin
  })
}

test "another run's file is left alone, even if it has just the pin that this one makes"
    with scenarios {
  (keys, unsaved) = each((swap_for_verde, verde_pin), ("", one_pin))
  with_samples(() => {
    (first, second) = (start(with_pins), start(with_pins))
    first.type_text("\r\rq")
    expect first.wait_for_exit(1s) == 0
    second.type_text("\r\r")
    wait(1s)
    second.type_text(keys + "q")
    expect_pins_to_have_moved(second)
    expect read_file("stair.pins") == one_pin and read_file("stair.pins.unsaved") == unsaved
  })
}

test "of two runs that save the same pin at once, only one gets the file" with scenarios {
  with_samples(() => {
    (first, second) = (start(with_pins), start(with_pins))
    first.type_text("\r\rq")
    second.type_text("\r\rq")
    expect [first.wait_for_exit(2s) else -1, second.wait_for_exit(2s) else -1].sorted() == [0, 1]
    expect read_file("stair.pins") == one_pin and read_file("stair.pins.unsaved") == one_pin
  })
}

test "a run that waits for another's slow save doesn't take that for its own" with scenarios {
  with_samples(() => {
    (first, second) = (start(with_pins), start(with_pins))
    scenarios.set_disk_fault(:slow(each(600ms, 800ms, 1200ms)))
    first.type_text("\r\rq")
    second.type_text("\r\r")
    expect first.wait_for_exit(5s) == 0
    scenarios.set_disk_fault(:ok)
    second.type_text(swap_for_verde + "q")
    expect_pins_to_have_moved(second)
    expect read_file("stair.pins") == one_pin and read_file("stair.pins.unsaved") == verde_pin
  })
}

test "another program's file isn't taken for a save that failed" with scenarios {
  with_samples(() => {
    program = start(with_pins)
    is_written_first = each(false, true)
    if is_written_first { write_file("stair.pins", one_pin) }
    main_host().edit_disk(disk => disk.free_bytes = 0)
    program.type_text("\r\r")
    expect_to_show(program, "can't save the pins")
    main_host().edit_disk(disk => disk.free_bytes = 1 << 20)
    if not is_written_first { write_file("stair.pins", one_pin) }
    program.type_text(swap_for_verde + "q")
    expect_pins_to_have_moved(program)
    expect read_file("stair.pins") == one_pin and read_file("stair.pins.unsaved") == verde_pin
  })
}

test "saving the file from an editor with no change is harmless" with scenarios {
  with_samples(() => {
    program = start(with_pins)
    program.type_text("\r\r")
    wait(1s)
    write_file("stair.pins", one_pin)
    program.type_text("n\r\rq")
    expect program.wait_for_exit(1s) == 0 and read_file("stair.pins.unsaved") is none
    expect read_file("stair.pins") == two_pins
  })
}

test "an edit that's made during a run isn't overwritten" with scenarios {
  with_samples(() => {
    write_file("stair.pins", one_pin)
    program = start(with_pins)
    edited = each(one_pin + "# Ask Rui\n", "")
    write_file("stair.pins", edited)
    program.type_text("\r\rq")
    expect program.wait_for_exit(1s) == 1 and read_file("stair.pins") == edited
    expect program.stdout().contains("2 of 5 gaps pinned")
  })
}

test "after an edit, the pins go to a new file, from which a run can carry on" with scenarios {
  with_samples(() => {
    (taken, free): (List<Text>, Text) = each(
      ([], "stair.pins.unsaved"),
      (["stair.pins.unsaved", "stair.pins.unsaved-3"], "stair.pins.unsaved-2"),
    )

    // A name is taken even if its file has just what this run would put there.
    for name in taken { write_file(name, two_pins) }
    program = start(with_pins)
    program.type_text("\r\r")
    expect becomes_true(1s, () => read_file("stair.pins") == one_pin)
    write_file("stair.pins", one_pin + "# note\n")
    program.type_text("n\r\r")
    if each(false, true) {
      wait(270ms)
      expect read_file(free) == two_pins and screen(program).contains("{free},")
    }

    program.type_text(ctrl_c)
    expect program.wait_for_exit(1s) == 1 and program.stdout() == ""
    expect read_file("stair.pins") == one_pin + "# note\n" and read_file(free) == two_pins
    expect taken.all(name => read_file(name) == two_pins)
    expect program.stderr()
      .ends_with("tilegap: the pins are in {free}, since another program has changed their file\n")

    expect_to_show(start("stock.txt panel.txt --pins {free}"), "2 of 5 gaps pinned")
  })
}

test "two runs that are both turned away get a new file each, with the comments" with scenarios {
  with_samples(() => {
    write_file("stair.pins", "# top\n" + one_pin)
    (first, second) = (start(with_pins), start(with_pins))
    write_file("stair.pins", "")
    first.type_text("\r\r" + ctrl_c)
    second.type_text("n\r\r" + ctrl_c)
    for (program, pin) in [(first, "pin C2 90 estrela\n"), (second, "pin B3 270 estrela\n")] {
      expect program.wait_for_exit(2s) == 1
      name = (program.stderr().cut_text("the pins are in ").1 else "").cut(',').0
      expect read_file(name) == "# top\n" + one_pin + pin
    }
  })
}

test "an edit after the last save is a failure only if it takes a new pin out" with scenarios {
  (edited, is_lost): (Text, Bool) = each(
    (one_pin + "pin C2 90 estrela\n# note\n", false),
    ("pin C2 90 estrela\r\n", false),
    (one_pin + "# note\n", true),
  )
  with_samples(() => {
    write_file("stair.pins", one_pin)
    program = start(with_pins)
    program.type_text("\r\r")
    wait(1s)
    write_file("stair.pins", edited)
    program.type_text("q")
    expect program.wait_for_exit(1s) == if is_lost { 1 } else { 0 }
    expect read_file("stair.pins") == edited
    expect read_file("stair.pins.unsaved") == if is_lost { two_pins } else { none }
  })
}

test "a pin that's made again is the run's, and survives an editor's older text" with scenarios {
  (away, back) = each(("u", "\r\r"), (swap_for_verde, "\r" + up + "\r"))
  with_samples(() => {
    write_file("stair.pins", one_pin)
    program = start(with_pins)
    program.type_text(left + away)
    wait(1s)
    older = "{read_file("stair.pins") else ""}# note\n"
    program.type_text(back)
    wait(1s)
    write_file("stair.pins", older)
    program.type_text(each("q", ctrl_c))
    expect_pins_to_have_moved(program)
    expect read_file("stair.pins") == older and read_file("stair.pins.unsaved") == one_pin
  })
}

test "a pin that's made again with no save between is the run's too" with scenarios {
  with_samples(() => {
    typed = "pin b2 0 estrela\n"
    write_file("stair.pins", typed)
    program = start(with_pins)
    program.type_text(left + each("u\r\r", "\r\r"))
    wait(1s)
    if each(true, false) {
      write_file("stair.pins", "# note\n")
      program.type_text("q")
      expect_pins_to_have_moved(program)
      expect read_file("stair.pins") == "# note\n" and read_file("stair.pins.unsaved") == one_pin
    } else {
      program.type_text("q")
      expect program.wait_for_exit(1s) == 0 and read_file("stair.pins") == typed
    }
  })
}

test "a removed file is made again for a pin that was made again, and not for one that was only opened"
    with scenarios {
  (last_key, saved): (Text, Text?) = each(("\r", one_pin), (escape, none))
  with_samples(() => {
    typed = "pin b2 0 estrela\n"
    write_file("stair.pins", typed)
    program = start(with_pins)
    program.type_text(left + "\r" + last_key)
    wait(1s)
    expect read_file("stair.pins") == typed
    remove_file("stair.pins")
    program.type_text("q")
    expect program.wait_for_exit(1s) == 0 and read_file("stair.pins") == saved
  })
}

// Returns once the unpin of B2 has gone to the .unsaved file.
fn unpin_after_a_note() -> HostProcess {
  write_file("stair.pins", two_pins)
  program = start(with_pins)
  write_file("stair.pins", two_pins + "# note\n")
  program.type_text(up + "u")
  wait(1s)
  expect read_file("stair.pins.unsaved") == second_pin
  program
}

test "an .unsaved file that's removed is made again, even after just an unpin" with scenarios {
  with_samples(() => {
    program = unpin_after_a_note()
    remove_file("stair.pins.unsaved")
    program.type_text(each("q", ctrl_c))
    expect_pins_to_have_moved(program)
    expect read_file("stair.pins") == two_pins + "# note\n"
    expect read_file("stair.pins.unsaved") == second_pin
  })
}

test "the file that the closing message names has even the pins that the run began with"
    with scenarios {
  (edited, name): (Text, Text) =
    each(("# older\n", "stair.pins.unsaved-2"), (second_pin + "# note\n", "stair.pins.unsaved"))
  with_samples(() => {
    program = unpin_after_a_note()
    write_file("stair.pins.unsaved", edited)
    program.type_text("q")
    expect program.wait_for_exit(1s) == 1 and program.stderr().contains("the pins are in {name},")
    expect read_file("stair.pins.unsaved") == edited
    expect (read_file(name) else "").starts_with(second_pin)
  })
}

test "a pins file that's removed is made again, if the run has saved" with scenarios {
  (keys, saved): (Text, Text?) = each((up + "u", second_pin), (up, none))
  with_samples(() => {
    write_file("stair.pins", two_pins)
    program = start(with_pins)
    program.type_text(keys)
    wait(1s)
    remove_file("stair.pins")
    program.type_text("q")
    expect program.wait_for_exit(1s) == 0
    expect read_file("stair.pins") == saved and read_file("stair.pins.unsaved") is none
  })
}

// README.md gives this limit.
test "an edit after an unpin is let be, even if it puts the pin back" with scenarios {
  with_samples(() => {
    write_file("stair.pins", two_pins)
    program = start(with_pins)
    program.type_text(up + "u")
    wait(1s)
    edited = concat([each(two_pins, ""), each([u8('#')], [u8(0xff)])])
    write_file("stair.pins", edited)
    program.type_text("q")
    expect program.wait_for_exit(1s) == 0 and read_file("stair.pins.unsaved") is none
    expect scenarios.read_file_bytes("stair.pins") == edited
  })
}

test "an empty file that appears during a run is another program's" with scenarios {
  with_samples(() => {
    program = start(with_pins)
    write_file("stair.pins", "")
    program.close_output()
    program.type_text("\r\rq")
    expect program.wait_for_exit(1s) == 1
    expect read_file("stair.pins") == "" and read_file("stair.pins.unsaved") == one_pin
    expect program.stderr().contains("can't print the pull list")
      and program.stderr().contains("the pins are in stair.pins.unsaved,")
  })
}

test "a free name that's taken at any point of a save isn't overwritten" with scenarios {
  with_samples(() => {
    program = start(with_pins)
    write_file("stair.pins", "# note\n")
    operation = each(1..=60)
    (_, was_free) = sim.pause_at_file_operation(
      operation,
      1m,
      () => {
        program.type_text("\r\rq")
        expect program.wait_for_exit(2m) == 1
      },
      _ => {
        is_free = read_file("stair.pins.unsaved") is none
        if is_free { write_file("stair.pins.unsaved", "# theirs\n") }
        is_free
      },
    )

    if operation == 60 { expect was_free is none }  // So no operation was left out.
    expect [read_file("stair.pins.unsaved"), read_file("stair.pins.unsaved-2")]
      == if was_free == true { ["# theirs\n", one_pin] } else { [one_pin, none] }
  })
}

test "a file that's put back as it was counts as changed" with scenarios {
  with_samples(() => {
    write_file("stair.pins", one_pin)
    program = start(with_pins)
    program.type_text("\r\r")
    expect becomes_true(1s, () => read_file("stair.pins") != one_pin)
    write_file("stair.pins", one_pin)
    program.type_text("n\r\rq")
    expect program.wait_for_exit(1s) == 1 and read_file("stair.pins") == one_pin
  })
}
