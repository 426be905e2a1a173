// When pins are saved, and what the file then has, if nothing else changes it and the disk works.
// The other saving_*.tests have the rest.
import system
import unix
import server/scenarios { becomes_true, read_file, wait, write_file }
import ./helpers { at, design_of, load_board, no_sources, panel_of, sample_panel, sample_stock }
import ./machine_helpers {
  complaint, expect_to_show, one_pin, pull_list_after, screen, start, two_pins, with_pins,
  with_samples,
}
import ./restock { restocked }
import ./screen_helpers { ctrl_c, ctrl_z, escape, right, up }
import ./view

test "pins are saved as they're made, so even a killed run can be carried on" with scenarios {
  with_samples(() => {
    first = start(with_pins)
    first.type_text("\r\r")
    expect becomes_true(1s, () => read_file("stair.pins") == one_pin)
    first.signal(:kill)

    second = start(with_pins)
    expect_to_show(second, "C2 is open")
    second.type_text("\r\r" + each("q", ctrl_c))
    _ = second.wait_for_exit(1s)
    expect read_file("stair.pins") == two_pins
  })
}

test "a pin is saved within a quarter of a second, even while keys keep coming" with scenarios {
  with_samples(() => {
    program = start(with_pins)
    program.type_text("\r\r")
    for _ in 0..6 {
      wait(45ms)
      program.type_text("z")
    }

    expect read_file("stair.pins") == one_pin
  })
}

// A key takes no time on the simulated machine, so this sleeps for each one of a burst.
test "however slow the keys are, none is handled while a pin has waited 250 ms" (
  choices: [u8; 12],
  delays: [u8; 5],
) with Fs, Disk, FileInfo, FileControl = system.FakeDisk.new() {
  keys = choices.map(choice => ["\r\rn", "\r\r", "u", "n", "z", "pp", "x"][choice % 7]).join("")
  var (board, palette) = load_board(sample_stock, sample_panel)
  var saver: Saver? = Saver.open("p", edit board)
  var app = App.new(board, palette), session = ui.Session.new((80, 24))
  var last_in_step = Clock.monotonic(), waits = List<Duration>()
  session.send_keys(keys, uses_alt: false)
  _ = session.render((edit provider) => with ui.View = edit provider {
    view.show(edit app, no_sources)
    autosave(edit saver, app.board)
    ui.intercept_keys(_ => {
      saved = Fs.files.get("p")?.utf8_lossy() else "panel Stair at Rua das Flores\n"
      if saved == pins_file.text(app.board, Comments {}) { last_in_step = Clock.monotonic() }

      waits.push(Clock.monotonic() - last_in_step)
      _ = tasks.sleep(2ms * delays[waits.size % delays.size])
      false
    })
  })

  expect waits.size == keys.size
  expect waits.filter(waited => waited >= 250ms) == []
}

test "no control key keeps a pin from being saved in time" with scenarios {
  with_samples(() => {
    program = start(with_pins)
    program.type_text("\r\r")
    program.type_bytes([u8(each(0..32))])
    wait(270ms)
    expect read_file("stair.pins") == one_pin
  })
}

// No timer runs while the program is suspended, and it may never be resumed.
test "a pin is saved before Ctrl-Z suspends the program" with scenarios {
  with_samples(() => {
    program = start(with_pins)
    program.type_text("\r\r" + ctrl_z)
    wait(50ms)
    expect read_file("stair.pins") == one_pin
  })
}

test "a signal saves the last pin, and prints nothing" with scenarios {
  with_samples(() => {
    program = start(with_pins)
    program.type_text("\r\r")
    wait(50ms)
    expect screen(program).contains("B2 is pinned") and read_file("stair.pins") is none
    (signal, exit_code) = each((unix.SignalKind.term, 143), (unix.SignalKind.hup, 129))
    program.signal(signal)
    expect program.wait_for_exit(1s) == exit_code and program.stdout() == ""
    expect read_file("stair.pins") == one_pin
  })
}

test "a pull list that can't be printed is a failure, and the pins are still saved" with scenarios {
  with_samples(() => {
    program = start(with_pins)
    program.close_output()
    program.type_text("\r\rq")
    expect program.wait_for_exit(1s) == 1 and read_file("stair.pins") == one_pin
  })
}

test "a run that changes no pin leaves the file's comments alone" with scenarios {
  with_samples(() => {
    saved = "# Monday\r\npin b2 0 estrela\r\n"
    write_file("stair.pins", saved)
    program = start(with_pins)
    program.type_text("n\r" + escape + "q")
    expect program.wait_for_exit(1s) == 0 and read_file("stair.pins") == saved
  })
}

test "a save keeps the file's comments, even those of a gap that's unpinned" with scenarios {
  with_samples(() => {
    top = "# top\npanel Stair at Rua das Flores\n"
    write_file("stair.pins", top + "# check in daylight\npin C2 90 estrela\n# end\n")
    program = start(with_pins)
    program.type_text("\r\r")
    wait(1s)
    expect read_file("stair.pins")
      == top + "pin B2 0 estrela\n# check in daylight\npin C2 90 estrela\n# end\n"
    program.type_text(right + "uq")
    expect program.wait_for_exit(1s) == 0
    expect read_file("stair.pins") == top + "pin B2 0 estrela\n# check in daylight\n# end\n"
  })
}

test "in the next run, an unpinned gap's comment belongs to the pin below it" with scenarios {
  with_samples(() => {
    title = "panel Stair at Rua das Flores\n"
    write_file("stair.pins", title + "# ask\npin B2 0 estrela\npin C2 90 estrela\n")
    _ = pull_list_after(start(with_pins), up + "u")
    _ = pull_list_after(start(with_pins), "\r\r")
    expect read_file("stair.pins") == title + "pin B2 0 estrela\n# ask\npin C2 90 estrela\n"
  })
}

test "a pins file that no longer holds is reported, and left alone" with scenarios {
  with_samples(() => {
    saved = one_pin + "pin C2 90 estrela\npin B3 270 estrela\n"
    write_file("stair.pins", saved)
    expect complaint(with_pins)
      == "tilegap: stair.pins:4: this can't be pinned: every copy is pinned elsewhere\n"
    expect read_file("stair.pins") == saved
  })
}

test "a pins file that can't be read isn't taken for an empty one" with scenarios {
  with_samples(() => {
    write_file("stair.pins", [0xff, 0xfe])
    expect complaint(with_pins).starts_with("tilegap: stair.pins: ")
  })
}

test "a save is due when a pin's design has another name, and not when it has moved in the stock"
    with Fs, Disk, FileInfo, FileControl = system.FakeDisk.new() {
  io.save("p", "pin b1 0 blue\n")
  var board = Board.new(panel_of(["bb bb, _, _"]), [
    design_of("two  tone", "bw bw"),
    design_of("blue", "bb bb"),
  ])
  saver = Saver.open("p", edit board)
  board = restocked(board, [design_of("blue", "bb bb"), design_of("navy", "bb bb")], 2)
  expect not saver.is_due(board) and not saver.has_lost_pins(App.new(board, Map()))

  // Navy stands where blue did.
  board.pin(at("B1"), each(Pin { design: 1, turn: :upright }, Pin { design: 0, turn: :half }))
  expect saver.is_due(board)
}
