// Runs the real main while its disk is full, slow or failing, and while its saves crash.
import server/scenarios { becomes_true, main_host, power_loss, read_file, wait, write_file }
import ./machine_helpers {
  expect_to_show, one_pin, press, screen, start, two_pins, with_pins, with_samples,
}
import ./main { time_to_stop }
import ./screen_helpers { ctrl_c }

test "a full disk is reported, and the pins are saved once there's room" with scenarios {
  with_samples(() => {
    program = start(with_pins)
    main_host().edit_disk(disk => disk.free_bytes = 0)
    program.type_text("\r\r")
    expect_to_show(program, "can't save the pins")
    main_host().edit_disk(disk => disk.free_bytes = 1 << 20)
    expect becomes_true(1s, () => not screen(program).contains("can't save"))
    expect read_file("stair.pins") == one_pin
  })
}

test "a failed save's warning goes away, even if its pin was taken back" with scenarios {
  with_samples(() => {
    program = start(with_pins)
    main_host().edit_disk(disk => disk.free_bytes = 0)
    program.type_text("\r\r")
    expect_to_show(program, "can't save the pins")
    expect press(program, "u").contains("back in stock")
    main_host().edit_disk(disk => disk.free_bytes = 1 << 20)
    expect becomes_true(1s, () => not screen(program).contains("can't save"))
  })
}

test "if the pins file still can't be written at the end, the pins go to a new one" with scenarios {
  with_samples(() => {
    program = start(with_pins)
    write_file("stair.pins/photo", "")  // It's now a folder.
    program.type_text("\r\r")
    expect_to_show(program, "can't save the pins")
    program.type_text(ctrl_c)
    expect program.wait_for_exit(1s) == 1 and read_file("stair.pins.unsaved") == one_pin
    expect program.stderr()
      .ends_with("the pins are in stair.pins.unsaved, since their file can't be written\n")
  })
}

test "if the file's folder is renamed, later pins are printed, and said not to be saved"
    with scenarios {
  with_samples(() => {
    main_host().edit_disk(disk => disk.folders["j"] = true)
    program = start("stock.txt panel.txt --pins j/x")
    program.type_text("\r\r")
    wait(1s)
    main_host().edit_disk(disk => {
      disk.files["k/x"] = disk.files.swap_remove("j/x") else panic("it was saved")
      _ = disk.folders.swap_remove("j")
    })

    program.type_text("n\r\r")
    wait(1s)
    warning = "can't save the pins: j/x: no such file or folder"
    expect screen(program).contains(warning)
    program.type_text("q")
    expect program.wait_for_exit(1s) == 1 and program.stderr().ends_with("tilegap: {warning}\n")
    expect program.stdout().contains("B2   estrela") and program.stdout().contains("C2   estrela")
    expect read_file("k/x") == one_pin
  })
}

test "whatever fails during a save, the file has the old pins or the new" with scenarios {
  with_samples(() => {
    write_file("stair.pins", one_pin)
    program = start(with_pins)
    simulate(() => {
      program.type_text("\r\r")
      wait(1s)
      program.type_text("q")
      _ = program.wait_for_exit(1m)
    })

    power_loss()
    saved = read_file("stair.pins")
    expect saved == two_pins or (saved == one_pin and program.exit_code() != 0)
  })
}

// A save can fail after it has replaced the file, and the pins may change before the next try.
fn expect_saving_to_recover(replay: Str = "") {
  with_samples(() => {
    program = start(with_pins)
    simulate(replay: replay, () => {
      program.type_text("\r\r")
      wait(300ms)
      program.type_text("n\r\r")
      wait(1s)
    })

    // The fault may have ended it, or have sent a signal that it's still saving after.
    if program.wait_for_exit(time_to_stop) is not none { return }
    program.type_text("q")
    expect program.wait_for_exit(1m) == 0
    expect read_file("stair.pins") == two_pins
  })
}

test "a run never takes its own failed save for another program's" with scenarios {
  expect_saving_to_recover()
}

test "not even after a panic that comes once the file has been replaced" with scenarios {
  expect_saving_to_recover(replay: "task_panic(Disk.sync_yielding, 2)")
}

// The second fault is in the save that comes before the n.
test "a save that crashes or is canceled doesn't swallow the key that comes after it"
    with scenarios {
  fault = each("task_panic", "cancel")
  expect_saving_to_recover(replay: "{fault}(Disk.sync_yielding, 1), {fault}(Disk.sync_yielding, 2)")
}

test "whatever fails as the pins move to a new file, they all end up in that one" with scenarios {
  with_samples(() => {
    program = start(with_pins)
    write_file("stair.pins", "# note\n")
    write_file("stair.pins.unsaved", "# earlier\n")
    simulate(() => {
      program.type_text("\r\r")
      wait(300ms)
      program.type_text("n\r\r")
      wait(1s)
    })

    if program.wait_for_exit(time_to_stop) is none {  // Or else the fault ended it.
      program.type_text(ctrl_c)
      expect program.wait_for_exit(1m) == 1
      expect read_file("stair.pins.unsaved-2") == two_pins
      expect read_file("stair.pins.unsaved-3") is none
    }

    expect read_file("stair.pins") == "# note\n"
      and read_file("stair.pins.unsaved") == "# earlier\n"
  })
}

test "a signal in the middle of a slow save loses no pin" with scenarios {
  with_samples(() => {
    program = start(with_pins)
    scenarios.set_disk_fault(:slow(700ms))
    program.type_text("\r\r")
    wait(each(400ms, 1100ms))
    program.signal(:term)
    expect program.wait_for_exit(time_to_stop) == 143 and read_file("stair.pins") == one_pin
  })
}

test "a second Ctrl-C, or a hangup, doesn't cut the last save short" with scenarios {
  with_samples(() => {
    program = start(with_pins)
    scenarios.set_disk_fault(:slow(300ms))
    program.type_text("\r\r" + ctrl_c)
    wait(100ms)
    expect read_file("stair.pins") is none
    if each(true, false) { program.type_text(ctrl_c) } else { program.signal(:hup) }
    expect program.wait_for_exit(5s) is not none and read_file("stair.pins") == one_pin
  })
}
