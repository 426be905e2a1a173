// Runs the real main on a panel whose lines may drift. joint.tests has the rule itself, and
// view.tests has how it's shown.
import server/scenarios { read_file, write_file }
import ./helpers { lined_panel, lined_stock }
import ./machine_helpers {
  complaint, expect_to_show, lined_notes, start, with_pins, with_samples, without_pins,
}
import ./screen_helpers { down }

test "a wrong drift is refused at its line" with scenarios {
  with_samples(() => {
    (drift, line) =
      each(("drift 4", 4), ("drift -1", 4), ("drift one", 4), ("drift", 4), ("drift 1\ndrift 1", 5))
    write_file("stock.txt", lined_stock())
    write_file("panel.txt", lined_panel(drift))
    expect complaint(without_pins).starts_with("tilegap: panel.txt:{line}: ")
  })
}

test "a saved pin that drifts holds only while the panel allows that" with scenarios {
  with_samples(() => {
    saved = "panel Lines\npin A2 0 aside\n"
    write_file("stock.txt", lined_stock())
    write_file("panel.txt", lined_panel())
    write_file("stair.pins", saved)
    program = start(with_pins, title: "Lines")
    expect_to_show(program, "A2  ✓ aside")
    program.type_text("q")
    expect program.wait_for_exit(1s) == 0

    write_file("panel.txt", lined_panel(""))
    expect complaint(with_pins)
      == "tilegap: stair.pins:2: this can't be pinned: it breaks a neighbor's lines\n"
    expect read_file("stair.pins") == saved
  })
}

test "two pins that drift against each other both say so, until one is unpinned" with scenarios {
  with_samples(() => {
    aside_and_straight = "\r" + down.repeat(5) + "\rn\r" + down.repeat(4) + "\r"
    expect lined_notes(aside_and_straight) == [
      "2 cells drift at A1, 2 cells drift at A3",
      "2 cells drift at A2, 2 mm too narrow, 2 mm too short",
    ]
    expect lined_notes(aside_and_straight + "u") == ["2 cells drift at A1"]
  })
}
