// How the program starts and ends.
import server/scenarios { read_file, write_file }
import ./helpers { sample_stock }
import ./machine_helpers {
  complaint, one_pin, press, pull_list_after, screen, start, with_pins, with_samples, without_pins,
}
import ./screen_helpers { ctrl_c, down, side_rows, status_line }

test "q prints the pull list, and nothing else" with scenarios {
  with_samples(() => {
    program = start()
    expect press(program, "n").contains("C2 is open")
    program.type_text("q")
    expect program.wait_for_exit(1s) == 0
    expect program.stdout()
      == "Pull list: Stair at Rua das Flores\n0 of 5 gaps pinned\n\nStill open: B2, C2, B3, C3, E3\n"
  })
}

const readme: Str = embed "../README.md"

test "the example in README.md prints what it shows" with scenarios {
  with_samples(() => {
    printed = pull_list_after(start(), "\r\rn\r" + down + "\r")
    shown = printed.lines().map(line => "    {line}".trim_end() + "\n").join("")
    expect readme.contains("prints this:\n\n{shown}\nOnly q")
  })
}

test "a finished panel has no open gap to go to, to print or to start at" with scenarios {
  with_samples(() => {
    program = start(with_pins)
    expect status_line(press(program, "\r\rn".repeat(5))) == "No gap is still open."
    list = pull_list_after(program, "")
    expect list.contains("5 of 5 gaps pinned") and not list.contains("Still open")
    expect status_line(screen(start(with_pins))) == "A1 is still on the wall."
  })
}

test "a long name is cut short on the screen, but is printed and saved whole" with scenarios {
  with_samples(() => {
    name = "estrela azul e amarela da Fábrica Viúva Lamego, Lisboa"
    write_file("stock.txt", sample_stock.replace("tile estrela\n", "tile {name}\n"))
    program = start(with_pins)
    rows = side_rows(press(program, "\r"))
    expect rows.has("estrela azul e a… 0° 16 exact same")
    expect rows.has("estrela azul e amarela da Fábrica Viúva…")
    expect pull_list_after(program, "\r").count(name) == 2
    expect read_file("stair.pins") == one_pin.replace("estrela", name)
  })
}

test "Ctrl-C prints nothing, and isn't a success" with scenarios {
  with_samples(() => {
    program = start()
    program.type_text(ctrl_c)
    expect program.wait_for_exit(1s) == 130 and program.stdout() == ""
  })
}

test "it says what keeps it from starting" with scenarios {
  with_samples(() => {
    write_file("empty.txt", "")
    expect complaint("panel.txt stock.txt")
      == "tilegap: panel.txt:1: \"title\" isn't one of: color, tile\n"
    expect complaint("stock.txt empty.txt") == "tilegap: empty.txt: the panel needs \"title\"\n"
    expect complaint("stock.txt lost.txt") == "tilegap: lost.txt: no such file or folder\n"
    expect complaint(without_pins).starts_with("tilegap: can't use the terminal")
  })
}

test "a color that only the panel has is drawn" with scenarios {
  with_samples(() => {
    headings = "title Rua das Flores\nsize 140 x 140\nglaze glossy\ncolor r red\n"
    write_file("panel.txt", headings + "tile rust\n{" rrrrrrrr\n".repeat(8)}layout\n rust _")
    program = start()
    expect press(program, "z").contains("r r r r r r r r")
  })
}

test "a terminal with few colors starts in the close-up" with scenarios {
  (settings, is_close_up): (List<Text>, Bool) = each(
    (["TERM=xterm-256color"], false),
    (["TERM=xterm-256color", "NO_COLOR=1"], true),
    (["TERM=vt100"], true),
  )
  with_samples(settings.map(setting => setting[..]), () => {
    expect screen(start()).contains("::::") == is_close_up
  })
}
