// Runs the real main on copies of the samples, and edits them while it runs.
import extra/tui
import server/scenarios { HostProcess, read_file, remove_file, wait, write_file }
import ./helpers { sample_panel, sample_stock, with_line }
import ./machine_helpers { frame, press, pull_list_after, start, with_samples }
import ./screen_helpers { down, end_key, escape, left, listed, side_rows, squeezed, status_line }

fn grid_at_line(first: Size) -> Text { sample_stock.lines()[first - 1..first + 7].join("\n") }

const estrela_grid = grid_at_line(16)

const nova =
  "tile nova\n  copies 1\n  size 138 x 138\n  glaze glossy\n  location crate 9\n{estrela_grid}\n"

const nova_last = sample_stock + nova
const nova_first = sample_stock.replace("tile estrela\n", "{nova}tile estrela\n")

const pin_two_estrelas = "\r\rn\r\r"

fn reread(program: HostProcess, stock: Str) -> Text {
  write_file("stock.txt", stock)
  press(program, "r")
}

// Each gap's number of choices, or ✓ if it's pinned.
fn counts(screen: Str) -> Text {
  side_rows(screen).map(row => row.words().list()[1]).join(" ")
}

// The pull list's rows for tiles to pull and for pins, after q.
fn quit(program: HostProcess) -> List<Text> {
  squeezed(pull_list_after(program, ""))
    .filter(line => line.starts_with("[ ]") or line.contains("°"))
}

const two_estrelas: List<Text> = [
  "[ ] 2 estrela crate 1 140 x 140 glossy 0",
  "B2 estrela 0°",
  "C2 estrela 90°",
]

test "the line of keys names r, and fits in 80 columns" with scenarios {
  with_samples(() => {
    expect press(start(), "").lines()[23]
      == "z zoom  enter open  u unpin  n next gap  p pull list  r reread  q print and quit"
  })
}

test "a new design is offered after r, and not before" with scenarios {
  with_samples(() => {
    program = start()
    write_file("stock.txt", nova_last)
    expect press(program, "\r").contains("B2: 5 choices")
    expect counts(press(program, escape)) == "5 5 5 5 3"

    screen = press(program, "r")
    expect status_line(screen) == "Read the stock again: 9 designs."
      and counts(screen) == "6 6 6 6 4"
    expect listed(press(program, "nnnn\r"))[0] == "nova 180° 24 exact same"
  })
}

test "r counts the designs, even if the file hasn't changed" with scenarios {
  with_samples(() => {
    program = start()
    expect status_line(press(program, "r")) == "Read the stock again: 8 designs."
    expect status_line(reread(program, sample_stock.cut_text("tile estrela\n").0 + nova))
      == "Read the stock again: 1 design."
  })
}

test "pins keep their designs, wherever those now stand" with scenarios {
  with_samples(() => {
    program = start()
    expect counts(press(program, pin_two_estrelas)) == "✓ ✓ 2 2 2"
    screen = reread(program, nova_first)
    expect side_rows(screen)[..2] == ["B2 ✓ estrela", "C2 ✓ estrela"]
      and counts(screen) == "✓ ✓ 3 3 3"
    expect quit(program) == two_estrelas
  })
}

test "a pinned design has its new copies, size and location" with scenarios {
  with_samples(() => {
    program = start()
    _ = press(program, pin_two_estrelas)
    stock = sample_stock.replace(
      "tile estrela\n  copies 2\n  size 140 x 140\n  glaze glossy\n  location crate 1\n",
      "tile estrela\n  copies 3\n  size 140 x 143\n  glaze glossy\n  location crate 12\n",
    )
    expect counts(reread(program, stock)) == "✓ ✓ 3 3 3"
    expect quit(program) == [
      "[ ] 2 estrela crate 12 140 x 143 glossy 1",
      "B2 estrela 0° 3 mm too tall",
      "C2 estrela 90° 3 mm too wide",
    ]
  })
}

test "the cursor and the zoom stay, and a mended grid is no longer a near miss" with scenarios {
  with_samples(() => {
    program = start()
    _ = press(program, "nnnnz")
    rosa_grid = grid_at_line(86)
    expect reread(program, sample_stock.replace(rosa_grid, estrela_grid)).contains("::::")

    screen = press(program, "\r")
    expect screen.contains("E3: 4 choices")
    expect listed(screen).map(row => row.cut_text("°").0)
      == ["estrela do Porto 0", "estrela 180", "rosa 180", "estrela lascada 90"]
    expect listed(press(program, "m")).map(row => row.cut_text("°").0)
      == ["estrela verde 180", "folha 270", "xadrez 90", "vento 0"]
  })
}

test "a stock that has a mistake or is missing isn't taken, and r can be tried again"
    with scenarios {
  with_samples(() => {
    program = start()
    _ = press(program, pin_two_estrelas)
    screen = reread(program, with_line(nova_last, 12, "  copies many"))
    expect status_line(screen) == "stock.txt:12: expected a whole number of copies"
    expect counts(screen) == "✓ ✓ 2 2 2"

    remove_file("stock.txt")
    expect status_line(press(program, "r")) == "stock.txt: no such file or folder"
    if each(false, true) { expect counts(reread(program, nova_last)) == "✓ ✓ 3 3 3" }
    expect quit(program) == two_estrelas
  })
}

test "r works only on the panel, and doesn't read the panel file" with scenarios {
  with_samples(() => {
    program = start()
    write_file("stock.txt", nova_last)
    write_file("panel.txt", sample_panel.replace("Stair at", "Hall at"))
    for keys in ["\r", "m", escape + "p"] {
      before = press(program, keys)
      expect press(program, "r") == before and not before.contains("reread")
    }

    expect counts(press(program, escape)) == "5 5 5 5 3"
    screen = press(program, "r")
    expect counts(screen) == "6 6 6 6 4" and screen.contains("Stair at Rua das Flores")
  })
}

test "r saves nothing, and later pins are saved as before" with scenarios {
  with_samples(() => {
    saved = "pin B2 0 estrela\n\n# check in daylight\npin C2 90 estrela\n"
    write_file("p", saved)
    program = start("stock.txt panel.txt --pins p")
    _ = reread(program, nova_first)
    wait(1s)
    if each(false, true) {
      _ = press(program, "nn\r\r")
      _ = quit(program)
      expect read_file("p")
        == "panel Stair at Rua das Flores\n{saved.replace("\n\n", "\n")}pin E3 180 nova\n"
    } else {
      expect quit(program) == two_estrelas and read_file("p") == saved
    }

    expect read_file("p.unsaved") is none
  })
}

// How many characters have this color behind them.
fn count_of(program: HostProcess, color: tui.Color) -> Int {
  frame(program)
    .runs()
    .sum(
      runs => runs.filter(run => run.style.background == color).sum(run => run.text.char_count())
    )
}

test "the surviving tiles are drawn in the new colors" with scenarios {
  with_samples(() => {
    program = start()
    (old_blue, new_blue) = (tui.Color.rgb(0x1d, 0x3f, 0x94), tui.Color.rgb(0, 0, 0x80))
    _ = press(program, each("", "z"))
    blue_cells = count_of(program, old_blue)
    stock = sample_stock
      .replace("color w #f3efe2\n", "")
      .replace("color m #6a3058\n", "color m #6a3058\ncolor w #f3efe2\n")
      .replace("#1d3f94", "#000080")
    expect counts(reread(program, stock)) == "5 5 5 5 3"
    expect blue_cells > 0 and count_of(program, new_blue) == blue_cells
    expect count_of(program, old_blue) == 0
  })
}

// The rows above the status line, with their colors.
fn picture(program: HostProcess) -> List<List<tui.Run>> { frame(program).runs().first_items(22) }

test "nothing is taken from a stock that doesn't suit the pins or the panel" with scenarios {
  stock = nova_first.replace("#1d3f94", "#000080")
  (edited, reason): (Text, Text) = each(
    (
      stock.replace("tile estrela\n", "tile sol\n"),
      "estrela can't stay pinned at B2: the stock has no such design",
    ),
    (
      stock.replace("copies 2", "copies 1"),
      "estrela can't stay pinned at C2: every copy is pinned elsewhere",
    ),
    (
      stock.replace("copies 2", "copies 0"),
      "estrela can't stay pinned at B2: the stock has no copies of it",
    ),
    (
      stock.replace("yyobwwlb", "byobwwlb"),
      "estrela can't stay pinned at B2: it clashes at B1, A2",
    ),
    (
      stock.replace("color y", "color Y").replace("y", "Y"),
      "The stock doesn't suit panel.txt:6: no color is named y",
    ),
    (
      "color w red\ntile t\n copies 1\n size 1 x 1\n glaze tin\n w",
      "The stock doesn't suit panel.txt:5: this tile has 8 rows, but the first in stock has 1",
    ),
    ("", "stock.txt: there are no tiles"),
  )
  with_samples(() => {
    program = start()
    _ = press(program, pin_two_estrelas)
    before = picture(program)
    expect status_line(reread(program, edited)) == reason
    _ = press(program, "\r" + escape)
    expect picture(program) == before and quit(program) == two_estrelas
  })
}

test "of two pins that would clash, the first is named, with each neighbor that it clashes with"
    with scenarios {
  right_slip = with_line(sample_stock, 20, "  wwwblbwy")
  (edited, neighbors) = each(
    (right_slip, "C2"),
    (with_line(sample_stock, 44, "  ylbwywlb"), "C2"),
    (with_line(sample_stock, 16, "  yyobywlb"), "B1"),
    (with_line(right_slip, 16, "  yyobywlb"), "B1, C2"),
  )
  with_samples(() => {
    program = start()
    _ = press(program, "\r\rn\r" + down + "\r")
    expect status_line(reread(program, edited))
      == "estrela can't stay pinned at B2: it clashes at {neighbors}"
    expect quit(program)[2..]
      == ["B2 estrela 0°", "C2 estrela do Porto 270° 2 mm too narrow, 3 mm too short"]
  })
}

test "a pin that both clashes and has no copy is refused for the copy" with scenarios {
  with_samples(() => {
    write_file("p", "pin B2 0 estrela\npin E3 180 estrela\n")
    program = start("stock.txt panel.txt --pins p")
    slipped = with_line(sample_stock, 20, "  wwwblbwy")
    expect status_line(reread(program, slipped))
      == "estrela can't stay pinned at E3: it clashes at D3"
    expect status_line(reread(program, with_line(slipped, 12, "  copies 1")))
      == "estrela can't stay pinned at E3: every copy is pinned elsewhere"
  })
}

test "the panel's own colors stay, and a stock can't take their letters or shades" with scenarios {
  with_samples(() => {
    write_file("panel.txt", sample_panel.replace("yoo??wwl", "yoorrwwl") + "color r #ff0000\n")
    program = start()
    before = picture(program)
    expect count_of(program, tui.Color.rgb(255, 0, 0)) > 0
    write_file("panel.txt", sample_panel)
    (color, said) = each(
      ("", "Read the stock again: 8 designs."),
      ("color r red", "Read the stock again: 8 designs."),
      ("color r pink", "The stock doesn't suit panel.txt:43: r is already #ffc0cb"),
      ("color x red", "The stock doesn't suit panel.txt:43: that color is already x"),
    )
    expect status_line(reread(program, sample_stock + color)) == said and picture(program) == before
  })
}

test "a panel with no surviving tile takes a stock with finer grids" with scenarios {
  with_samples(() => {
    tile = "color w white\ntile t\n copies 2\n size 1 x 1\n glaze tin\n"
    write_file("stock.txt", tile + " w")
    write_file("panel.txt", "title Rua das Flores\nsize 1 x 1\nglaze tin\nlayout\n _ _")
    program = start()
    _ = press(program, "\r\rn")
    expect counts(reread(program, tile + " ww\n ww")) == "✓ 1"
    expect press(program, "\r").contains("2 edge cells agree, 6 unknown")
  })
}

test "a pin keeps its turn, even if its new grid makes that look like a smaller one"
    with scenarios {
  with_samples(() => {
    tile = "color w white\ntile t\n copies 1\n size 1 x 2\n glaze tin\n ww\n"
    write_file("stock.txt", tile + " w?")
    write_file("panel.txt", "title Rua das Flores\nsize 1 x 2\nglaze tin\nlayout\n _")
    program = start()
    _ = press(program, "\r" + end_key + "\r")
    _ = reread(program, tile + " ww")
    expect press(program, "\r").contains("│2 x 1 mm, tin ")
    expect status_line(press(program, escape)) == "A1 is pinned: t, turned 270°."
  })
}

test "the whole reason is shown, however long the file's path is" with scenarios {
  with_samples(() => {
    name = "salvaged-tiles-from-the-stair-at-rua-das-flores.txt"
    path = "{"archive/".repeat(10)}{name}"
    write_file(path, sample_stock)
    program = start("{path} panel.txt")
    write_file(path, with_line(sample_stock, 13, "  size large"))
    expect status_line(press(program, "r"))
      == "{name}:13: expected a width and a height in whole millimeters, such as 140 x 138"

    write_file(path, "word".repeat(1000))
    expect counts(press(program, "r")) == "5 5 5 5 3"
    remove_file(path)
    expect status_line(press(program, "r")) == "{name}: no such file or folder"
  })
}

test "a design can leave the stock once it's unpinned, even before that's saved" with scenarios {
  with_samples(() => {
    write_file("p", "pin B2 0 estrela\n")
    program = start("stock.txt panel.txt --pins p")

    // Nova stands where estrela did, and is pinned at the same turn.
    write_file("stock.txt", sample_stock.replace("tile estrela\n", "tile nova\n"))
    program.type_text(left + "ur\r\r")
    expect quit(program) == ["[ ] 1 nova crate 1 140 x 140 glossy 1", "B2 nova 0°"]
    expect read_file("p") == "panel Stair at Rua das Flores\npin B2 0 nova\n"
  })
}

test "r doesn't read the pins file, or take its pins for new ones" with scenarios {
  with_samples(() => {
    write_file("p", "pin B2 0 estrela\npin C2 90 estrela\n")
    program = start("stock.txt panel.txt --pins p")
    write_file("p", "pin B2 0 estrela verde\n")
    _ = reread(program, nova_first)
    expect quit(program) == two_estrelas
    expect read_file("p") == "pin B2 0 estrela verde\n" and read_file("p.unsaved") is none
  })
}

test "whatever fails as r reads, the pull list is all of one stock" with scenarios {
  with_samples(() => {
    program = start()
    _ = press(program, pin_two_estrelas)
    write_file(
      "stock.txt",
      nova_first.replace("copies 2", "copies 3").replace("crate 1", "crate 7"),
    )
    simulate(() => _ = press(program, "r"))
    if program.wait_for_exit(5s) is not none { return }  // The fault ended it.

    is_new = counts(press(program, "")) != "✓ ✓ 2 2 2"
    pull = if is_new { "[ ] 2 estrela crate 7 140 x 140 glossy 1" } else { two_estrelas[0] }
    expect quit(program) == [Text(pull)] + two_estrelas[1..]
  })
}
