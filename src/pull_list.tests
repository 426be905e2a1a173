import server/scenarios { write_file }
import ./face { Turn }
import ./helpers { at, design_of, panel_of, sample_stock, with_line }
import ./machine_helpers { pull_list_after, start, with_pins, with_samples }
import ./stock { Design, Dimensions, Glaze }

fn sample_board() -> Board {
  stock: List<Design> = [
    Design { ..design_of("blue", "bb bb", copies: 5), location: "crate 2" },
    design_of("unused", "ww ww"),
    Design {
      ..design_of("bordadura", "b? b?"),
      dimensions: Dimensions { width: 137, height: 142 },
      glaze: Glaze("matte"),
      location: "crate 1",
    },
  ]
  Board.new(panel_of(["bb bb, _, _, _, _"]), stock)
}

test "the list says what to pull, crate by crate, and how each tile is set" {
  var board = sample_board()
  board.pin(at("E1"), Pin { design: 2, turn: :quarter })
  board.pin(at("C1"), Pin { design: 0, turn: :half })
  board.pin(at("B1"), Pin { design: 0, turn: :upright })
  expect text(board) == """
    Pull list: Stair
    3 of 4 gaps pinned

         Pull  Design     From     Size (mm)  Glaze   Leaves
    [ ]     1  bordadura  crate 1  137 x 142  matte        0
    [ ]     2  blue       crate 2  140 x 140  glossy       3

    Gap  Design     Turn  Note
    B1   blue         0°
    C1   blue       180°
    E1   bordadura   90°  no edge confirms it, 2 mm too wide, 3 mm too short, matte glaze

    Turns are clockwise, from the way that the tile is drawn in the stock file.

    Still open: D1

    """
}

// The note for a tile of this size, in a gap that's 150 wide and 100 tall.
fn note_for(width: Int, height: Int, turn: Turn) -> Text {
  var wall = panel_of(["bb bb, _"])
  wall.slots[at("B1")] = :gap(Dimensions { width: 150, height: 100 })
  tile = Design { ..design_of("blue", "bb bb"), dimensions: Dimensions { width, height } }
  var board = Board.new(wall, [tile])
  board.pin(at("B1"), Pin { design: 0, turn })
  row = text(board).lines().first_where(line => line.starts_with("B1")) else panic("B1 is pinned")
  (row.cut_text("°").1 else "").trim()
}

test note_for {
  150, 100, :upright        => ""
  100, 150, :quarter        => ""
  150, 103, :half           => "3 mm too tall"
  150, 96, :upright         => "4 mm too short"
  151, 100, :upright        => "1 mm too wide"
  100, 148, :three_quarters => "2 mm too narrow"
  150, 100, :quarter        => "50 mm too narrow, 50 mm too tall"
}

test "drifts go clockwise from the top, after the lack of an edge and before the size" {
  var wall = panel_of(["_, ?? ba, _", "?b ?a, _, a? b?", "_, ab ??, _"])
  wall.drift = 1
  tile = Design {
    ..design_of("checks", "ab ba"),
    dimensions: Dimensions { width: 141, height: 140 },
  }

  var board = Board.new(wall, [tile])
  board.pin(at("B2"), Pin { design: 0, turn: :upright })
  drifts = ["B1", "C2", "B3", "A2"].map(name => "2 cells drift at {name}").join(", ")
  expect text(board).contains("0°  no edge confirms it, {drifts}, 1 mm too wide\n")
}

test "a tile that was unpinned isn't pulled" {
  var board = sample_board()
  board.pin(at("B1"), Pin { design: 0, turn: :upright })
  board.unpin(at("B1"))
  expect text(board) == "Pull list: Stair\n0 of 4 gaps pinned\n\nStill open: B1, C1, D1, E1\n"
}

// There are numbers that no Int holds, and characters that sort on both sides of the digits.
const location_pieces: List<Text> = [
  "", "2", "10", "0", "02", "a", " ", "-", ":", "B", "é", "18446744073709551616",
]

// Numbers of one width sort by their values as they are.
fn padded(location: Str) -> Text {
  var result = "", digits = ""
  for char in "{location}\0".chars {
    if char is '0'..='9' {
      digits.push_char(char)
      continue
    }

    if not digits.is_empty() { result.add(digits.pad_start(60, '0')) }
    digits.clear()
    result.push_char(char)
  }

  result
}

test "locations go by their numbers' values, then by text, and then by the stock" (
  choices: [[u8; 3]; 6],
) {
  locations =
    choices.map(row => row.map(choice => location_pieces[choice % location_pieces.size]).join(""))
  stock = List.filled_by(6, design => Design {
    ..design_of("d{design}", "bb bb"),
    location: locations[design],
  })

  var board = Board.new(panel_of(["_, _, _, _, _, _"]), stock)
  for design in 0..6 {
    board.pin(Place { row: 0, column: 5 - design }, Pin { design, turn: :upright })
  }

  listed = text(board)
    .lines()
    .filter(line => line.starts_with("[ ]"))
    .map(line => Text(line.words().list()[3]))
  expect listed == stock
    .sorted_by(each => (padded(each.location), each.location, each.name))
    .map(each => each.name)
}

test "crate 10 comes after crate 3 on the pull list" with scenarios {
  with_samples(() => {
    write_file("stock.txt", with_line(sample_stock, 15, "  location crate 10"))
    pulls = pull_list_after(start(with_pins), "\r\rn".repeat(5))
      .lines()
      .filter(line => line.starts_with("[ ]"))
      .map(line => line.words().list().join(" "))
    expect pulls == [
      "[ ] 1 estrela lascada crate 1 140 x 140 glossy 0",
      "[ ] 2 estrela do Porto crate 3 137 x 138 glossy 0",
      "[ ] 2 estrela crate 10 140 x 140 glossy 0",
    ]
  })
}
