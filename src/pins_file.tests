import ./helpers { at, design_of, panel_of }

fn sample_board() -> Board {
  Board.new(panel_of(["bb bb, _, _"]), [
    design_of("two  tone", "bw bw", copies: 2),
    design_of("blue", "bb bb"),
  ])
}

fn mistake_in(saved: Str) -> Text {
  var board = sample_board()
  _ = restore(saved, edit board) catch e { return "{e.line_number else 0}: {e.message}" }
  "none"
}

test "pins read back as they were written" {
  var board = sample_board(), restored = sample_board()
  board.pin(at("C1"), Pin { design: 0, turn: :half })
  board.pin(at("B1"), Pin { design: 0, turn: :upright })
  expect text(board, Comments {}) == "panel Stair\npin B1 0 two  tone\npin C1 180 two  tone\n"
  _ = restore(text(board, Comments {}), edit restored)
  expect restored.pins == board.pins
}

// A stock's names can have spaces, accents and words that mean something in a pins file.
const awkward_names: List<Text> = [
  "estrela", "estrela do  Porto", "90", "pin A1 0 estrela", "#1 coração",
]

test "any pins read back, whatever their turns, gaps and names" (tries: List<(u8, u8, Turn)>) {
  stock = awkward_names.map(name => design_of(name, "?? ??", copies: 99))
  row = "_, ".repeat(27) + "_"  // This goes past Z, to AB.
  var board = Board.new(panel_of([row, row]), stock)
  var restored = copy board
  for (spot, design, turn) in tries.first_items(50) {
    gap = Place { row: spot % 2, column: spot / 2 % 28 }
    board.pin(gap, Pin { design: design % stock.size, turn })
  }

  _ = restore(text(board, Comments {}), edit restored)
  expect restored.pins == board.pins
}

test "each turn is written clockwise, in degrees" {
  var board = Board.new(panel_of(["_, _, _, _"]), [design_of("chip", "?? ??", copies: 4)])
  for column, turn in Turn.all { board.pin(Place { row: 0, column }, Pin { design: 0, turn }) }
  expect text(board, Comments {})
    == "panel Stair\npin A1 0 chip\npin B1 90 chip\npin C1 180 chip\npin D1 270 chip\n"
}

test "a file that was edited by hand is read" {
  var board = sample_board()
  _ = restore("# Monday\r\n\r\npin  b1\t270   blue \r\n", edit board)
  expect board.pins == Map.of_pairs([(at("B1"), Pin { design: 1, turn: :three_quarters })])
}

test "a file can't get a pin past the rules" {
  expect mistake_in("pin B1 0 blue\npin C1 0 blue")
    == "2: this can't be pinned: every copy is pinned elsewhere"
  expect mistake_in("pin B1 90 two  tone")
    == "1: this can't be pinned: it breaks a neighbor's lines"
}

// As when its copies were lowered after they'd been pulled.
test "a design that has no copies isn't said to be pinned elsewhere" {
  var board = Board.new(panel_of(["_"]), [design_of("blue", "bb bb", copies: 0)])
  expect restore("pin A1 0 blue", edit board) fails Mistake {
    line_number: 1,
    message: "this can't be pinned: the stock has no copies of it",
  }
}

test "other mistakes" {
  expect mistake_in("panel Fountain") == "1: these pins are for another panel"
  expect mistake_in("pin A1 0 blue") == `1: there's no gap at "A1"`
  expect mistake_in("pin B1 45 blue") == "1: the turn has to be 0, 90, 180 or 270"
  expect mistake_in("pin B1 0 green") == `1: the stock has no "green"`
  expect mistake_in("pin B1 0 blue\npin B1 0 blue") == "2: this gap is pinned twice"
  expect mistake_in(each("pin", "pin B1", "pin B1 0")).starts_with("1: expected a gap, a turn")
}
