import ./helpers { at, design_of, panel_of }

fn sample_board() -> Board {
  Board.new(panel_of(["bb bb, _, _"]), [
    design_of("two  tone", "bw bw", copies: 2),
    design_of("blue", "bb bb"),
  ])
}

fn mistake_in(saved: Str) -> Text {
  var board = sample_board()
  restore(saved, edit board) catch e { return "{e.line_number else 0}: {e.message}" }
  "none"
}

test "pins read back as they were written" {
  var board = sample_board(), restored = sample_board()
  board.pin(at("C1"), Pin { design: 0, turn: :half })
  board.pin(at("B1"), Pin { design: 0, turn: :upright })
  expect text(board) == "panel Stair\npin B1 0 two  tone\npin C1 180 two  tone\n"
  restore(text(board), edit restored)
  expect restored.pins == board.pins
}

test "a file can't get a pin past the rules" {
  expect mistake_in("pin B1 0 blue\npin C1 0 blue")
    == "2: this can't be pinned: every copy is pinned elsewhere"
  expect mistake_in("pin B1 90 two  tone")
    == "1: this can't be pinned: it breaks a neighbor's lines"
}

test "other mistakes" {
  expect mistake_in("panel Fountain") == "1: these pins are for another panel"
  expect mistake_in("pin A1 0 blue") == `1: there's no gap at "A1"`
  expect mistake_in("pin B1 45 blue") == "1: the turn has to be 0, 90, 180 or 270"
  expect mistake_in("pin B1 0 green") == `1: the stock has no "green"`
  expect mistake_in("pin B1 0 blue\npin B1 0 blue") == "2: this gap is pinned twice"
  expect mistake_in(each("pin", "pin B1", "pin B1 0")).starts_with("1: expected a gap, a turn")
}
