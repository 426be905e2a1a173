import ./helpers { at, cells, design_of, panel_of }

const first = Pin { design: 0, turn: :upright }
const second = Pin { design: 1, turn: :upright }

test "a gap's border is the near edge of each neighbor" {
  board = Board.new(panel_of(["_, ab cd, _", "ef gh, _, ij kl", "_, mn op, _"]), [])
  expect board.border(at("B2"))
    == Border { top: cells("cd"), right: cells("ik"), bottom: cells("mn"), left: cells("fh") }
  expect board.border(at("A1"))
    == Border { top: cells("??"), right: cells("ac"), bottom: cells("ef"), left: cells("??") }
}

test "a tile is pinned only in a gap, and at a turn that meets its neighbors" {
  var board = Board.new(panel_of(["wb wy, _"]), [design_of("leaf", "yb ww")])
  expect board.pin(at("A1"), first) fails :not_a_gap
  expect board.pin(at("C1"), first) fails :not_a_gap
  expect board.pin(at("B1"), first) fails :clashes
  board.pin(at("B1"), Pin { design: 0, turn: :three_quarters })
  expect board.pins.keys() == [at("B1")]
}

test "a pinned tile is a neighbor until it's unpinned" {
  var board =
    Board.new(panel_of(["_, _"]), [design_of("blue", "bb bb"), design_of("white", "ww ww")])
  board.pin(at("A1"), first)
  expect board.pin(at("B1"), second) fails :clashes
  board.unpin(at("A1"))
  board.pin(at("B1"), second)
  expect board.pin(at("A1"), first) fails :clashes
}

test "copies run out, whatever the turn, and come back when a pin is replaced" {
  stock: List<Design> = [design_of("blue", "bb bb", copies: 2), design_of("chipped", "b? bb")]
  var board = Board.new(panel_of(["_, _, _"]), stock)
  board.pin(at("A1"), first)
  board.pin(at("B1"), Pin { design: 0, turn: :half })
  expect board.pin(at("C1"), first) fails :no_copy(:none_left)

  // Turning a pinned tile doesn't take another copy.
  board.pin(at("B1"), first)
  board.pin(at("B1"), second)
  board.pin(at("C1"), first)
}

test "a design with no copies is never pinned" {
  var board = Board.new(panel_of(["_"]), [design_of("blue", "bb bb", copies: 0)])
  expect board.pin(at("A1"), first) fails :no_copy(:out_of_stock)
}
