import ./helpers { at, design_of, panel_of }

// Blue is pinned at B1, turned by a half, and upright at C1.
fn two_blue_pins() -> Board {
  stock: List<Design> = [design_of("blue", "bb bb", copies: 2), design_of("white", "ww ww")]
  var board = Board.new(panel_of(["bb bb, _, _, _"]), stock)
  board.pin(at("C1"), Pin { design: 0, turn: :upright })
  board.pin(at("B1"), Pin { design: 0, turn: :half })
  board
}

test "in a new stock, a pin's design is found by its name, and its copies are counted" {
  stock: List<Design> = [design_of("navy", "bb bb"), design_of("blue", "b? bb", copies: 3)]
  board = restocked(two_blue_pins(), stock, 2)
  expect board.pins == Map.of_pairs([
    (at("B1"), Pin { design: 1, turn: :half }),
    (at("C1"), Pin { design: 1, turn: :upright }),
  ])
  expect board.spare_copies(0, at("D1")) == 1 and board.spare_copies(1, at("D1")) == 1
}

test "a new stock is refused at the first pin that it has no place for" {
  (design, gap, loss): (Design, Text, Loss) = each(
    (design_of("Blue", "bb bb", copies: 2), "B1", :no_design),
    (design_of("blue", "bb bb", copies: 0), "B1", :no_copy(:out_of_stock)),
    (design_of("blue", "bb bb", copies: 1), "C1", :no_copy(:none_left)),
    (design_of("blue", "bw bb", copies: 2), "B1", :clashes_at([at("A1")])),
    // This still meets the wall, but not the other pin.
    (design_of("blue", "wb bb", copies: 2), "B1", :clashes_at([at("C1")])),
  )
  expect restocked(two_blue_pins(), [design], 2) fails LostPin {
    gap: at(gap),
    design_name: "blue",
    loss,
  }
}
