import server/scenarios
import ./helpers { at, design_of, panel_of }
import ./machine_helpers { lined_notes, with_samples }
import ./screen_helpers { down }
import ./stock { Design, Glaze }

// Each near miss as its name, its turn and its clashing cells, such as "leaf 90 2".
fn missed(board: Board, gap: Str) -> List<Text> {
  near_misses(board, at(gap)).map(each => {
    "{board.stock.value[each.pin.design].name} {each.pin.turn.degrees} {each.clashing}"
  })
}

test "a design is listed once, at the turn that clashes least, then agrees most, then is smallest" {
  stock: List<Design> = [
    design_of("least", "xx xa"),
    design_of("most", "?x xb"),
    design_of("smallest", "xx xx"),
  ]
  expect missed(Board.new(panel_of(["?a ?b, _"]), stock), "B1")
    == ["least 180 1", "most 90 1", "smallest 0 2"]
}

test "the fewest clashes come first, then the most agreement, and then the stock's order" {
  stock: List<Design> = [
    design_of("two", "xx xx"),
    design_of("chipped", "?x xx"),
    Design { ..design_of("matte", "ax xx"), glaze: Glaze("matte") },
    design_of("glossy", "ax xx"),
  ]
  expect missed(Board.new(panel_of(["?a ?b, _"]), stock), "B1")
    == ["matte 0 1", "glossy 0 1", "chipped 0 1", "two 0 2"]
}

test "a design that fits at one turn, or has no copy free, isn't a near miss" {
  stock: List<Design> = [
    design_of("pinned", "xx xx"),
    design_of("fits", "xx ab"),
    design_of("sold out", "xx xx", copies: 0),
  ]
  var board = Board.new(panel_of(["?a ?b, _, _, _"]), stock)
  expect missed(board, "B1") == ["pinned 0 2"]
  board.pin(at("D1"), Pin { design: 0, turn: :upright })
  expect missed(board, "B1").is_empty()
}

test "a near miss is never pinned, and q still prints among them" with scenarios {
  with_samples(() => {
    at_misses = "\r" + down + down + "m\r"
    expect lined_notes(at_misses).is_empty()
    expect lined_notes(at_misses + "m\r\rm\r") == ["1 cell drifts at A1"]
  })
}
