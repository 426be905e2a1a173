import ./helpers { at, design_of, panel_of }
import ./stock { Dimensions, Glaze }

// Each candidate as its name and its turn, such as "leaf 90".
fn offered(board: Board, gap: Str) -> List<Text> {
  candidates(board, at(gap))
    .map(each => "{board.stock.value[each.pin.design].name} {each.pin.turn.degrees}")
}

fn sized(design: Design, width: Int, height: Int) -> Design {
  Design { ..design, dimensions: Dimensions { width, height } }
}

test "a tile is offered at the turn that fits, and not if only its mirror image would" {
  stock: List<Design> = [design_of("mirrored", "ba dc"), design_of("turned", "bd ac")]
  expect offered(Board.new(panel_of(["?a ?c, _, b? d?"]), stock), "B1") == ["turned 90"]
}

test "agreement comes first, then size, then glaze, then the stock's order" {
  stock: List<Design> = [
    design_of("blank", "?? ??"),
    design_of("chipped", "ax ?x"),
    sized(design_of("large", "ax bx"), 143, 143),
    sized(design_of("small", "ax bx"), 139, 138),
    Design { ..design_of("matte", "ax bx"), glaze: Glaze("matte") },
    design_of("twin", "ax bx"),
    design_of("another", "ay by"),
  ]
  expect offered(Board.new(panel_of(["?a ?b, _"]), stock), "B1")
    == ["twin 0", "another 0", "matte 0", "small 0", "large 0", "chipped 0", "blank 0"]
}

test "turns that look alike are offered once, unless the tile's size tells them apart" {
  plain = design_of("plain", "ww ww")
  expect offered(Board.new(panel_of(["_"]), [plain]), "A1") == ["plain 0"]
  expect offered(Board.new(panel_of(["_"]), [sized(plain, 140, 138)]), "A1")
    == ["plain 0", "plain 90"]
}

test "ties go by the stock's order and then by turn, and each is listed once" {
  stock: List<Design> = [design_of("zigzag", "ab ba"), design_of("arrow", "ab bb")]
  expect offered(Board.new(panel_of(["_"]), stock), "A1")
    == ["zigzag 0", "zigzag 90", "arrow 0", "arrow 90", "arrow 180", "arrow 270"]
}

test "a pin at a turn that isn't listed is found at the turn that looks the same" {
  var board = Board.new(panel_of(["_"]), [design_of("zigzag", "ab ba")])
  board.pin(at("A1"), Pin { design: 0, turn: :three_quarters })
  expect offered(board, "A1") == ["zigzag 0", "zigzag 90"]
  expect row_of_pin(board, at("A1"), candidates(board, at("A1"))) == 1
}

test "a pin narrows the gap beside it, and its last copy is then offered only where it is" {
  stock: List<Design> = [
    design_of("blue", "bb bb"),
    design_of("white", "ww ww"),
    design_of("half", "bw bw"),
  ]
  var board = Board.new(panel_of(["_, _, _"]), stock)
  expect offered(board, "B1").size == 6

  board.pin(at("A1"), Pin { design: 0, turn: :upright })
  expect offered(board, "B1") == ["half 0"]
  expect not offered(board, "C1").has("blue 0") and offered(board, "A1").has("blue 0")
}

test "what a pin would leave counts both its edges and the copy that it takes" {
  stock: List<Design> = [design_of("blue", "bb bb"), design_of("half", "bw bw")]
  var board = Board.new(panel_of(["_, _, _", "_, ?? ??, _"]), stock)
  blue = candidates(board, at("B1"))[0]
  expect narrowing(board, at("B1"), blue) == [
    Narrowing { gap: at("C1"), before: 5, after: 1 },
    Narrowing { gap: at("A1"), before: 5, after: 1 },
  ]

  board.pin(at("B1"), blue.pin)
  expect used_up_count(board, at("A1")) == 1 and used_up_count(board, at("B1")) == 0
  expect narrowing(board, at("A1"), candidates(board, at("A1"))[0])
    == [Narrowing { gap: at("A2"), before: 4, after: 0 }]
}
