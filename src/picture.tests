import colors
import ./board { Pin }
import ./helpers { at, design_of, panel_of, usual_size }
import ./panel { Panel, Slot }

const palette = Map.of_pairs([('b', colors.rgb(0, 0, 255)), ('w', colors.rgb(255, 255, 255))])

fn mark(color: Color) -> Str {
  if color == :rgb(0, 0, 255) { return "b" }
  if color == :rgb(255, 255, 255) { return "w" }
  if color == cursor_color { return "@" }
  if color == verdict_color(:agrees) { return "=" }
  if color == pin_color { return "*" }
  if color == grout { return "+" }
  if color == mortar { return "_" }
  if color == verdict_color(:clashes) { return "X" }
  if color == verdict_color(:drifts) { return "~" }
  if bare_clay.has(color) { "?" } else { " " }
}

// Reads the colors back from the drawn characters, as a row of marks for each row of dots.
fn dots(scene: Scene, size: (Int, Int)) -> List<Text> {
  var frame = Frame.new(size), lines = List<Text>()
  scene.draw(edit frame, :overview)
  for runs in frame.runs()[1..] {
    var upper = "", lower = ""
    for run in runs {
      for char in run.text.chars {
        upper.add(mark(if char == '▀' { run.style.color } else { run.style.background }))
        lower.add(mark(if char == '▄' { run.style.color } else { run.style.background }))
      }
    }

    lines.push(upper.trim())
    lines.push(lower.trim())
  }

  lines
}

test "tiles, chips, gaps, pins and the cursor can be told apart" {
  var board = Board.new(panel_of(["bw ?w, _, _, _"]), [design_of("corner", "bw ww")])
  board.pin(at("C1"), Pin { design: 0, turn: :quarter })
  expect dots(Scene { board, palette, cursor: at("A1") }, (20, 3)) == [
    "@@@@++****+++",
    "@bw@__*wb*__+",
    "@?w@__*ww*__+",
    "@@@@++****+++",
  ]
}

test "a panel that's too large for the screen scrolls to the cursor" {
  board = Board.new(panel_of(["_, _, _, _", "_, _, _, _", "_, _, _, bw wb"]), [])
  scene = Scene { board, palette, cursor: at("D3") }
  expect dots(scene, (8, 3)) == ["++@@@@", "__@bw@", "__@wb@", "++@@@@"]

  var frame = Frame.new((8, 3))
  scene.draw(edit frame, :overview)
  expect frame.text().lines()[0].trim() == "C  D" and frame.text().lines()[1].starts_with("3")
}

test "a preview is drawn in its gap, and only the joints that agree are marked" {
  board = Board.new(panel_of(["wb w?, _, wb bb"]), [design_of("corner", "wb bb")])
  preview = Preview { pin: Pin { design: 0, turn: :quarter }, border: board.border(at("B1")) }
  expect dots(Scene { board, palette, cursor: at("B1"), preview }, (20, 3)) == [
    "+++@@@@+++",
    "+wb=bw=wb+",
    "+w?@bb=bb+",
    "+++@@@@+++",
  ]
}

test "a drifting cell's joint has a color of its own" {
  wall = Panel { ..panel_of(["wb ww, _"]), drift: 1 }
  board = Board.new(wall, [design_of("corner", "ww bw")])
  preview = Preview { pin: Pin { design: 0, turn: :upright }, border: board.border(at("B1")) }
  expect dots(Scene { board, palette, cursor: at("B1"), preview }, (20, 3)) == [
    "+++@@@@",
    "+wb~ww@",
    "+ww~bw@",
    "+++@@@@",
  ]
}

test "a clashing cell's joint is red, and the others are as for a tile that fits" {
  board = Board.new(panel_of(["wb wb, _"]), [design_of("corner", "ww bw")])
  preview = Preview { pin: Pin { design: 0, turn: :upright }, border: board.border(at("B1")) }
  scene = Scene { board, palette, cursor: at("B1"), preview }
  expect dots(scene, (20, 3))[1..3] == ["+wbXww@", "+wb=bw@"]
  expect scene.color_at(3, 1) == :rgb(0xff, 0x30, 0x30)
}

test "the close-up can be read with no color" {
  board = Board.new(panel_of(["wb w?, _, _"]), [design_of("corner", "wb bb")])
  preview = Preview { pin: Pin { design: 0, turn: :quarter }, border: board.border(at("B1")) }
  var frame = Frame.new((22, 5))
  Scene { board, palette, cursor: at("B1"), preview }.draw(edit frame, :close_up)
  expect frame.text().lines().map(line => line.trim_end()) == [
    "    A     B     C",
    "        ::????::",
    "1   w b ==b w ??· ·",
    "    w ? ??b b ??· ·",
    "        ::????::",
  ]
}

test "each side's joint is marked at the cell that it belongs to" {
  wall = panel_of(["_, ?? w?, _", "?? ?w, _, w? ??", "_, ?w ??, _"])
  board = Board.new(wall, [design_of("white", "ww ww")])
  preview = Preview { pin: Pin { design: 0, turn: :upright }, border: board.border(at("B2")) }
  expect dots(Scene { board, palette, cursor: at("B2"), preview }, (20, 6))[3..7] == [
    "+++@=@@+++",
    "+??@ww=w?+",
    "+?w=ww@??+",
    "+++@@=@+++",
  ]
}

test "paint has the stock file's own red, green and blue" {
  board = Board.new(panel_of(["oo oo"]), [])
  ochre = Map.of_pairs([('o', colors.rgb(207, 125, 30))])
  expect Scene { board, palette: ochre, cursor: at("A1") }.color_at(1, 1) == :rgb(207, 125, 30)
}

test "far into a wall, the headings still match the names on the pull list" {
  row = "_, ".repeat(27) + "_"
  board = Board.new(panel_of(List.filled(12, row[..])), [])
  var frame = Frame.new((10, 5))
  Scene { board, palette, cursor: Place { row: 11, column: 27 } }.draw(edit frame, :overview)
  text = frame.text()
  expect text.lines()[0].trim() == "AA AB"
  expect text.lines()[1..].filter_map(line => line.first_bytes(2).to_int()) == [11, 12]
}

// Draws a panel with one gap, as blue tiles are tried there, and counts the dots of its joints.
fn joints_shown(cells: Int, rows: Size, gap: Place, size: (Int, Int), zoom: Zoom) -> Int {
  slots = Map.of_pairs([(gap, Slot.gap(usual_size))])
  wall = Panel { ..panel_of(["_"]), rows, columns: 30, grid_size: cells, slots }
  board = Board.new(wall, [design_of("blue", "{"b".repeat(cells)} ".repeat(cells))])
  preview = Preview { pin: Pin { design: 0, turn: :upright }, border: board.border(gap) }
  scene = Scene { board, palette, cursor: gap, preview }
  if zoom is :overview { return dots(scene, size).sum(line => line.count("@")) - 4 }

  var frame = Frame.new(size)
  scene.draw(edit frame, zoom)
  frame.text().count("??")
}

type Cells = Int where 1 <= it <= 16
type Slack = Int where 0 <= it <= 5
type Digits = Int where 1 <= it <= 5

test "wherever a tile has room beside a margin of two, all of its joints show" (
  cells: Cells,
  digits: Digits,
  row: u16,
  column: u8,
  slack: (Slack, Slack),
  zoom: Zoom,
) {
  rows = 10.pow(digits - 1)
  gap = Place { row: row % rows, column: column % 30 }
  size = match zoom {
    :overview => (2 + (cells + 2) + slack.0, 1 + (cells + 2).ceil_div(2) + slack.1)
    :close_up => (2 + 2 * (cells + 2) + slack.0, 1 + (cells + 2) + slack.1)
  }

  expect joints_shown(cells, rows, gap, size, zoom) == 4 * cells
}
