import colors
import server/scenarios { write_file }
import ./helpers { design_of, face_of, sample_stock, with_line }
import ./machine_helpers { complaint, with_pins, with_samples }
import ./stock { Dimensions, Glaze }

const sample = """
  # Colors
  color b #1d3f8f
  color w white

  tile blue leaf
    copies 3
    size 140 x 138
    glaze Very  Glossy
    location crate 4
    bw
    w?
  tile plain
    ww
    ww
    glaze glossy
    size 140x140
    copies 0
  """

// The mistake that's reported once one piece of the sample has been replaced.
fn mistake_after(piece: Str, replacement: Str) -> Text {
  expect sample.contains(piece)
  _ = read(sample.replace(piece, replacement)) catch e {
    return "{e.line_number else 0}: {e.message}"
  }

  "none"
}

test "a stock file is read, whichever editor wrote it" {
  file = read(each(sample, "\u{feff}" + sample.replace("\n", "\r\n").replace("  ", "\t")))
  leaf = Design {
    name: "blue leaf",
    copies: 3,
    dimensions: Dimensions { width: 140, height: 138 },
    glaze: Glaze("very glossy"),
    location: "crate 4",
    face: face_of("bw w?"),
  }

  expect file.designs == [leaf, design_of("plain", "ww ww", copies: 0)]
  expect file.grid_size == 2 and file.palette['b'] == colors.rgb(0x1d, 0x3f, 0x8f)
}

test "mistakes in the outline" {
  expect mistake_after("# Colors", " bw") == "1: an indented line needs a heading above it"
  expect mistake_after("color w", "colour w") == `3: "colour" isn't one of: color, tile`
  expect mistake_after("color w", " color w") == `3: nothing is indented below "color"`
  expect mistake_after("blue leaf", "blue\x1b[2J") == "5: this line has a control character"
  expect read("color b blue") fails Mistake { line_number: none, message: "there are no tiles" }
}

test "mistakes in the colors" {
  expect mistake_after("color w", "color ?").starts_with("3: a color is named by one letter")
  expect mistake_after("white", "whitish") == "3: expected a color such as #1d3f8f or navy"
  expect mistake_after("color w", "color b") == "3: b is already #1d3f8f"
  expect mistake_after("white", "#1d3f8f") == "3: that color is already b"
}

test "mistakes in a tile's details" {
  expect mistake_after("tile plain", "tile") == "12: this tile needs a name"
  expect mistake_after("tile plain", "tile blue leaf") == "12: another tile has this name"
  expect mistake_after("copies 3", "") == `5: this tile needs "copies"`
  expect mistake_after("copies 3", "copies -1") == "6: there can't be -1 copies"
  expect mistake_after("copies 3", "copies few") == "6: expected a whole number of copies"
  expect mistake_after("location crate 4", "copies 4") == `9: "copies" is given twice`
  expect mistake_after("location", "crate").starts_with(`9: "crate" isn't one of`)
  expect mistake_after("140 x 138", each("140", "0 x 1", "1.5 x 2", "1 x 2 x 3"))
    .starts_with("7: expected a width and a height")
}

test "a location can have a # anywhere" {
  location = each("crate #4", "crate # 4")
  expect read(sample.replace("crate 4", location)).designs[0].location == location
}

test "a design can't be entered twice by typing its accent in another way" {
  expect read(sample.replace("blue leaf", "pé").replace("plain", "pe\u{301}")) fails Mistake {
    line_number: 12,
    message: "another tile has this name",
  }
}

test "mistakes in a grid" {
  expect mistake_after("w?", "wé") == "11: no color is named é"
  expect mistake_after("w?", "w??") == "11: a grid is square, so this row needs 2 cells"
  expect mistake_after("ww\n  ww", "w") == "12: this tile has 1 row, but the first in stock has 2"
  expect mistake_after("bw\n  w?", "") == "5: this tile has no grid"
}

const details: List<Text> = ["copies 1", "size 1 x 1", "glaze tin", "location shed"]

fn keyword_of(detail: Str) -> Text { detail.cut(' ').0 }

// A tile for each body, and a color for w and for each of the letters.
fn stock_lines(letters: Str, bodies: [List<Text>]) -> List<Text> {
  var lines = List<Text>()
  for at, letter in Set.of("w{letters}".char_list()).keys() {
    lines.push("color {letter} #0000{at.hex(2)}")
  }

  for at, body in bodies {
    lines.push("tile t{at}")
    lines.extend(body.map(line => " {line}"))
  }

  lines
}

const every_keyword_letter = "copieszglatn"

// The grids of 4, 5, 6 and 8 cells are each as wide as a keyword is long.
test "a keyword with no value is reported at its line, wherever that is" {
  (cells, letters) = (each(1, 4, 5, 6, 8), each("", every_keyword_letter))
  (detail, tile) = (each(0..4), each(0, 1))
  keyword = keyword_of(details[detail])
  var grid = List.filled(cells, "w".repeat(cells))

  // A row that spells another keyword isn't to blame.
  spelled = details.map(other => keyword_of(other)).first_where(word => word.size == cells)
  if not letters.is_empty() and spelled is some(word) and word != keyword { grid[0] = word }

  var bodies = List.filled(2, details + grid)
  _ = bodies[tile].remove(detail)
  bodies[tile].insert(each(0, 4, 3 + cells), keyword)
  lines = stock_lines(letters, bodies)
  _ = read(lines.join("\n")) catch mistake {
    expect mistake.message == "\"{keyword}\" needs a value"
    expect mistake.line_number == (lines.find(" {keyword}") else panic("it was put there")) + 1
    return
  }

  panic("it was read")
}

test "a row that spells a keyword is still a row" {
  word = keyword_of(details[each(0..4)])
  var grid = List.filled(word.size, word)
  if each(false, true) { grid[1] = "w".repeat(word.size) }
  body = details[..each(3, 4)] + grid
  file = read(stock_lines(word, [body, body]).join("\n"))
  expect file.designs.all(design => design.face == face_of(grid.join(" ")))

  // Nor is it blamed for a row that's missing.
  short = stock_lines(word, [body, details + grid[..word.size - 1]])
  _ = read(short.join("\n")) catch mistake {
    expect mistake.message.starts_with("this tile has {word.size - 1} rows")
    return
  }

  panic("it was read")
}

test "a damaged file is read or refused, and never crashes" (at: u8, length: u8, junk: Text) {
  start = min(Int(at), sample.size)
  end = min(start + length % 16, sample.size)
  file = read(sample[..start] + junk + sample[end..]) catch _ { return }
  expect file.designs.all(design => design.face.size() == file.grid_size)
}

test "a location with no value is reported at its own line" with scenarios {
  with_samples(() => {
    line = each(15, 43)
    write_file("stock.txt", with_line(sample_stock, line, "  location"))
    expect complaint(with_pins) == "tilegap: stock.txt:{line}: \"location\" needs a value\n"
  })
}
