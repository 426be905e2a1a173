import colors
import ./helpers { at, face_of, usual_size }

const sample = """
  title Stair, north wall
  size 140 x 140
  glaze Glossy
  color y gold
  tile leaf
    by
    b?
  layout
    leaf  leaf/270  .
    _     _         leaf/0
  gap b2 138 x 141
  """

fn read_with_blue(text: Str) -> Panel {
  var palette = Map.of_pairs([('b', colors.rgb(0, 0, 255))])
  read(text, edit palette, 2)
}

// The mistake that's reported once one piece of the sample has been replaced.
fn mistake_after(piece: Str, replacement: Str) -> Text {
  expect sample.contains(piece)
  _ = read_with_blue(sample.replace(piece, replacement)) catch e {
    return "{e.line_number else 0}: {e.message}"
  }

  "none"
}

test "a panel has turned tiles, gaps of their own sizes, and places that were never tiled" {
  panel = read_with_blue(sample)
  expect (panel.rows, panel.columns) == (2, 3)
  expect panel.title == "Stair, north wall" and panel.glaze.name == "glossy"
  expect panel.slots[at("A1")] == :survivor(Frozen.of(face_of("by b?")), :upright)
  expect panel.slots[at("B1")] is :survivor(_, :three_quarters)
  expect not panel.slots.has(at("C1")) and panel.gaps() == [at("A2"), at("B2")]
  expect panel.gap_size(at("A2")) == usual_size
  expect panel.gap_size(at("B2")) == Dimensions { width: 138, height: 141 }
}

test "a panel has to use the stock's colors and grid" {
  expect mistake_after("color y", "color b") == "4: b is already #0000ff"
  expect mistake_after("by\n  b?", "b") == "5: this tile has 1 row, but the first in stock has 2"
}

test "mistakes in the headings" {
  expect mistake_after("size 140 x 140", "") == `0: the panel needs "size"`
  expect mistake_after(" Glossy", "") == `3: "glaze" needs a value`
  expect mistake_after("tile leaf", each("tile", "tile a b", "tile a/90", "tile _", "tile ."))
    .starts_with("5: a tile in a panel is named by one word")
  expect mistake_after("layout", "tile leaf\n bb\n bb\nlayout") == "8: another tile has this name"
  expect mistake_after("gap b2", "gap A1") == `11: there's no gap at "A1"`
  expect mistake_after("gap b2", "gap B2 1 x 1\ngap b2") == "12: this gap is measured twice"
}

// The row would be skipped as a comment, and the gaps above and below it would seem to touch.
test "a tile can't have a name that would hide a row of the layout" {
  expect mistake_after("layout", "tile #1\n bb\n bb\nlayout\n _ _ _\n #1 #1 #1")
    == "8: a tile's name can't begin with #, which starts a comment"
}

test "a panel allows no drift unless it says so" {
  drift = each(0..=3)
  expect read_with_blue("{sample}\ndrift {drift}").drift == drift
  expect read_with_blue(sample).drift == 0
}

test "a drift is 0, 1, 2 or 3, and is given once" {
  value = each("4", "-1", "one", "1.0", "01", "+1", "1 2", "1 # by hand")
  expect mistake_after("color y", "drift {value}\ncolor y") == "4: the drift has to be 0, 1, 2 or 3"
  expect mistake_after("color y", "drift\ncolor y") == `4: "drift" needs a value`
  expect mistake_after("color y", "drift 1\ndrift 1\ncolor y") == `5: "drift" is given twice`
}

test "mistakes in the layout" {
  expect mistake_after("leaf/270", "lief") == `9: this panel has no tile named "lief"`
  expect mistake_after("/270", each("/45", "/", "/-90", "/mirror"))
    .ends_with("the turn has to be 0, 90, 180 or 270")
  expect mistake_after("leaf/0", "") == "10: this row has 2 places, but the first has 3"
  expect mistake_after("layout", "layout _")
    .starts_with("8: the layout's rows go on indented lines")
  expect mistake_after("gap b2", "layout\ngap b2") == `11: "layout" is given twice`
}

test "a damaged file is read or refused, and never crashes" (offset: u8, length: u8, junk: Text) {
  start = min(Int(offset), sample.size)
  end = min(start + length % 16, sample.size)
  panel = read_with_blue(sample[..start] + junk + sample[end..]) catch _ { return }
  expect panel.slots.all((place, _) => place.row < panel.rows and place.column < panel.columns)
}
