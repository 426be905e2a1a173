// The list that's taken to the store room: what to pull, and where each tile goes.
import unicode
import ./board { Board, JointCells, Pin, pins_stay_allowed }
import ./panel { Place }
import ./joint { cells_that, score }

pub data Pull { design: Size, count: Int }

// In the stock's order.
pub fn pulls(board: Board) -> List<Pull> {
  claim every pull in result {
    pull.design < board.stock.value.size
      and pull.count == board.pins.values().count(pin => pin.design == pull.design)
      and 1 <= pull.count <= board.stock.value[pull.design].copies
  }

  claim every _, pin in board.pins {
    any pull in result { pull.design == pin.design }
  }

  claim every later in 0..result.size {
    every earlier in 0..later { result[earlier].design < result[later].design }
  }

  pins = board.pins.values()
  var found = List<Pull>()
  for design in 0..board.stock.value.size {
    invariant every pin in pins {
      if pin.design < design {
        any pull in found { pull.design == pin.design }
      }
    }

    count = pins.count(pin => pin.design == design)
    if count > 0 { found.push(Pull { design, count }) }
  }

  found
}

// Sorts as the text does, but with each run of digits by its value. A run stands where a 0 would
// among other characters. It may be too long for an Int, so it goes by its length and then its
// digits.
fn location_key(location: Str) -> List<(u8, Size, List<u8>)> {
  var key = List<(u8, Size, List<u8>)>()
  for run in location.bytes.chunks_by(byte => byte.is_digit()) {
    if run[0].is_digit() {
      digits = run[run.skip(0, "0")..]
      key.push(('0', digits.size, copy digits))
    } else {
      for byte in run { key.push((byte, 0, [])) }
    }
  }

  key
}

fn pull_table(board: Board) -> Text {
  var rows: List<List<Text>> = [["", "Pull", "Design", "From", "Size (mm)", "Glaze", "Leaves"]]

  // Tiles from one crate are listed together.
  in_order = pulls(board).sorted_by(each => {
    location = board.stock.value[each.design].location
    (location_key(location), location)
  })

  for pull in in_order {
    design = board.stock.value[pull.design]
    rows.push([
      "[ ]",
      "{pull.count}",
      design.name,
      design.location,
      design.dimensions.text(),
      design.glaze.name,
      "{design.copies - pull.count}",
    ])
  }

  unicode.format_table(rows, [:left, :right, :left, :left, :left, :left, :right])
}

// What the setter should know about a tile before it goes in. The extra millimeters are negative if
// the tile is smaller than its gap.
data Cautions {
  is_unconfirmed: Bool,
  drifts: List<JointCells>,
  extra_width: Int,
  extra_height: Int,
  other_glaze: Text?,
}

fn cautions(board: Board, gap: Place, pin: Pin) -> Cautions {
  require board.pins.get(gap) == pin
  spec tile = board.stock.value[pin.design]
  claim result.is_unconfirmed == (cells_that(:agrees, tile.face, pin.turn, board.border(gap)) == 0)
  claim result.drifts == board.joints_that(:drifts, gap, pin)
  claim result.other_glaze
    == if tile.glaze.key == board.panel.glaze.key { none } else { tile.glaze.name }

  // Enlarging the gap by the extra millimeters would make it the size of the tile as it's set.
  claim board.panel.slots[gap] is :gap(space)
    and if pin.turn.degrees % 180 == 0 {
      space.width + result.extra_width == tile.dimensions.width
        and space.height + result.extra_height == tile.dimensions.height
    } else {
      space.width + result.extra_width == tile.dimensions.height
        and space.height + result.extra_height == tile.dimensions.width
    }

  proof pins_stay_allowed(board, gap, pin)
  design = board.design_of(pin)
  size = design.dimensions.turned(pin.turn)
  hole = board.panel.gap_size(gap)
  Cautions {
    is_unconfirmed: score(design.face, pin.turn, board.border(gap))?.agreeing == 0,
    drifts: board.joints_that(:drifts, gap, pin),
    extra_width: size.width - hole.width,
    extra_height: size.height - hole.height,
    other_glaze: if design.glaze.key == board.panel.glaze.key { none } else { design.glaze.name },
  }
}

fn misfit(extra: Int, too_much: Str, too_little: Str) -> Text? {
  if extra == 0 { return none }
  "{extra.abs()} mm {if extra > 0 { too_much } else { too_little }}"
}

fn Cautions.text(self) -> Text {
  var notes = List<Text>()
  if @is_unconfirmed { notes.push("no edge confirms it") }
  for each in @drifts {
    notes.push("{each.count.with_noun("cell drifts", "cells drift")} at {each.neighbor.name()}")
  }

  if misfit(@extra_width, "too wide", "too narrow") is some(note) { notes.push(note) }
  if misfit(@extra_height, "too tall", "too short") is some(note) { notes.push(note) }
  if @other_glaze is some(glaze) { notes.push("{glaze} glaze") }
  notes.join(", ")
}

// A row for each pin, with its gap, its design, its turn and its own cautions.
fn setting_rows(board: Board) -> List<List<Text>> {
  claim result.size == board.pinned_gaps().size
  claim every at, each in board.pinned_gaps() {
    result[at].size == 4
      and result[at][0] == each.gap.name()
      and result[at][1] == board.stock.value[each.pin.design].name
      and result[at][2] == "{each.pin.turn.degrees}°"
      and result[at][3] == cautions(board, each.gap, each.pin).text()
  }

  board.pinned_gaps().map(each => [
    each.gap.name(),
    board.design_of(each.pin).name,
    "{each.pin.turn.degrees}°",
    cautions(board, each.gap, each.pin).text(),
  ])
}

fn setting_table(board: Board) -> Text {
  headings: List<List<Text>> = [["Gap", "Design", "Turn", "Note"]]
  unicode.format_table(headings + setting_rows(board), [:left, :left, :right, :left])
}

pub fn progress(board: Board) -> Text {
  "{board.pins.size} of {board.gaps.value.size.with_noun("gap", "gaps")} pinned"
}

pub fn text(board: Board) -> Text {
  var parts: List<Text> = ["Pull list: {board.panel.title}\n{progress(board)}\n"]
  if not board.pins.is_empty() {
    parts.push(pull_table(board))
    parts.push(setting_table(board))
    parts.push("Turns are clockwise, from the way that the tile is drawn in the stock file.\n")
  }

  open = board.open_gaps()
  if not open.is_empty() {
    parts.push("Still open: {open.map(gap => gap.name()).join(", ")}\n")
  }

  parts.join("\n")
}
