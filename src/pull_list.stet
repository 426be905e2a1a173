// The list that's taken to the store room: what to pull, and where each tile goes.
import unicode
import ./board { Board, Pin }
import ./panel { Place }
import ./joint

pub data Pull { design: Size, count: Int }

// In the stock's order.
pub fn pulls(board: Board) -> List<Pull> {
  claim every pull in result {
    pull.design < board.stock.value.size
      and pull.count == board.pins.values().count(pin => pin.design == pull.design)
      and 1 <= pull.count <= board.stock.value[pull.design].copies
  }

  claim every _, pin in board.pins {
    any pull in result { pull.design == pin.design }
  }

  claim every later in 0..result.size {
    every earlier in 0..later { result[earlier].design < result[later].design }
  }

  pins = board.pins.values()
  var found = List<Pull>()
  for design in 0..board.stock.value.size {
    invariant every pin in pins {
      if pin.design < design {
        any pull in found { pull.design == pin.design }
      }
    }

    count = pins.count(pin => pin.design == design)
    if count > 0 { found.push(Pull { design, count }) }
  }

  found
}

fn pull_table(board: Board) -> Text {
  var rows: List<List<Text>> = [["", "Pull", "Design", "From", "Size (mm)", "Glaze", "Leaves"]]

  // Tiles from one crate are listed together.
  for pull in pulls(board).sorted_by(each => board.stock.value[each.design].location) {
    design = board.stock.value[pull.design]
    rows.push([
      "[ ]",
      "{pull.count}",
      design.name,
      design.location,
      design.dimensions.text(),
      design.glaze,
      "{design.copies - pull.count}",
    ])
  }

  unicode.format_table(rows, [:left, :right, :left, :left, :left, :left, :right])
}

fn misfit(tile: Int, hole: Int, too_much: Str, too_little: Str) -> Text? {
  if tile == hole { return none }
  "{(tile - hole).abs()} mm {if tile > hole { too_much } else { too_little }}"
}

// What the setter should know about a tile before it goes in.
fn cautions(board: Board, gap: Place, pin: Pin) -> Text {
  design = board.stock.value[pin.design]
  size = design.dimensions.turned(pin.turn)
  hole = board.panel.gap_size(gap)
  var notes = List<Text>()
  if joint.agreement(design.face, pin.turn, board.border(gap)) == 0 {
    notes.push("no edge confirms it")
  }

  if misfit(size.width, hole.width, "too wide", "too narrow") is some(note) { notes.push(note) }
  if misfit(size.height, hole.height, "too tall", "too short") is some(note) { notes.push(note) }
  if design.glaze != board.panel.glaze { notes.push("{design.glaze} glaze") }
  notes.join(", ")
}

fn setting_table(board: Board) -> Text {
  var rows: List<List<Text>> = [["Gap", "Design", "Turn", "Note"]]
  for gap in board.panel.gaps() {
    pin = board.pins.get(gap) else continue
    name = board.stock.value[pin.design].name
    rows.push([gap.name(), name, "{pin.turn.degrees}°", cautions(board, gap, pin)])
  }

  unicode.format_table(rows, [:left, :left, :right, :left])
}

pub fn progress(board: Board) -> Text {
  gaps = board.panel.slots.count((_, slot) => slot is :gap(_))
  "{board.pins.size} of {gaps.with_noun("gap", "gaps")} pinned"
}

pub fn text(board: Board) -> Text {
  var parts: List<Text> = ["Pull list: {board.panel.title}\n{progress(board)}\n"]
  if not board.pins.is_empty() {
    parts.push(pull_table(board))
    parts.push(setting_table(board))
    parts.push("Turns are clockwise, from the way that the tile is drawn in the stock file.\n")
  }

  open = board.panel.gaps().filter(gap => not board.pins.has(gap))
  if not open.is_empty() {
    parts.push("Still open: {open.map(gap => gap.name()).join(", ")}\n")
  }

  parts.join("\n")
}
