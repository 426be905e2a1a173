// Carries a board's pins over to a stock that has been read again.
import ./board { Board, Pin, Shortage }
import ./face { Face, Turn }
import ./panel { Panel, Place }
import ./stock { Design }

pub type Loss = no_design | no_copy(Shortage) | clashes_at(List<Place>)

// The first pin, in reading order, that the new stock has no place for.
pub data LostPin { gap: Place, design_name: Text, loss: Loss }

spec fn named_pin(board: Board, gap: Place) -> (Str, Turn)? {
  pin = try board.pins.get(gap)
  design = try board.stock.value.get(pin.design)
  (design.name, pin.turn)
}

// The same gaps are pinned, each with a design of the same name and at the same turn.
pub spec fn have_same_pins(first: Board, second: Board) -> Bool {
  every gap: Place { named_pin(first, gap) == named_pin(second, gap) }
}

// The pins whose designs another stock has, by name, with their positions in that one.
fn pins_in(board: Board, stock: [Design]) -> Map<Place, Pin> {
  claim every gap, pin in result {
    pin.design < stock.size and named_pin(board, gap) == (stock[pin.design].name[..], pin.turn)
  }

  var found = Map<Place, Pin>()
  for gap, pin in board.pins {
    name = board.design_of(pin).name
    design = stock.find_where(other => other.name == name) else continue
    found[gap] = Pin { design, turn: pin.turn }
  }

  found
}

// The board as it would be with these tiles set in the wall. Pins can't clash with each other, but
// a wall's tiles can.
fn with_tiles_set(board: Board, pins: Map<Place, Pin>) -> Board {
  var slots = copy board.panel.slots, faces = Map<Size, Frozen<Face>>()
  for gap, pin in pins {
    face = faces.get_or_insert_by(pin.design, () => Frozen.of(copy board.laid(pin).face))
    slots[gap] = :survivor(face, pin.turn)
  }

  board.with_panel(Panel { ..board.panel.value, slots })
}

// Why this pin can't be made next on `board`, which has the pins that come before it. It may clash
// with a later one too, so `finished` has all of their tiles.
fn loss_of(board: Board, finished: Board, gap: Place, pin: Pin) -> Loss? {
  // A pin that both lacks a copy and clashes is refused for the copy.
  if board.shortage(pin.design, gap) is some(shortage) { return :no_copy(shortage) }

  joints = finished.joints_that(:clashes, gap, pin)
  if joints.is_empty() { none } else { :clashes_at(joints.map(each => each.neighbor)) }
}

// The same panel and pins with another stock, in which each pin's design is found by its name. Only
// a panel with no surviving tile can change its grid size.
pub fn restocked(before: Board, take stock: List<Design>, grid_size: Size) -> Board {
  proved require every design in stock { design.face.size() == grid_size }
  claim if succeeds { have_same_pins(result, before) }
  claim if succeeds {
    identical(result.stock.value, old stock)
      and identical(result.panel.value, Panel { ..before.panel.value, grid_size })
  }

  var board = Board.new(Panel { ..copy before.panel.value, grid_size }, stock)
  carried = pins_in(before, board.stock.value)
  finished = with_tiles_set(board, carried)
  pinned = before.pinned_gaps()
  for at, each in pinned {
    invariant every done in 0..at {
      named_pin(board, pinned[done].gap) == named_pin(before, pinned[done].gap)
    }

    invariant every place, _ in board.pins { before.pins.has(place) }

    (gap, design_name) = (each.gap, before.design_of(each.pin).name)
    pin = carried.get(gap) else fail LostPin { gap, design_name, loss: :no_design }
    if loss_of(board, finished, gap, pin) is some(loss) { fail LostPin { gap, design_name, loss } }
    board.pin(gap, pin) catch _ { panic("it has a copy, and clashes with nothing") }
  }

  board
}
