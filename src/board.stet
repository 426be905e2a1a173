// A panel, the stock, and the tiles that have been pinned in its gaps. Only this module can change
// a pin, so the rules about pins hold whatever the rest of the program does.
import ./face { Cell, Face, Side, Turn, opposite }
import ./joint {
  Border, Verdict, cells_on, count_on, is_mismatch, meets, meets_on, score, verdict_at,
}
import ./panel { Panel, Place, is_beside, reads_before }
import ./stock { Design }

// `design` is a position in the stock.
pub data Pin { design: Size, turn: Turn }

// Why a design has no copy for a gap.
pub table Shortage | message: Str {
  out_of_stock     | "the stock has no copies of it"
  none_left        | "every copy is pinned elsewhere"
}

pub type Refusal = not_a_gap | no_copy(Shortage) | clashes

pub fn Refusal.message(self) -> Text {
  match self {
    :not_a_gap => "there's no gap there"
    :no_copy(shortage) => shortage.message
    :clashes => "it breaks a neighbor's lines"
  }
}

// What shows on one edge of a place, given what's pinned there.
spec fn shown(
  panel: Panel,
  stock: [Design],
  pin: Pin?,
  place: Place,
  side: Side,
  along: Size,
) -> Cell {
  if pin is some(pinned) {
    if stock.get(pinned.design) is some(design) and along < design.face.size() {
      return design.face.on_edge(pinned.turn, side, along)
    }
  } else if panel.slots.get(place) is some(:survivor(face, turn)) and along < face.size() {
    return face.on_edge(turn, side, along)
  }

  :unknown
}

// This cell shows on that edge of a place too, no farther from `along` than the panel's drift.
spec fn shows_near(
  panel: Panel,
  stock: [Design],
  pin: Pin?,
  place: Place,
  side: Side,
  along: Size,
  cell: Cell,
) -> Bool {
  any near in 0..panel.grid_size {
    (near - along).abs() <= panel.drift and shown(panel, stock, pin, place, side, near) == cell
  }
}

// Whether the cells that touch here, between a place and the other one on that side, clash.
spec fn is_clash(
  panel: Panel,
  stock: [Design],
  pin: Pin?,
  place: Place,
  other_pin: Pin?,
  other: Place,
  side: Side,
  along: Size,
) -> Bool {
  opaque
  ours = shown(panel, stock, pin, place, side, along)
  theirs = shown(panel, stock, other_pin, other, opposite(side), along)
  is_mismatch(ours, theirs)
    and not (shows_near(panel, stock, pin, place, side, along, theirs)
      and shows_near(panel, stock, other_pin, other, opposite(side), along, ours))
}

pub type Board {
  pub readonly panel: Frozen<Panel>,
  pub readonly stock: Frozen<List<Design>>,
  pub readonly pins: Map<Place, Pin>,
  // The panel's gaps in reading order, which would otherwise be sorted for each key.
  pub readonly gaps: Frozen<List<Place>>,
  // How often each design is pinned, since ranking asks that for the whole stock.
  pin_counts: List<Int>,
}
  claim @gaps.value == @panel.gaps()
  claim @pin_counts.size == @stock.value.size
  claim every at, count in @pin_counts { count == @pins.values().count(pin => pin.design == at) }
  claim every design in @stock.value { design.face.size() == @panel.grid_size }
  claim every place, pin in @pins { @panel.is_gap(place) and pin.design < @stock.value.size }
  // No design is pinned more times than there are copies in stock.
  claim every at, design in @stock.value {
    @pins.values().count(pin => pin.design == at) <= design.copies
  }
  // No pinned tile breaks a line of the tile beside it, whichever of the two came first.
  claim every place: Place, side: Side, other: Place, along: Size {
    if @pins.has(place) and is_beside(place, side, other) and along < @panel.grid_size {
      not is_clash(
        @panel.value,
        @stock.value,
        @pins.get(place),
        place,
        @pins.get(other),
        other,
        side,
        along,
      )
    }
  }

fn unpinned_board(take panel: Panel, take stock: Frozen<List<Design>>) -> Board {
  proved require every design in stock.value { design.face.size() == panel.grid_size }

  (gaps, pin_counts) = (Frozen.of(panel.gaps()), List.filled(stock.value.size, 0))
  Board { panel: Frozen.of(panel), stock, pins: Map(), gaps, pin_counts }
}

pub fn Board.new(take panel: Panel, take stock: List<Design>) -> Board {
  require every design in stock { design.face.size() == panel.grid_size }
  claim result.pins.is_empty()
  claim identical(result.panel.value, old panel) and identical(result.stock.value, old stock)

  unpinned_board(panel, Frozen.of(stock))
}

// The same stock with another panel, and nothing pinned.
pub fn Board.with_panel(self, take panel: Panel) -> Board {
  require panel.grid_size == @panel.grid_size

  unpinned_board(panel, @stock)
}

pub data PinnedGap { gap: Place, pin: Pin }

// Every pin once, in reading order.
pub fn Board.pinned_gaps(self) -> List<PinnedGap> {
  claim every each in result { @pins.get(each.gap) == each.pin }
  claim every gap, _ in @pins {
    any each in result { each.gap == gap }
  }

  claim every later in 0..result.size {
    every earlier in 0..later { reads_before(result[earlier].gap, result[later].gap) }
  }

  @gaps.value.filter(gap => @pins.has(gap)).map(gap => PinnedGap { gap, pin: @pins[gap] })
}

// The gaps with no pin, in reading order.
pub fn Board.open_gaps(self) -> List<Place> { @gaps.value.filter(gap => not @pins.has(gap)) }

pub fn Board.design_of(self, pin: Pin) -> read Design {
  require pin.design < @stock.value.size

  @stock.value[pin.design]
}

pub data Laid { face: read Face, turn: Turn }

pub fn Board.laid(self, pin: Pin) -> Laid {
  require pin.design < @stock.value.size

  Laid { face: @design_of(pin).face, turn: pin.turn }
}

// The tile that survived at this place, or that's pinned there.
pub fn Board.tile_at(self, place: Place) -> Laid? {
  if @pins.get(place) is some(pin) { return @laid(pin) }

  :survivor(face, turn) = try @panel.slots.get(place) else return none
  Laid { face: face.value, turn }
}

// An open gap shows only unknown cells, and so does a place that's off the panel.
fn Board.on_edge(self, place: Place, side: Side, along: Size) -> Cell {
  require along < @panel.grid_size
  claim result == shown(@panel.value, @stock.value, @pins.get(place), place, side, along)

  tile = @tile_at(place) else return :unknown
  tile.face.on_edge(tile.turn, side, along)
}

fn Board.facing(self, place: Place, side: Side) -> List<Cell> {
  other = place.neighbor(side) else return List.filled(@panel.grid_size, Cell.unknown)
  List.filled_by(@panel.grid_size, along => @on_edge(other, opposite(side), along))
}

// The cells that a tile in this place has to meet.
pub fn Board.border(self, place: Place) -> Border {
  claim result.size() == @panel.grid_size and result.drift == @panel.drift
  claim every side: Side, other: Place, along: Size {
    if is_beside(place, side, other) and along < @panel.grid_size {
      result.at(side, along)
        == shown(@panel.value, @stock.value, @pins.get(other), other, opposite(side), along)
    }
  }

  claim every side: Side, along: Size {
    if place.neighbor(side) is none and along < @panel.grid_size {
      result.at(side, along) is :unknown
    }
  }

  Border {
    top: @facing(place, :top),
    right: @facing(place, :right),
    bottom: @facing(place, :bottom),
    left: @facing(place, :left),
    drift: @panel.drift,
  }
}

// Some of the cells on the joint with one neighbor.
pub data JointCells { side: Side, neighbor: Place, count: Int }

// The joints where cells of this tile would have this verdict, clockwise from the top.
pub fn Board.joints_that(self, wanted: Verdict, gap: Place, pin: Pin) -> List<JointCells> {
  require pin.design < @stock.value.size and wanted is not :unknown
  spec face = @stock.value[pin.design].face
  claim every each in result {
    is_beside(gap, each.side, each.neighbor)
      and each.count == cells_on(face, pin.turn, @border(gap), each.side, wanted, face.size())
  }

  claim every side: Side {
    result.any(each => each.side == side)
      == (cells_on(face, pin.turn, @border(gap), side, wanted, face.size()) > 0)
  }

  claim every later in 0..result.size {
    every earlier in 0..later { Int(result[earlier].side) < Int(result[later].side) }
  }

  border = @border(gap)
  var found = List<JointCells>()
  for side in Side.all {
    neighbor = gap.neighbor(side) else continue
    count = count_on(@design_of(pin).face, pin.turn, border, side, wanted)
    if count > 0 { found.push(JointCells { side, neighbor, count }) }
  }

  found
}

// Comparing a tile with its border finds just the clashes with a neighbor, and those are the same
// from either side of the joint.
proof fn clashes_are_mutual(
  board: Board,
  gap: Place,
  pin: Pin,
  side: Side,
  other: Place,
  along: Size,
) {
  require pin.design < board.stock.value.size and along < board.panel.grid_size
  require is_beside(gap, side, other)

  spec (panel, stock, other_pin) = (board.panel.value, board.stock.value, board.pins.get(other))
  spec clashes =
    verdict_at(stock[pin.design].face, pin.turn, board.border(gap), side, along) is :clashes
  claim clashes == is_clash(panel, stock, pin, gap, other_pin, other, side, along)
  claim clashes == is_clash(panel, stock, other_pin, other, pin, gap, opposite(side), along)

  prove every near in 0..panel.grid_size {
    shown(panel, stock, pin, gap, side, near)
        == stock[pin.design].face.on_edge(pin.turn, side, near)
      and shown(panel, stock, other_pin, other, opposite(side), near)
        == board.border(gap).at(side, near)
  }
}

proof fn pins_meet_their_borders(board: Board, gap: Place, pin: Pin, side: Side) {
  require board.pins.get(gap) == pin

  claim meets_on(board.stock.value[pin.design].face, pin.turn, board.border(gap), side)

  if gap.neighbor(side) is some(other) {
    prove every along in 0..board.panel.grid_size {
      verdict_at(board.stock.value[pin.design].face, pin.turn, board.border(gap), side, along)
        is not :clashes
    } by {
      clashes_are_mutual(board, gap, pin, side, other, along)
    }
  }
}

// The copies that this gap could draw on. Its own pin would be given back, so that one is spare.
pub fn Board.spare_copies(self, design: Size, gap: Place) -> Int {
  require design < @stock.value.size
  claim result
    == @stock.value[design].copies
      - @pins.count((place, pin) => place != gap and pin.design == design)

  is_here = @pins.get(gap) is some(own) and own.design == design
  @stock.value[design].copies - @pin_counts[design] + if is_here { 1 } else { 0 }
}

pub fn Board.shortage(self, design: Size, gap: Place) -> Shortage? {
  require design < @stock.value.size

  if @stock.value[design].copies == 0 { return :out_of_stock }
  if @spare_copies(design, gap) <= 0 { :none_left } else { none }
}

pub spec fn Board.allows(self, gap: Place, pin: Pin) -> Bool {
  pin.design < @stock.value.size
    and @panel.is_gap(gap)
    and @spare_copies(pin.design, gap) > 0
    and meets(@stock.value[pin.design].face, pin.turn, @border(gap))
}

// Whatever has been pinned since, each pin could be made again where it is.
pub proof fn pins_stay_allowed(board: Board, gap: Place, pin: Pin) {
  require board.pins.get(gap) == pin

  claim board.allows(gap, pin)

  // Its own copy counts as spare, so what's left to show is that it meets each of its neighbors.
  pins_meet_their_borders(board, gap, pin, :top)
  pins_meet_their_borders(board, gap, pin, :right)

  // The prover can do without these two, but a reader would wonder where they had gone.
  pins_meet_their_borders(board, gap, pin, :bottom)
  pins_meet_their_borders(board, gap, pin, :left)
}

// The same panel and stock, whatever is pinned. Without this, a change could keep the rules by
// adding a copy to the stock, or by repainting the wall.
pub spec fn Board.is_same_job(self, other: Board) -> Bool {
  identical(@panel, other.panel) and identical(@stock, other.stock)
}

// Pins a tile in a gap, in place of any that was pinned there.
pub fn Board.pin(edit self, gap: Place, pin: Pin) {
  require pin.design < @stock.value.size
  claim succeeds == (old self).allows(gap, pin)
  claim if fails { identical(self, old self) }
  claim @is_same_job(old self)
  claim if succeeds { @pins.get(gap) == pin }
  claim every other: Place {
    if other != gap { @pins.get(other) == (old @pins).get(other) }
  }

  // The reason that's given is true.
  claim if fails :not_a_gap { not @panel.is_gap(gap) }
  claim if fails :clashes {
    not meets(@stock.value[pin.design].face, pin.turn, @border(gap))
  }

  claim if fails :no_copy(:out_of_stock) { @stock.value[pin.design].copies == 0 }
  claim if fails :no_copy(:none_left) {
    0
      < @stock.value[pin.design].copies
      <= @pins.count((place, other) => place != gap and other.design == pin.design)
  }

  if not @panel.is_gap(gap) { fail Refusal.not_a_gap }
  if @shortage(pin.design, gap) is some(shortage) { fail Refusal.no_copy(shortage) }
  if score(@design_of(pin).face, pin.turn, @border(gap)) is none { fail Refusal.clashes }

  prove every side: Side, other: Place, along: Size {
    if is_beside(gap, side, other) and along < @panel.grid_size {
      not is_clash(@panel.value, @stock.value, pin, gap, @pins.get(other), other, side, along)
    }
  } by {
    clashes_are_mutual(self, gap, pin, side, other, along)
  }

  prove every side: Side, other: Place, along: Size {
    if is_beside(other, side, gap) and along < @panel.grid_size {
      not is_clash(@panel.value, @stock.value, @pins.get(other), other, pin, gap, side, along)
    }
  } by {
    clashes_are_mutual(self, gap, pin, opposite(side), other, along)
  }

  if @pins.put(gap, pin) is some(replaced) { @pin_counts[replaced.design] -= 1 }
  @pin_counts[pin.design] += 1
}

pub fn Board.unpin(edit self, gap: Place) {
  claim @is_same_job(old self)
  claim not @pins.has(gap)
  claim every other: Place {
    if other != gap { @pins.get(other) == (old @pins).get(other) }
  }

  if @pins.swap_remove(gap) is some(removed) { @pin_counts[removed.design] -= 1 }
}
