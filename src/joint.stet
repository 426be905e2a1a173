// Compares a tile's edges with the cells that touch them across the joints.
import ./face { Cell, Face, Side, Turn }

// How many cells a line may be off to the side, where it crosses a joint.
pub type Drift = Int where 0 <= it <= 3

pub type Verdict = agrees | drifts | clashes | unknown

// The cells that face a gap from each side, from the left or from the top, and the drift that's
// allowed against them.
pub data Border {
  top: List<Cell>,
  right: List<Cell>,
  bottom: List<Cell>,
  left: List<Cell>,
  drift: Drift = 0,
} where right.size == top.size and bottom.size == top.size and left.size == top.size

pub fn Border.size(self) -> Size { @top.size }

pub fn Border.at(self, side: Side, along: Size) -> Cell {
  require along < @size()

  match side {
    :top => @top[along]
    :right => @right[along]
    :bottom => @bottom[along]
    :left => @left[along]
  }
}

spec fn is_agreement(ours: Cell, theirs: Cell) -> Bool { ours is :painted(_) and ours == theirs }

pub spec fn is_mismatch(ours: Cell, theirs: Cell) -> Bool {
  ours is :painted(_) and theirs is :painted(_) and ours != theirs
}

// Each of the two cells that touch here is also on the other's edge, no farther than the drift.
spec fn is_within_drift(face: Face, turn: Turn, border: Border, side: Side, along: Size) -> Bool {
  size = min(face.size(), border.size())
  along < size
    and (any near in 0..size {
      (near - along).abs() <= border.drift
        and border.at(side, near) == face.on_edge(turn, side, along)
    })
    and any near in 0..size {
      (near - along).abs() <= border.drift
        and face.on_edge(turn, side, near) == border.at(side, along)
    }
}

pub spec fn verdict_at(face: Face, turn: Turn, border: Border, side: Side, along: Size) -> Verdict {
  if along >= min(face.size(), border.size()) { return :unknown }
  (ours, theirs) = (face.on_edge(turn, side, along), border.at(side, along))
  if is_agreement(ours, theirs) { return :agrees }
  if not is_mismatch(ours, theirs) { return :unknown }
  if is_within_drift(face, turn, border, side, along) { :drifts } else { :clashes }
}

fn finds_both_colors(face: Face, turn: Turn, border: Border, side: Side, along: Size) -> Bool {
  require face.size() == border.size() and along < face.size()
  claim result == is_within_drift(face, turn, border, side, along)

  (ours, theirs) = (face.on_edge(turn, side, along), border.at(side, along))
  var has_ours = false, has_theirs = false
  for near in max(along - border.drift, 0)..min(along + border.drift + 1, face.size()) {
    if border.at(side, near) == ours { has_ours = true }
    if face.on_edge(turn, side, near) == theirs { has_theirs = true }
  }

  has_ours and has_theirs
}

// Compares one cell of the tile's edge with the cell that it touches. As an ordinary call, it would
// double the time that ranking takes.
pub inline fn verdict(face: Face, turn: Turn, border: Border, side: Side, along: Size) -> Verdict {
  require face.size() == border.size() and along < face.size()
  claim result == verdict_at(face, turn, border, side, along)

  // A chip is no evidence either way, even against another chip.
  claim if face.on_edge(turn, side, along) is :unknown or border.at(side, along) is :unknown {
    result is :unknown
  }

  // With no drift allowed, any two colors that differ clash.
  claim if border.drift == 0 {
    (result is :clashes) == is_mismatch(face.on_edge(turn, side, along), border.at(side, along))
  }

  (:painted(ours), :painted(theirs)) =
    (face.on_edge(turn, side, along), border.at(side, along)) else return :unknown
  if ours == theirs { return :agrees }
  if border.drift > 0 and finds_both_colors(face, turn, border, side, along) {
    :drifts
  } else {
    :clashes
  }
}

pub spec fn meets_on(face: Face, turn: Turn, border: Border, side: Side) -> Bool {
  opaque
  every along in 0..min(face.size(), border.size()) {
    verdict_at(face, turn, border, side, along) is not :clashes
  }
}

pub spec fn meets(face: Face, turn: Turn, border: Border) -> Bool {
  meets_on(face, turn, border, :top)
    and meets_on(face, turn, border, :right)
    and meets_on(face, turn, border, :bottom)
    and meets_on(face, turn, border, :left)
}

// How many of the first `end` cells on one side have this verdict.
pub spec fn cells_on(
  face: Face,
  turn: Turn,
  border: Border,
  side: Side,
  wanted: Verdict,
  end: Size,
) -> Int {
  range_list(0, end).count(along => verdict_at(face, turn, border, side, along) == wanted)
}

// The number of edge cells that have this verdict.
pub spec fn cells_that(wanted: Verdict, face: Face, turn: Turn, border: Border) -> Int {
  cells_on(face, turn, border, :top, wanted, face.size())
    + cells_on(face, turn, border, :right, wanted, face.size())
    + cells_on(face, turn, border, :bottom, wanted, face.size())
    + cells_on(face, turn, border, :left, wanted, face.size())
}

pub fn count_on(face: Face, turn: Turn, border: Border, side: Side, wanted: Verdict) -> Int {
  require face.size() == border.size()
  claim result == cells_on(face, turn, border, side, wanted, face.size())

  var count = 0
  for along in 0..face.size() {
    if verdict(face, turn, border, side, along) == wanted { count += 1 }
  }

  count
}

pub fn count_cells(wanted: Verdict, face: Face, turn: Turn, border: Border) -> Int {
  require face.size() == border.size()
  claim result == cells_that(wanted, face, turn, border)

  Side.all.sum(side => count_on(face, turn, border, side, wanted))
}

// The numbers of edge cells that agree, and that drift.
pub data Score { agreeing: Int, drifting: Int }

fn score_on(face: Face, turn: Turn, border: Border, side: Side) -> Score? {
  require face.size() == border.size()
  claim (result is not none) == meets_on(face, turn, border, side)
  claim if result is some(found) {
    found.agreeing == cells_on(face, turn, border, side, :agrees, face.size())
      and found.drifting == cells_on(face, turn, border, side, :drifts, face.size())
  }

  var agreeing = 0, drifting = 0
  for along in 0..face.size() {
    invariant agreeing == cells_on(face, turn, border, side, :agrees, along)
    invariant drifting == cells_on(face, turn, border, side, :drifts, along)

    match verdict(face, turn, border, side, along) {
      :agrees => agreeing += 1
      :drifts => drifting += 1
      :clashes => return none
      :unknown => {}
    }
  }

  Score { agreeing, drifting }
}

// Returns none if even one cell clashes with the border.
pub fn score(face: Face, turn: Turn, border: Border) -> Score? {
  require face.size() == border.size()
  claim (result is not none) == meets(face, turn, border)
  claim if result is some(found) {
    found.agreeing == cells_that(:agrees, face, turn, border)
      and found.drifting == cells_that(:drifts, face, turn, border)
  }

  top = try score_on(face, turn, border, :top)
  right = try score_on(face, turn, border, :right)
  bottom = try score_on(face, turn, border, :bottom)
  left = try score_on(face, turn, border, :left)
  Score {
    agreeing: top.agreeing + right.agreeing + bottom.agreeing + left.agreeing,
    drifting: top.drifting + right.drifting + bottom.drifting + left.drifting,
  }
}
