// Compares a tile's edges with the cells that touch them across the joints.
import ./face { Cell, Face, Side, Turn }

pub type Verdict = agrees | clashes | unknown

pub spec fn is_agreement(ours: Cell, theirs: Cell) -> Bool {
  ours is :painted(_) and ours == theirs
}

pub spec fn is_clash(ours: Cell, theirs: Cell) -> Bool {
  ours is :painted(_) and theirs is :painted(_) and ours != theirs
}

pub fn verdict(ours: Cell, theirs: Cell) -> Verdict {
  claim (result is :agrees) == is_agreement(ours, theirs)
  claim (result is :clashes) == is_clash(ours, theirs)

  // A chip is no evidence either way, even against another chip.
  claim if ours is :unknown or theirs is :unknown { result is :unknown }

  (:painted(our_color), :painted(their_color)) = (ours, theirs) else return :unknown
  if our_color == their_color { :agrees } else { :clashes }
}

// The cells that face a gap from each side, from the left or from the top.
pub data Border { top: List<Cell>, right: List<Cell>, bottom: List<Cell>, left: List<Cell> }
  where right.size == top.size and bottom.size == top.size and left.size == top.size

pub fn Border.size(self) -> Size { @top.size }

pub fn Border.at(self, side: Side, along: Size) -> Cell {
  require along < @size()

  match side {
    :top => @top[along]
    :right => @right[along]
    :bottom => @bottom[along]
    :left => @left[along]
  }
}

pub spec fn meets_on(face: Face, turn: Turn, border: Border, side: Side) -> Bool {
  every along in 0..min(face.size(), border.size()) {
    not is_clash(face.on_edge(turn, side, along), border.at(side, along))
  }
}

pub spec fn meets(face: Face, turn: Turn, border: Border) -> Bool {
  meets_on(face, turn, border, :top)
    and meets_on(face, turn, border, :right)
    and meets_on(face, turn, border, :bottom)
    and meets_on(face, turn, border, :left)
}

spec fn agreeing_on(face: Face, turn: Turn, border: Border, side: Side, end: Size) -> Int {
  range_list(0, min(end, min(face.size(), border.size())))
    .count(along => is_agreement(face.on_edge(turn, side, along), border.at(side, along)))
}

// The number of edge cells that are painted in the color of the cell that they touch.
pub spec fn agreeing(face: Face, turn: Turn, border: Border) -> Int {
  agreeing_on(face, turn, border, :top, face.size())
    + agreeing_on(face, turn, border, :right, face.size())
    + agreeing_on(face, turn, border, :bottom, face.size())
    + agreeing_on(face, turn, border, :left, face.size())
}

fn agreement_on(face: Face, turn: Turn, border: Border, side: Side) -> Size? {
  require face.size() == border.size()
  claim (result is not none) == meets_on(face, turn, border, side)
  claim if result is some(count) { count == agreeing_on(face, turn, border, side, face.size()) }

  var count = 0
  for along in 0..face.size() {
    invariant count == agreeing_on(face, turn, border, side, along)

    match verdict(face.on_edge(turn, side, along), border.at(side, along)) {
      :agrees => count += 1
      :clashes => return none
      :unknown => {}
    }
  }

  count
}

// Counts the edge cells that agree with the border. Returns none if even one clashes with it.
pub fn agreement(face: Face, turn: Turn, border: Border) -> Int? {
  require face.size() == border.size()
  claim (result is not none) == meets(face, turn, border)
  claim if result is some(count) { count == agreeing(face, turn, border) }

  top = try agreement_on(face, turn, border, :top)
  right = try agreement_on(face, turn, border, :right)
  bottom = try agreement_on(face, turn, border, :bottom)
  left = try agreement_on(face, turn, border, :left)
  top + right + bottom + left
}
