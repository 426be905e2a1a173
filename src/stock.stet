// The salvaged tiles.
import ./face { Face, Turn }

pub type Millimeters = Size where it >= 1

pub data Dimensions { width: Millimeters, height: Millimeters }

pub fn Dimensions.turned(self, turn: Turn) -> Dimensions {
  match turn {
    :upright | :half => self
    :quarter | :three_quarters => Dimensions { width: @height, height: @width }
  }
}

// The copies of a design are all alike, so one with a chip of its own is another design.
pub data Design {
  name: Text,
  copies: Size,
  dimensions: Dimensions,
  glaze: Text,
  // Where the copies are kept, such as "crate 4".
  location: Text = "",
  face: Face,
}
