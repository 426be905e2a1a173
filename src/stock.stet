// The salvaged tiles.
import unicode
import ./face { Face, Turn }

pub type Millimeters = Size where it >= 1

pub data Dimensions { width: Millimeters, height: Millimeters }

pub fn Dimensions.text(self) -> Text { "{@width} x {@height}" }

pub fn Dimensions.turned(self, turn: Turn) -> Dimensions {
  match turn {
    :upright | :half => self
    :quarter | :three_quarters => Dimensions { width: @height, height: @width }
  }
}

// How far this is from another size, with the two directions added up.
pub fn Dimensions.distance(self, other: Dimensions) -> Int {
  (@width - other.width).abs() + (@height - other.height).abs()
}

// The name is for showing. Two glazes are the same if their keys are, as "weiß" and "WEISS" are.
pub type Glaze { pub readonly name: Text, pub readonly key: Text }

pub fn Glaze.new(words: Str) -> Glaze {
  Glaze { name: unicode.lower(words), key: unicode.name_key(words) }
}

// The copies of a design are all alike, so one with a chip of its own is another design.
pub data Design {
  name: Text,
  copies: Size,
  dimensions: Dimensions,
  glaze: Glaze,
  // Where the copies are kept, such as "crate 4".
  location: Text = "",
  face: Face,
}

// Two turns are one choice if neither the painting nor the size tells them apart.
pub fn Design.is_alike(self, first: Turn, second: Turn) -> Bool {
  claim result
    == ((@dimensions.width == @dimensions.height or first.degrees % 180 == second.degrees % 180)
      and @face.looks_same(first, second))

  @dimensions.turned(first) == @dimensions.turned(second) and @face.looks_same(first, second)
}
