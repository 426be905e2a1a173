// The damaged panel, as it is on the wall.
import ./face { Face, Side, Turn, opposite }
import ./joint { Drift }
import ./stock { Dimensions, Glaze }

// Rows and columns count from 0, at the top left.
pub data Place { row: Size, column: Size }

pub spec fn is_beside(place: Place, side: Side, other: Place) -> Bool {
  match side {
    :top => other.row == place.row - 1 and other.column == place.column
    :right => other.row == place.row and other.column == place.column + 1
    :bottom => other.row == place.row + 1 and other.column == place.column
    :left => other.row == place.row and other.column == place.column - 1
  }
}

// Two tiles that touch do so with opposite sides.
pub proof fn neighbors_face_each_other(place: Place, side: Side, other: Place) {
  claim is_beside(place, side, other) == is_beside(other, opposite(side), place)
}

pub fn Place.neighbor(self, side: Side) -> Place? {
  claim every other: Place { (result == other) == is_beside(self, side, other) }

  match side {
    :top => Place { row: try Size.of(@row - 1), column: @column }
    :right => Place { row: @row, column: try Size.of(@column + 1) }
    :bottom => Place { row: try Size.of(@row + 1), column: @column }
    :left => Place { row: @row, column: try Size.of(@column - 1) }
  }
}

pub spec fn reads_before(first: Place, second: Place) -> Bool {
  first.row < second.row or (first.row == second.row and first.column < second.column)
}

// In reading order.
pub fn Place.is_before(self, other: Place) -> Bool {
  claim result == reads_before(self, other)

  (@row, @column) < (other.row, other.column)
}

// Columns are lettered as in a spreadsheet: A to Z, and then AA.
pub fn column_name(column: Size) -> Text {
  letter = "{Char(u8(65 + column % 26))}"
  if column < 26 { letter } else { column_name(column / 26 - 1) + letter }
}

pub fn Place.name(self) -> Text { "{column_name(@column)}{@row + 1}" }

pub type Slot = survivor(Frozen<Face>, Turn) | gap(Dimensions)

// A place with no slot was never tiled, as under a window or beside a stair.
pub data Panel {
  title: Text,
  glaze: Glaze,
  drift: Drift = 0,
  rows: Size,
  columns: Size,
  // The number of cells along each edge of a tile.
  grid_size: Size,
  slots: Map<Place, Slot>,
}
  where every _, slot in slots {
    if slot is :survivor(face, _) { face.size() == grid_size }
  }

pub fn Panel.is_gap(self, place: Place) -> Bool {
  claim result == (@slots.has(place) and @slots[place] is not :survivor(_, _))

  @slots.get(place) is some(:gap(_))
}

pub fn Panel.gap_size(self, gap: Place) -> Dimensions {
  require @is_gap(gap)
  claim @slots[gap] is :gap(measured) and result == measured

  :gap(dimensions) = @slots[gap] else panic("that place is a gap")
  dimensions
}

// In reading order.
pub fn Panel.gaps(self) -> List<Place> {
  claim every place: Place { result.has(place) == @is_gap(place) }
  claim every later in 0..result.size {
    every earlier in 0..later { reads_before(result[earlier], result[later]) }
  }

  @slots
    .filter_map((place, slot) => if slot is :gap(_) { place } else { none })
    .sorted_by(place => (place.row, place.column))
}

pub fn Panel.gaps_by_name(self) -> Map<Text, Place> { Map.of(@gaps(), gap => (gap.name(), gap)) }

test "places are named as in a spreadsheet" {
  expect Place { row: 2, column: 1 }.name() == "B3"
  expect [25, 26, 51, 701, 702].map(column => column_name(column)) == ["Z", "AA", "AZ", "ZZ", "AAA"]
}

test "no two places share a name" {
  names = Set.of(List.filled_by(750 * 12, at => Place { row: at % 12, column: at / 12 }.name()))
  expect names.size == 750 * 12
}
