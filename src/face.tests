import ./helpers { cells, face_of }

fn turned(face: Face, turn: Turn) -> Face {
  size = face.size()
  Face {
    rows: List.filled_by(size, row => List.filled_by(size, column => face.at(turn, row, column))),
  }
}

fn edge(face: Face, turn: Turn, side: Side) -> List<Cell> {
  List.filled_by(face.size(), along => face.on_edge(turn, side, along))
}

test "a tile turns clockwise" {
  face = face_of("abc def gh?")
  expect turned(face, :upright) == face
  expect turned(face, :quarter) == face_of("gda heb ?fc")
  expect turned(face, :half) == face_of("?hg fed cba")
  expect turned(face, :three_quarters) == face_of("cf? beh adg")
}

test "no turn gives a mirror image" {
  mirrored = each("ba dc", "cd ab", "ac bd", "db ca")
  expect turned(face_of("ab cd"), each(Turn.all)) != face_of(mirrored)
}

test "edges read from the left or from the top" {
  face = face_of("abc def ghi")
  expect Side.all.map(side => edge(face, :upright, side))
    == [cells("abc"), cells("cfi"), cells("ghi"), cells("adg")]
  expect edge(face, :quarter, :top) == cells("gda")
}

test "a symmetric tile looks the same at some turns" {
  face = face_of("ab ba")
  expect face.looks_same(:upright, :half) and not face.looks_same(:upright, :quarter)
}
