import ./helpers { cells, face_of }

fn border_of(top: Str, right: Str, bottom: Str, left: Str) -> Border {
  Border { top: cells(top), right: cells(right), bottom: cells(bottom), left: cells(left) }
}

test "each edge cell that meets its own color counts, so a corner counts on both its sides" {
  expect agreement(face_of("ab cd"), :upright, border_of("ab", "bd", "cd", "ac")) == 8
  expect agreement(face_of("ab cd"), :quarter, border_of("ca", "ab", "db", "cd")) == 8
}

test "one clash on any side rules a tile out" {
  border = each(
    border_of("xb", "bd", "cd", "ac"),
    border_of("ab", "bx", "cd", "ac"),
    border_of("ab", "bd", "cx", "ac"),
    border_of("ab", "bd", "cd", "xc"),
  )
  expect agreement(face_of("ab cd"), :upright, border) is none
}

test "a chip on either tile, or on both, is neither agreement nor a clash" {
  expect agreement(face_of("?b cd"), :upright, border_of("ab", "bd", "cd", "ac")) == 6
  expect agreement(face_of("ab cd"), :upright, border_of("a?", "??", "??", "??")) == 1
  expect agreement(face_of("?? ??"), :upright, border_of("??", "??", "??", "??")) == 0
}
