import ./helpers { cells, face_of }

fn border_of(top: Str, right: Str, bottom: Str, left: Str) -> Border {
  Border { top: cells(top), right: cells(right), bottom: cells(bottom), left: cells(left) }
}

test "each edge cell that meets its own color counts, so a corner counts on both its sides" {
  expect score(face_of("ab cd"), :upright, border_of("ab", "bd", "cd", "ac"))?.agreeing == 8
  expect score(face_of("ab cd"), :quarter, border_of("ca", "ab", "db", "cd"))?.agreeing == 8
}

test "one clash on any side rules a tile out" {
  border = each(
    border_of("xb", "bd", "cd", "ac"),
    border_of("ab", "bx", "cd", "ac"),
    border_of("ab", "bd", "cx", "ac"),
    border_of("ab", "bd", "cd", "xc"),
  )
  expect score(face_of("ab cd"), :upright, border) is none
}

test "a chip on either tile, or on both, is neither agreement nor a clash" {
  expect score(face_of("?b cd"), :upright, border_of("ab", "bd", "cd", "ac"))?.agreeing == 6
  expect score(face_of("ab cd"), :upright, border_of("a?", "??", "??", "??"))?.agreeing == 1
  expect score(face_of("?? ??"), :upright, border_of("??", "??", "??", "??"))?.agreeing == 0
}

test "a drifting cell is counted by itself, and doesn't make up for a clash" {
  border = Border { ..border_of("ba", "??", "c?", "??"), drift: 1 }
  expect score(face_of("ab cd"), :upright, border) == Score { agreeing: 1, drifting: 2 }
  expect score(face_of("ab dd"), :upright, border) is none
}

// The close-up's marks for a joint between these two edges.
fn marks(ours: Str, theirs: Str, drift: Drift, side: Side = :top) -> Text {
  face = face_of("{ours} ".repeat(ours.size))
  turn: Turn = if side is :top | :bottom { :upright } else { :quarter }
  border = Border { ..border_of(theirs, theirs, theirs, theirs), drift }
  List
    .filled_by(ours.size, along => match verdict(face, turn, border, side, along) {
      :agrees => Text("=")
      :drifts => "~"
      :clashes => "X"
      :unknown => "?"
    })
    .join("")
}

test marks {
  "wwwbw", "wwbww", 0, :top    => "==XX="
  "wwwbw", "wwbww", 1, :top    => "==~~="
  "wwwwb", "wwbww", 1, :left   => "==X=X"
  "wwwwb", "wwbww", 2, :left   => "==~=~"
  "bwwww", "wwwbw", 3, :right  => "~==~="

  // The search stops at the joint's ends.
  "bwwww", "wwwwb", 3, :bottom => "X===X"

  // It isn't enough for one of the two colors to be found.
  "wwwww", "wwbww", 3, :top    => "==X=="
  "wwbww", "wwwww", 3, :top    => "==X=="

  // A chip stands for no color, but the search goes past it.
  "www?w", "wwbww", 3, :top    => "==X?="
  "www?b", "wwbww", 2, :top    => "==~?~"
}

test "cells drift just if each color is near on the other edge, whichever tile is tried" (
  choices: [[u8; 8]; 2],
  drift: Drift,
  side: Side,
) {
  edges = choices.map(edge => edge.map(choice => Text(["w", "b", "y", "?"][choice % 4])).join(""))
  (ours, theirs) = (edges[0], edges[1])
  expected = List.filled_by(8, at => {
    (from, to) = (max(at - drift, 0), min(at + drift, 7))
    if ours[at] == '?' or theirs[at] == '?' { return Text("?") }
    if ours[at] == theirs[at] { return "=" }
    if theirs.bytes[from..=to].has(ours[at]) and ours.bytes[from..=to].has(theirs[at]) {
      "~"
    } else {
      "X"
    }
  })

  expect marks(ours, theirs, drift, side) == expected.join("")
  expect marks(theirs, ours, drift, side) == expected.join("")
}
