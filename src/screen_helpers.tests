// What the tests type, and how they read the text of a screen.

pub const up = "\x1b[A"
pub const down = "\x1b[B"
pub const right = "\x1b[C"
pub const left = "\x1b[D"
pub const end_key = "\x1b[F"
pub const escape = "\x1b"
pub const ctrl_c = "\x03"
pub const ctrl_z = "\x1a"

// Leaves out blank lines, and the spaces that line up columns.
pub fn squeezed(text: Str) -> List<Text> {
  text.lines().map(line => line.words().list().join(" ")).filter(line => not line.is_empty())
}

// What's between the boxes and the line of keys, on 24 rows.
pub fn status_line(screen: Str) -> Text {
  squeezed(
    screen.lines()[..23].filter(line => not line.chars.any(char => char is '─'..='╿')).join("\n")
  ).join(" ")
}

// The rows of the box at the right.
pub fn side_rows(screen: Str) -> List<Text> {
  squeezed(screen.lines().filter_map(line => line.split_text("│").get(3)).join("\n"))
}

// The candidates or the near misses in that box.
pub fn listed(screen: Str) -> List<Text> { side_rows(screen).filter(row => row.contains("°")) }
