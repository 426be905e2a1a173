// Draws pins files with comments anywhere in them, changes their pins, and compares what's saved
// with a slow model of where each comment belongs.
import io
import system { FakeDisk }
import ./board { Board, Pin }
import ./helpers { design_of, panel_of }
import ./model { Small }
import ./panel { Place }
import ./saving { Saver }

// Nothing in a comment is tidied, as it is in the other lines.
const wordings: List<Text> = [
  "#",
  "# Ask  Rui ",
  "\t\u{a0}# pé de galo\u{a0}e\u{301}",
  "#pin A1 0 x \x1b",
]

// A gap is known by its column.
type Typed = comment(Small) | blank | title | pin(Small)

type Step = pin(Small, Bool) | unpin(Small)

fn pin_line(gap: Int, design: Int) -> Text { "pin {["A", "B", "C", "D"][gap]}1 0 d{design}" }

fn text_of(line: Typed) -> Text {
  match line {
    :comment(wording) => wordings[wording]
    :blank => " "
    :title => "panel Stair"
    :pin(gap) => pin_line(gap, 0)
  }
}

// The line that a comment stays just above, going by the lines below it. It's none for the end.
fn owner(below: [Typed]) -> Typed? {
  if below.has(:title) { :title } else { below.first_where(line => line is :pin(_)) }
}

fn comments_of(file: [Typed], line: Typed?) -> Text {
  var found = ""
  for at, each in file {
    if each is :comment(_) and owner(file[at + 1..]) == line { found.add("{text_of(each)}\n") }
  }

  found
}

fn expected(file: [Typed], pins: Map<Int, Int>) -> Text {
  var text = comments_of(file, :title) + "panel Stair\n"
  for gap in 0..4 {
    text.add(comments_of(file, :pin(gap)))
    if pins.get(gap) is some(design) { text.add("{pin_line(gap, design)}\n") }
  }

  text + comments_of(file, none)
}

with Fs, Disk, FileInfo, FileControl = FakeDisk.new()

test "every save has each comment, word for word and in its place" (
  lines: [Typed; 14],
  steps: [Step; 6],
  is_from_windows: Bool,
) {
  var file = List<Typed>(), pins = Map<Int, Int>()
  for line in lines {
    if line is :title | :pin(_) { file.push_unique(line) } else { file.push(line) }
    if line is :pin(gap) { pins[gap] = 0 }
  }

  typed = file.map(line => text_of(line))
  io.save("pins", if is_from_windows { "\u{feff}" + typed.join("\r\n") } else { typed.join("\n") })
  stock = [0, 1].map(design => design_of("d{design}", "bb bb", copies: 4))
  var board = Board.new(panel_of(["_, _, _, _"]), stock)
  var saver = Saver.open("pins", edit board)
  for step in steps {
    before = copy pins
    match step {
      :pin(gap, is_other) => {
        design = if is_other { 1 } else { 0 }
        pins[gap] = design
        board.pin(Place { row: 0, column: gap }, Pin { design, turn: :upright })
      }
      :unpin(gap) => {
        pins.swap_remove(gap)
        board.unpin(Place { row: 0, column: gap })
      }
    }

    saver.save_if_due(board)
    expect saver.warning() is none
    if pins != before { expect io.read_text("pins") == expected(file, pins) }
  }
}
