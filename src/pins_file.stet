// The text of a pins file, which the restorer can read and edit. saving.stet reads and writes it.
//
//     panel Stair at Rua das Flores
//     pin B2 90 estrela do Porto
import ./board { Board, Pin }
import ./face { Turn }
import ./outline { Line, Mistake }
import ./panel { Place }

// The file's comments, by where they go. Each text is whole lines.
pub data Comments { top: Text = "", by_gap: Map<Place, Text> = Map(), end: Text = "" }

pub fn pin_line(board: Board, gap: Place) -> Text {
  claim if board.pins.get(gap) is some(pin) {
    result == "pin {gap.name()} {pin.turn.degrees} {board.stock.value[pin.design].name}\n"
  } else {
    result.is_empty()
  }

  pin = board.pins.get(gap) else return ""
  "pin {gap.name()} {pin.turn.degrees} {board.design_of(pin).name}\n"
}

// What's written for each gap. An open one keeps its comments.
fn entries(board: Board, comments: Comments) -> List<Text> {
  claim result.size == board.panel.gaps().size
  claim every at, gap in board.panel.gaps() {
    result[at] == "{comments.by_gap.get(gap) else ""}{pin_line(board, gap)}"
  }

  board.panel.gaps().map(gap => "{comments.by_gap.get(gap) else ""}{pin_line(board, gap)}")
}

pub fn text(board: Board, comments: Comments) -> Text {
  "{comments.top}panel {board.panel.title}\n{entries(board, comments).join("")}{comments.end}"
}

fn read_pin(line: Line, gaps: Map<Text, Place>, board: Board) -> (Place, Pin) {
  (gap_name, after_gap) = line.rest.cut(' ')
  (degrees, some(name)) = (after_gap else "").trim().cut(' ')
    else fail line.mistake("expected a gap, a turn and a design, as in: pin B2 90 estrela")
  gap = gaps.get(gap_name.upper_ascii()) else fail line.mistake("there's no gap at \"{gap_name}\"")
  turn = Turn.from_degrees(degrees) else fail line.mistake("the turn has to be 0, 90, 180 or 270")
  design = board.stock.value.find_where(each => each.name == name.trim())
    else fail line.mistake("the stock has no \"{name.trim()}\"")
  (gap, Pin { design, turn })
}

data PinLine { number: Int, gap: Place }

// A comment that isn't above the title belongs to the next pin below it.
fn placed_comments(saved: Str, title: Line?, pin_lines: [PinLine]) -> Comments {
  var placed = Comments {}
  for comment in outline.comments(saved) {
    line = "{comment.text}\n"
    next_pin = pin_lines.get(pin_lines.partition_point(each => each.number < comment.number))
    if title is some(heading) and comment.number < heading.number {
      placed.top.add(line)
    } else if next_pin is some(below) {
      placed.by_gap.get_or_insert(below.gap, "").add(line)
    } else {
      placed.end.add(line)
    }
  }

  placed
}

// The stock or the panel may have changed since, so each pin has to pass the rules again.
pub fn restore(saved: Str, edit board: Board) -> Comments {
  sections = outline.sections(saved)
  outline.check_sections(sections, ["panel", "pin"], [])
  lines = sections.map(section => section.heading)
  title = outline.setting(lines, "panel")
  if title is some(heading) and heading.rest != board.panel.title {
    fail heading.mistake("these pins are for another panel")
  }

  gaps = board.panel.gaps_by_name()
  var pin_lines = List<PinLine>()
  for line in lines {
    if line.keyword != "pin" { continue }

    (gap, pin) = read_pin(line, gaps, board)
    if board.pins.has(gap) { fail line.mistake("this gap is pinned twice") }
    board.pin(gap, pin) catch refusal {
      fail line.mistake("this can't be pinned: {refusal.message()}")
    }

    pin_lines.push(PinLine { number: line.number, gap })
  }

  placed_comments(saved, title, pin_lines)
}
