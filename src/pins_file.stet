// Keeps the pins between runs, in a file that the restorer can read and edit:
//
//     panel Stair at Rua das Flores
//     pin B2 90 estrela do Porto
import io
import ./board { Board, Pin }
import ./face { Turn }
import ./outline { Line, Mistake }
import ./panel { Place }

// The file's comments, by where they go. Each text is whole lines.
pub data Comments { top: Text = "", by_gap: Map<Place, Text> = Map(), end: Text = "" }

fn pin_line(board: Board, gap: Place) -> Text {
  claim if board.pins.get(gap) is some(pin) {
    result == "pin {gap.name()} {pin.turn.degrees} {board.stock.value[pin.design].name}\n"
  } else {
    result.is_empty()
  }

  pin = board.pins.get(gap) else return ""
  "pin {gap.name()} {pin.turn.degrees} {board.stock.value[pin.design].name}\n"
}

// What's written for each gap. An open one keeps its comments.
fn entries(board: Board, comments: Comments) -> List<Text> {
  claim result.size == board.panel.gaps().size
  claim every at, gap in board.panel.gaps() {
    result[at] == "{comments.by_gap.get(gap) else ""}{pin_line(board, gap)}"
  }

  board.panel.gaps().map(gap => "{comments.by_gap.get(gap) else ""}{pin_line(board, gap)}")
}

pub fn text(board: Board, comments: Comments) -> Text {
  "{comments.top}panel {board.panel.title}\n{entries(board, comments).join("")}{comments.end}"
}

fn read_pin(line: Line, gaps: Map<Text, Place>, board: Board) -> (Place, Pin) {
  (gap_name, after_gap) = line.rest.cut(' ')
  (degrees, some(name)) = (after_gap else "").trim().cut(' ')
    else fail line.mistake("expected a gap, a turn and a design, as in: pin B2 90 estrela")
  gap = gaps.get(gap_name.upper_ascii()) else fail line.mistake("there's no gap at \"{gap_name}\"")
  turn = Turn.from_degrees(degrees) else fail line.mistake("the turn has to be 0, 90, 180 or 270")
  design = board.stock.value.find_where(each => each.name == name.trim())
    else fail line.mistake("the stock has no \"{name.trim()}\"")
  (gap, Pin { design, turn })
}

data PinLine { number: Int, gap: Place }

// A comment that isn't above the title belongs to the next pin below it.
fn placed_comments(saved: Str, title: Line?, pin_lines: [PinLine]) -> Comments {
  var placed = Comments {}
  for comment in outline.comments(saved) {
    line = "{comment.text}\n"
    next_pin = pin_lines.get(pin_lines.partition_point(each => each.number < comment.number))
    if title is some(heading) and comment.number < heading.number {
      placed.top.add(line)
    } else if next_pin is some(below) {
      placed.by_gap.get_or_insert(below.gap, "").add(line)
    } else {
      placed.end.add(line)
    }
  }

  placed
}

// The stock or the panel may have changed since, so each pin has to pass the rules again.
pub fn restore(saved: Str, edit board: Board) -> Comments {
  sections = outline.sections(saved)
  outline.check_sections(sections, ["panel", "pin"], [])
  lines = sections.map(section => section.heading)
  title = outline.setting(lines, "panel")
  if title is some(heading) and heading.rest != board.panel.title {
    fail heading.mistake("these pins are for another panel")
  }

  gaps = board.panel.gaps_by_name()
  var pin_lines = List<PinLine>()
  for line in lines {
    if line.keyword != "pin" { continue }

    (gap, pin) = read_pin(line, gaps, board)
    if board.pins.has(gap) { fail line.mistake("this gap is pinned twice") }
    board.pin(gap, pin) catch refusal {
      fail line.mistake("this can't be pinned: {refusal.message}")
    }

    pin_lines.push(PinLine { number: line.number, gap })
  }

  placed_comments(saved, title, pin_lines)
}

pub data ChangedElsewhere {}

// What the file may hold if nobody else has written to it. A save that fails may still have
// replaced it, so there can be several. They're kept apart from the screen's state, since that's
// put back after a panic, and the file isn't.
type Versions { all: List<Text> = [] }

fn Versions.texts(self) -> List<Text> { @all }

fn Versions.set(edit self, take texts: List<Text>) { @all = texts }

// A run has only one pins file.
shared port Written = Versions { texts, set }

default Written = Versions {}

pub type PinsFile {
  path: Path,
  comments: Frozen<Comments>,
  // The pins that were last read or saved.
  saved: Map<Place, Pin>,
  // The last save failed, so it's tried again even if the pins have since been put back.
  has_failed: Bool = false,
}

// Puts the file's pins on the board. A missing file has none.
pub fn PinsFile.open(take path: Path, edit board: Board) -> PinsFile {
  contents = io.read_text(path) catch io.Error { reason: :missing, .. } { "" }
  comments = restore(contents, edit board)
  Written.set([contents])
  PinsFile { path, comments: Frozen.of(comments), saved: board.pins }
}

pub fn PinsFile.is_behind(self, board: Board) -> Bool { @saved != board.pins or @has_failed }

// Refuses to replace what another run, or an editor, has put in the file.
pub fn PinsFile.save(edit self, board: Board) {
  if not @is_behind(board) { return }

  latest = text(board, @comments.value)
  own = Written.texts()
  @has_failed = true
  Written.set(if own.has(latest) { own } else { own + [latest] })
  io.update(@path, wait: 1s, held => {
    if held is some(bytes) and bytes != latest.bytes and not own.any(each => each.bytes == bytes) {
      fail ChangedElsewhere {}
    }

    copy latest.bytes
  }) catch ChangedElsewhere(refusal) {
    // Nothing was written, so this text isn't ours if it turns up in the file later.
    Written.set(own)
    fail refusal
  }

  Written.set([latest])
  @saved = board.pins
  @has_failed = false
}
