// Keeps the pins between runs, in a file that the restorer can read and edit:
//
//     panel Stair at Rua das Flores
//     pin B2 90 estrela do Porto
import io
import ./board { Board, Pin }
import ./face { Turn }
import ./outline { Line, Mistake }
import ./panel { Place }

fn pin_lines(board: Board) -> List<Text> {
  claim result.size == board.pinned_gaps().size
  claim every at, each in board.pinned_gaps() {
    result[at]
      == "pin {each.gap.name()} {each.pin.turn.degrees} {board.stock.value[each.pin.design].name}\n"
  }

  board.pinned_gaps().map(each => {
    name = board.stock.value[each.pin.design].name
    "pin {each.gap.name()} {each.pin.turn.degrees} {name}\n"
  })
}

pub fn text(board: Board) -> Text { "panel {board.panel.title}\n" + pin_lines(board).join("") }

fn read_pin(line: Line, gaps: Map<Text, Place>, board: Board) -> (Place, Pin) {
  (gap_name, after_gap) = line.rest.cut(' ')
  (degrees, some(name)) = (after_gap else "").trim().cut(' ')
    else fail line.mistake("expected a gap, a turn and a design, as in: pin B2 90 estrela")
  gap = gaps.get(gap_name.upper_ascii()) else fail line.mistake("there's no gap at \"{gap_name}\"")
  turn = Turn.from_degrees(degrees) else fail line.mistake("the turn has to be 0, 90, 180 or 270")
  design = board.stock.value.find_where(each => each.name == name.trim())
    else fail line.mistake("the stock has no \"{name.trim()}\"")
  (gap, Pin { design, turn })
}

// The stock or the panel may have changed since, so each pin has to pass the rules again.
pub fn restore(saved: Str, edit board: Board) {
  sections = outline.sections(saved)
  outline.check_sections(sections, ["panel", "pin"], [])
  lines = sections.map(section => section.heading)
  if outline.setting(lines, "panel") is some(title) and title.rest != board.panel.title {
    fail title.mistake("these pins are for another panel")
  }

  gaps = board.panel.gaps_by_name()
  for line in lines {
    if line.keyword != "pin" { continue }

    (gap, pin) = read_pin(line, gaps, board)
    if board.pins.has(gap) { fail line.mistake("this gap is pinned twice") }
    board.pin(gap, pin) catch refusal {
      fail line.mistake("this can't be pinned: {refusal.message}")
    }
  }
}

pub data ChangedElsewhere {}

// What the file may hold if nobody else has written to it. A save that fails may still have
// replaced it, so there can be several. They're kept apart from the screen's state, since that's
// put back after a panic, and the file isn't.
type Versions { all: List<Text> = [] }

fn Versions.texts(self) -> List<Text> { @all }

fn Versions.set(edit self, take texts: List<Text>) { @all = texts }

// A run has only one pins file.
shared port Written = Versions { texts, set }

default Written = Versions {}

pub type PinsFile {
  path: Path,
  // The pins that were last read or saved.
  saved: Map<Place, Pin>,
  // The last save failed, so it's tried again even if the pins have since been put back.
  has_failed: Bool = false,
}

// Puts the file's pins on the board. A missing file has none.
pub fn PinsFile.open(take path: Path, edit board: Board) -> PinsFile {
  contents = io.read_text(path) catch io.Error { reason: :missing, .. } { "" }
  restore(contents, edit board)
  Written.set([contents])
  PinsFile { path, saved: board.pins }
}

pub fn PinsFile.is_behind(self, board: Board) -> Bool { @saved != board.pins or @has_failed }

// Refuses to replace what another run, or an editor, has put in the file.
pub fn PinsFile.save(edit self, board: Board) {
  if not @is_behind(board) { return }

  latest = text(board)
  own = Written.texts()
  @has_failed = true
  Written.set(if own.has(latest) { own } else { own + [latest] })
  io.update(@path, wait: 1s, held => {
    if held is some(bytes) and bytes != latest.bytes and not own.any(each => each.bytes == bytes) {
      fail ChangedElsewhere {}
    }

    copy latest.bytes
  }) catch ChangedElsewhere(refusal) {
    // Nothing was written, so this text isn't ours if it turns up in the file later.
    Written.set(own)
    fail refusal
  }

  Written.set([latest])
  @saved = board.pins
  @has_failed = false
}
