// Keeps the pins between runs, in a file that the restorer can read and edit:
//
//     panel Stair at Rua das Flores
//     pin B2 90 estrela do Porto
import io
import tasks
import ./board { Board, Pin }
import ./face { Turn }
import ./outline { Line, Mistake }
import ./panel { Place }

// The file's comments, by where they go. Each text is whole lines.
pub data Comments { top: Text = "", by_gap: Map<Place, Text> = Map(), end: Text = "" }

fn pin_line(board: Board, gap: Place) -> Text {
  claim if board.pins.get(gap) is some(pin) {
    result == "pin {gap.name()} {pin.turn.degrees} {board.stock.value[pin.design].name}\n"
  } else {
    result.is_empty()
  }

  pin = board.pins.get(gap) else return ""
  "pin {gap.name()} {pin.turn.degrees} {board.stock.value[pin.design].name}\n"
}

// What's written for each gap. An open one keeps its comments.
fn entries(board: Board, comments: Comments) -> List<Text> {
  claim result.size == board.panel.gaps().size
  claim every at, gap in board.panel.gaps() {
    result[at] == "{comments.by_gap.get(gap) else ""}{pin_line(board, gap)}"
  }

  board.panel.gaps().map(gap => "{comments.by_gap.get(gap) else ""}{pin_line(board, gap)}")
}

pub fn text(board: Board, comments: Comments) -> Text {
  "{comments.top}panel {board.panel.title}\n{entries(board, comments).join("")}{comments.end}"
}

fn read_pin(line: Line, gaps: Map<Text, Place>, board: Board) -> (Place, Pin) {
  (gap_name, after_gap) = line.rest.cut(' ')
  (degrees, some(name)) = (after_gap else "").trim().cut(' ')
    else fail line.mistake("expected a gap, a turn and a design, as in: pin B2 90 estrela")
  gap = gaps.get(gap_name.upper_ascii()) else fail line.mistake("there's no gap at \"{gap_name}\"")
  turn = Turn.from_degrees(degrees) else fail line.mistake("the turn has to be 0, 90, 180 or 270")
  design = board.stock.value.find_where(each => each.name == name.trim())
    else fail line.mistake("the stock has no \"{name.trim()}\"")
  (gap, Pin { design, turn })
}

data PinLine { number: Int, gap: Place }

// A comment that isn't above the title belongs to the next pin below it.
fn placed_comments(saved: Str, title: Line?, pin_lines: [PinLine]) -> Comments {
  var placed = Comments {}
  for comment in outline.comments(saved) {
    line = "{comment.text}\n"
    next_pin = pin_lines.get(pin_lines.partition_point(each => each.number < comment.number))
    if title is some(heading) and comment.number < heading.number {
      placed.top.add(line)
    } else if next_pin is some(below) {
      placed.by_gap.get_or_insert(below.gap, "").add(line)
    } else {
      placed.end.add(line)
    }
  }

  placed
}

// The stock or the panel may have changed since, so each pin has to pass the rules again.
pub fn restore(saved: Str, edit board: Board) -> Comments {
  sections = outline.sections(saved)
  outline.check_sections(sections, ["panel", "pin"], [])
  lines = sections.map(section => section.heading)
  title = outline.setting(lines, "panel")
  if title is some(heading) and heading.rest != board.panel.title {
    fail heading.mistake("these pins are for another panel")
  }

  gaps = board.panel.gaps_by_name()
  var pin_lines = List<PinLine>()
  for line in lines {
    if line.keyword != "pin" { continue }

    (gap, pin) = read_pin(line, gaps, board)
    if board.pins.has(gap) { fail line.mistake("this gap is pinned twice") }
    board.pin(gap, pin) catch refusal {
      fail line.mistake("this can't be pinned: {refusal.message}")
    }

    pin_lines.push(PinLine { number: line.number, gap })
  }

  placed_comments(saved, title, pin_lines)
}

data ChangedElsewhere {}

// The file that saves go to, and what it may hold if nobody else has written to it.
data Versions {
  // This is 0 for the pins file itself, and counts the .unsaved names from 1.
  spare: Int = 0,
  // What the run last read or wrote there.
  known: Text? = none,
  // A save that fails may still have replaced the file, so its text is kept until that's been seen.
  tried: Text? = none,
}

// It's kept apart from the screen's state, since that's put back after a panic, and a file isn't.
type Memory { versions: Versions = Versions {} }

fn Memory.get(self) -> Versions { @versions }

fn Memory.set(edit self, take versions: Versions) { @versions = versions }

// A run has only one pins file.
shared port Written = Memory { get, set }

default Written = Memory {}

// A design is known by its name, since its position changes when the stock is read again.
type NamedPins = Map<Place, (Text, Turn)>

fn named_pins(board: Board) -> Frozen<NamedPins> {
  var named = NamedPins()
  for gap, pin in board.pins { named[gap] = (board.stock.value[pin.design].name, pin.turn) }
  Frozen.of(named)
}

fn has_pin(named: NamedPins, board: Board, gap: Place, pin: Pin) -> Bool {
  named.get(gap) is some((name, turn))
    and name == board.stock.value[pin.design].name
    and turn == pin.turn
}

pub type PinsFile {
  path: Path,
  comments: Frozen<Comments>,
  // The pins that were last read or saved.
  saved: Frozen<NamedPins>,
  // The file may not have those, so it's saved again even if the pins have since been put back.
  is_in_doubt: Bool = false,
  has_saved: Bool = false,
}

// Puts the file's pins on the board. A missing file has none.
pub fn PinsFile.open(take path: Path, edit board: Board) -> PinsFile {
  contents: Text? = io.read_text(path) catch io.Error { reason: :missing, .. } { none }
  comments = restore(contents else "", edit board)
  Written.set(Versions { known: contents })
  PinsFile { path, comments: Frozen.of(comments), saved: named_pins(board) }
}

pub fn PinsFile.is_behind(self, board: Board) -> Bool {
  @is_in_doubt
    or @saved.value.size != board.pins.size
    or not board.pins.all((gap, pin) => has_pin(@saved.value, board, gap, pin))
}

fn PinsFile.path_of(self, spare: Int) -> Path {
  match spare {
    0 => @path
    1 => "{@path}.unsaved"
    else => "{@path}.unsaved-{spare}"
  }
}

// Where the pins are saved, once that's no longer the pins file.
pub fn PinsFile.spare_name(self) -> Text? {
  spare = Written.get().spare
  if spare == 0 { none } else { Text(@path_of(spare).display().trim_prefix("./")) }
}

// Sends all later saves to the first .unsaved name that's free.
pub fn PinsFile.move_to_spare(self) {
  var spare = 1
  while io.stat_no_follow(@path_of(spare)) is not none { spare += 1 }
  Written.set(Versions { spare })
}

// Unlike an update, this can't replace a file that appears at the last instant.
fn create_if_missing(path: Path, contents: Str) -> Bool {
  if io.exists(path) { return false }
  io.save_new(path, contents, wait: 1s) catch io.Error { reason: :exists, .. } { return false }
  true
}

// A file that's missing can be made again.
fn is_replaceable(held: [u8]?, known: Text?) -> Bool { held is none or held == known?.bytes }

fn write(path: Path, latest: Str, known: Text?) {
  if create_if_missing(path, latest) { return }
  io.update(path, wait: 1s, held => {
    if not is_replaceable(held, known) { fail ChangedElsewhere {} }
    copy latest.bytes
  })
}

// Reads the file that saves go to, and so learns whether a save that failed had replaced it. A pipe
// counts as no file, since reading one could wait forever.
fn PinsFile.look(self) -> List<u8>? {
  own = Written.get()
  path = @path_of(own.spare)
  held = if io.stat(path)?.kind == :file { io.read(path) } else { none }
  was_replaced = own.tried is some(tried) and held is some(bytes) and bytes == tried.bytes
  Written.set(Versions {
    ..own,
    known: if was_replaced { own.tried } else { own.known },
    tried: none,
  })

  held
}

// Returns false, and leaves the file alone, if another run or an editor has changed it, even to
// `latest`.
fn PinsFile.replace_own(self, latest: Text) -> Bool {
  // Without a look on each side of a write that fails, their text could be taken for that write's.
  held = @look()
  own = Written.get()
  if not is_replaceable(held, own.known) { return false }

  Written.set(Versions { ..own, tried: latest })
  write(@path_of(own.spare), latest, own.known) catch e {
    match e {
      ChangedElsewhere(_) => {
        Written.set(own)
        return false
      }
      io.Error(problem) => {
        _ = @look()
        fail problem
      }
    }
  }

  Written.set(Versions { ..own, known: latest })
  true
}

pub fn PinsFile.save(edit self, board: Board) {
  if not @is_behind(board) { return }

  latest = text(board, @comments.value)
  @is_in_doubt = true

  // A save can come just before a key, which would be lost if a crash here ended the same task.
  tasks.isolated(() => {
    while not @replace_own(latest) { @move_to_spare() }
  })

  @saved = named_pins(board)
  @is_in_doubt = false
  @has_saved = true
}

// Makes another save due if, since the last one, the file has gone, can't be read, or has lost a
// pin that it has to have. The pins file has to have those that this run made. An .unsaved file has
// to have them all, since the closing message says that it does.
pub fn PinsFile.check_at_end(edit self, board: Board, pinned_in_run: Set<Place>) {
  held = @look() catch _ { none }
  own = Written.get()

  // A file that nobody has changed has the pins, even if they were typed in another way.
  if held is some(bytes) and bytes == own.known?.bytes { return }

  is_spare = own.spare > 0
  is_gone = held is none and (@has_saved or is_spare)
  lines = Set.of((held?.utf8() else "").lines().map(line => "{line}\n"))
  has_lost_pin = board.pins.any((gap, _) => {
    (is_spare or pinned_in_run.has(gap)) and not lines.has(pin_line(board, gap))
  })

  if is_gone or has_lost_pin { @is_in_doubt = true }
}
