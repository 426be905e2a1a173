// Keeps the pins between runs.
import io
import tasks
import ./board { Board, Pin }
import ./face { Turn }
import ./panel { Place }
import ./pins_file { Comments }

// The file that saves go to, and what it may hold if nobody else has written to it.
data Target {
  // This is none for as long as saves go to the pins file itself.
  unsaved_path: Path? = none,
  // What the run last read or wrote there.
  known: Text? = none,
  // A save that fails may still have replaced the file, so its text is kept until that's been seen.
  tried: Text? = none,
}

// It's kept apart from the screen's state, since that's put back after a panic, and a file isn't.
type Memory { target: Target = Target {} }

fn Memory.get(self) -> Target { @target }

fn Memory.set(edit self, take target: Target) { @target = target }

// A run has only one pins file.
shared port CurrentTarget = Memory { get, set }

default CurrentTarget = Memory {}

// A design is known by its name, since its position changes when the stock is read again.
type NamedPins = Map<Place, (Text, Turn)>

fn named_pins(board: Board) -> Frozen<NamedPins> {
  var named = NamedPins()
  for gap, pin in board.pins { named[gap] = (board.stock.value[pin.design].name, pin.turn) }
  Frozen.of(named)
}

fn has_pin(named: NamedPins, board: Board, gap: Place, pin: Pin) -> Bool {
  named.get(gap) is some((name, turn))
    and name == board.stock.value[pin.design].name
    and turn == pin.turn
}

pub type PinsFile {
  path: Path,
  comments: Frozen<Comments>,
  // The pins that were last read or saved.
  saved: Frozen<NamedPins>,
  // The file may not have those, so it's saved again even if the pins have since been put back.
  is_in_doubt: Bool = false,
  has_saved: Bool = false,
}

// Puts the file's pins on the board. A missing file has none.
pub fn PinsFile.open(take path: Path, edit board: Board) -> PinsFile {
  contents: Text? = io.read_text(path) catch io.Error { reason: :missing, .. } { none }
  comments = pins_file.restore(contents else "", edit board)
  CurrentTarget.set(Target { known: contents })
  PinsFile { path, comments: Frozen.of(comments), saved: named_pins(board) }
}

pub fn PinsFile.is_behind(self, board: Board) -> Bool {
  @is_in_doubt
    or @saved.value.size != board.pins.size
    or not board.pins.all((gap, pin) => has_pin(@saved.value, board, gap, pin))
}

fn PinsFile.target_path(self) -> Path { CurrentTarget.get().unsaved_path else @path }

// Where the pins are saved, once that's no longer the pins file.
pub fn PinsFile.unsaved_name(self) -> Text? {
  CurrentTarget.get().unsaved_path.map(path => Text(path.display().trim_prefix("./")))
}

// Sends all later saves to the first .unsaved name that's free.
pub fn PinsFile.move_to_unsaved(self) {
  var path: Path = "{@path}.unsaved", number = 1
  while io.stat_no_follow(path) is not none {
    number += 1
    path = "{@path}.unsaved-{number}"
  }

  CurrentTarget.set(Target { unsaved_path: path })
}

// A pipe counts as no file, since reading one could wait forever.
fn read_if_file(path: Path) -> List<u8>? {
  if io.stat(path)?.kind == :file { io.read(path) } else { none }
}

data ChangedElsewhere {}

// Unlike an update, this can't replace a file that appears at the last instant.
fn create_if_missing(path: Path, contents: Str) -> Bool {
  if io.exists(path) { return false }
  io.save_new(path, contents, wait: 1s) catch io.Error { reason: :exists, .. } { return false }
  true
}

// A file that's missing can be made again.
fn is_replaceable(held: [u8]?, known: Text?) -> Bool { held is none or held == known?.bytes }

fn write(path: Path, latest: Str, known: Text?) {
  if create_if_missing(path, latest) { return }
  io.update(path, wait: 1s, held => {
    if not is_replaceable(held, known) { fail ChangedElsewhere {} }
    copy latest.bytes
  })
}

// Notes whether a save that failed had replaced the file, going by what that holds now.
fn settle_failed_save(held: [u8]?) {
  target = CurrentTarget.get()
  tried = target.tried else return
  known = if held is some(bytes) and bytes == tried.bytes { tried } else { target.known }
  CurrentTarget.set(Target { ..target, known, tried: none })
}

// Returns false, and leaves the file alone, if another run or an editor has changed it, even to
// `latest`.
fn PinsFile.replace_own(self, latest: Text) -> Bool {
  // Without a read on each side of a write that fails, their text could be taken for that write's.
  path = @target_path()
  held = read_if_file(path)
  settle_failed_save(held)
  target = CurrentTarget.get()
  if not is_replaceable(held, target.known) { return false }

  CurrentTarget.set(Target { ..target, tried: latest })
  write(path, latest, target.known) catch e {
    match e {
      ChangedElsewhere(_) => {
        CurrentTarget.set(target)
        return false
      }
      io.Error(problem) => {
        settle_failed_save(read_if_file(path))
        fail problem
      }
    }
  }

  CurrentTarget.set(Target { ..target, known: latest })
  true
}

pub fn PinsFile.save(edit self, board: Board) {
  if not @is_behind(board) { return }

  latest = pins_file.text(board, @comments.value)
  @is_in_doubt = true

  // A save can come just before a key, which would be lost if a crash here ended the same task.
  tasks.isolated(() => {
    while not @replace_own(latest) { @move_to_unsaved() }
  })

  @saved = named_pins(board)
  @is_in_doubt = false
  @has_saved = true
}

// Makes another save due if, since the last one, the file has gone, can't be read, or has lost a
// pin that it has to have. The pins file has to have those that this run made. An .unsaved file has
// to have them all, since the closing message says that it does.
pub fn PinsFile.check_at_end(edit self, board: Board, pinned_in_run: Set<Place>) {
  held = read_if_file(@target_path()) catch _ { none }
  target = CurrentTarget.get()

  // A file that nobody has changed has the pins, even if they were typed in another way.
  if held is some(bytes) and bytes == target.known?.bytes { return }

  is_unsaved = target.unsaved_path is not none
  is_gone = held is none and (@has_saved or is_unsaved)
  lines = Set.of((held?.utf8() else "").lines().map(line => "{line}\n"))
  has_lost_pin = board.pins.any((gap, _) => {
    (is_unsaved or pinned_in_run.has(gap)) and not lines.has(pins_file.pin_line(board, gap))
  })

  if is_gone or has_lost_pin { @is_in_doubt = true }
}
