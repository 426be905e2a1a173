// Keeps the pins between runs. This module alone decides when they're saved and where, and writes.
//
// When: a save is due once the pins differ from the saved ones, or the last save failed. `autosave`
// makes it while the screen is up. `finish` makes the last one, which is also due if the file has
// since gone or lost a pin.
//
// Where: to the pins file, until another program changes that, and from then on to an .unsaved file
// beside it. The last save goes to a new .unsaved file too, if it can't be made where it should.
import io
import tasks
import extra/term_ui as ui
import extra/tui { Style }
import ./app { App }
import ./board { Board, Pin }
import ./face { Turn }
import ./panel { Place }
import ./pins_file { Comments }

const save_interval = 250ms

// A design is known by its name, since its position changes when the stock is read again.
type NamedPins = Map<Place, (Text, Turn)>

fn named_pins(board: Board) -> Frozen<NamedPins> {
  var named = NamedPins()
  for gap, pin in board.pins { named[gap] = (board.design_of(pin).name, pin.turn) }
  Frozen.of(named)
}

fn has_pin(named: NamedPins, board: Board, gap: Place, pin: Pin) -> Bool {
  named.get(gap) is some((name, turn)) and name == board.design_of(pin).name and turn == pin.turn
}

type LastSave =
  | none_yet
  | done
  // It may or may not have replaced the file. The text says why it failed.
  | failed(Text)
  // It failed at the end, and was then made in a new .unsaved file.
  | rescued

pub type Saver {
  path: Path,
  comments: Frozen<Comments>,
  // The pins that were last read or saved.
  saved: Frozen<NamedPins>,
  last_save: LastSave = :none_yet,
  // When a save next has to come before a key. It's none until the first key.
  deadline: MonotonicTime? = none,
}

// The file that saves go to, and what it may hold if nobody else has written to it.
data Target {
  // This is none for as long as saves go to the pins file itself.
  unsaved_path: Path? = none,
  // What the run last read or wrote there.
  known: Text? = none,
  // A save that fails may still have replaced the file, so its text is kept until that's been seen.
  tried: Text? = none,
}

// It's kept apart from the screen's state, since that's put back after a panic, and a file isn't.
type Memory { target: Target = Target {} }

fn Memory.get(self) -> Target { @target }

fn Memory.set(edit self, take target: Target) { @target = target }

// A run has only one pins file.
shared port CurrentTarget = Memory { get, set }

default CurrentTarget = Memory {}

// Puts the file's pins on the board. A missing file has none.
pub fn Saver.open(take path: Path, edit board: Board) -> Saver {
  contents: Text? = io.read_text(path) catch io.Error { reason: :missing, .. } { none }
  comments = pins_file.restore(contents else "", edit board)
  CurrentTarget.set(Target { known: contents })
  Saver { path, comments: Frozen.of(comments), saved: named_pins(board) }
}

// What the screen and the closing message say, unless the pins are going to their own file.
pub fn Saver.warning(self) -> Text? {
  why = match @last_save {
    :failed(reason) => return "can't save the pins: {reason}"
    :rescued => "their file can't be written"
    :none_yet | :done => "another program has changed their file"
  }

  @unsaved_name().map(name => "the pins are in {name}, since {why}")
}

// When to save

// After a failure, one is due even if the pins have been put back as they were.
fn Saver.is_due(self, board: Board) -> Bool {
  @last_save is :failed(_)
    or @saved.value.size != board.pins.size
    or not board.pins.all((gap, pin) => has_pin(@saved.value, board, gap, pin))
}

pub fn Saver.save_if_due(edit self, board: Board) {
  if @is_due(board) { @save(board) }
}

// The timer only fires when no key is waiting, so each key looks at the clock too.
fn Saver.save_if_overdue(edit self, board: Board) {
  if @is_due(board) {
    if @deadline is some(deadline) and Clock.monotonic() < deadline { return }
    @save(board)
  }

  // The key that comes next may make a pin.
  @deadline = Clock.monotonic() + save_interval
}

// The part of the view that saves, and shows any warning. A run with no pins file has no saver.
pub fn autosave(edit saver: Saver?, board: Board) {
  if edit saver is some(own) and own.is_due(board) and ui.every("save", save_interval) {
    own.save(board)
  }

  ui.intercept_keys(event => {
    if edit saver is some(own) {
      // Ctrl-Z stops the timer, so save first, and then let the key suspend the program.
      if event is :key(:char('z'), :ctrl) {
        own.save_if_due(board)
      } else {
        own.save_if_overdue(board)
      }
    }

    // After a signal, keys that were typed ahead would use up the time that's left to save.
    tasks.is_canceled()
  })

  if saver?.warning() is some(warning) {
    ui.text(warning, style: Style { color: :red, bold: true })
  }
}

// Whether the file that the run has saved to is gone or can't be read, or lacks a pin that it has
// to have. The pins file has to have those that this run made. An .unsaved file has to have them
// all, since the closing message says that it does.
fn Saver.has_lost_pins(self, app: App) -> Bool {
  held = read_if_file(@target_path()) catch _ { none }
  target = CurrentTarget.get()
  is_unsaved = target.unsaved_path is not none
  if held is none and (@last_save is :done or is_unsaved) { return true }

  // A file that nobody has changed has the pins, even if they were typed in another way.
  if held is some(bytes) and bytes == target.known?.bytes { return false }

  lines = Set.of((held?.utf8() else "").lines().map(line => "{line}\n"))
  app.board.pins.any((gap, _) => {
    (is_unsaved or app.pinned_in_run.has(gap)) and not lines.has(pins_file.pin_line(app.board, gap))
  })
}

// Nothing is tried again after this, so a file that can't be written is given up for a new one.
pub fn Saver.finish(edit self, app: App) {
  if @is_due(app.board) or @has_lost_pins(app) { @save(app.board) }
  if @last_save is not :failed(_) { return }

  {
    @move_to_unsaved()
    @store(app.board)
  } catch _ {
    return  // The first failure is the one to report.
  }

  @last_save = :rescued
}

// Where to save, and how

// The work goes on after a save fails, since the pull list can still be printed, and the save is
// tried again.
fn Saver.save(edit self, board: Board) {
  @store(board) catch e {
    @last_save = :failed(match e {
      io.Error(problem) => problem.unquoted()
      tasks.StopReport(report) => "{report}"
    })

    return
  }

  @last_save = :done
}

// Puts the pins in the target, or in a new .unsaved file if another program has changed that.
fn Saver.store(edit self, board: Board) {
  latest = pins_file.text(board, @comments.value)

  // A save can come just before a key, which would be lost if a crash here ended the same task.
  tasks.isolated(() => {
    while not @replace_own(latest) { @move_to_unsaved() }
  })

  @saved = named_pins(board)
}

fn Saver.target_path(self) -> Path { CurrentTarget.get().unsaved_path else @path }

// Where the pins are saved, once that's no longer the pins file.
pub fn Saver.unsaved_name(self) -> Text? {
  CurrentTarget.get().unsaved_path.map(path => Text(path.display().trim_prefix("./")))
}

// Sends all later saves to the first .unsaved name that's free.
fn Saver.move_to_unsaved(self) {
  var path: Path = "{@path}.unsaved", number = 1
  while io.stat_no_follow(path) is not none {
    number += 1
    path = "{@path}.unsaved-{number}"
  }

  CurrentTarget.set(Target { unsaved_path: path })
}

// A pipe counts as no file, since reading one could wait forever.
fn read_if_file(path: Path) -> List<u8>? {
  if io.stat(path)?.kind == :file { io.read(path) } else { none }
}

data ChangedElsewhere {}

// Unlike an update, this can't replace a file that appears at the last instant.
fn create_if_missing(path: Path, contents: Str) -> Bool {
  if io.exists(path) { return false }
  io.save_new(path, contents, wait: 1s) catch io.Error { reason: :exists, .. } { return false }
  true
}

// A file that's missing can be made again.
fn is_replaceable(held: [u8]?, known: Text?) -> Bool { held is none or held == known?.bytes }

// Nothing else may write a file, as package.stet and a claim in main.stet see to.
fn write(path: Path, latest: Str, known: Text?) {
  if create_if_missing(path, latest) { return }
  io.update(path, wait: 1s, held => {
    if not is_replaceable(held, known) { fail ChangedElsewhere {} }
    copy latest.bytes
  })
}

// Notes whether a save that failed had replaced the file, going by what that holds now.
fn settle_failed_save(held: [u8]?) {
  target = CurrentTarget.get()
  tried = target.tried else return
  known = if held is some(bytes) and bytes == tried.bytes { tried } else { target.known }
  CurrentTarget.set(Target { ..target, known, tried: none })
}

// Returns false, and leaves the file alone, if another run or an editor has changed it, even to
// `latest`.
fn Saver.replace_own(self, latest: Text) -> Bool {
  // Without a read on each side of a write that fails, their text could be taken for that write's.
  path = @target_path()
  held = read_if_file(path)
  settle_failed_save(held)
  target = CurrentTarget.get()
  if not is_replaceable(held, target.known) { return false }

  CurrentTarget.set(Target { ..target, tried: latest })
  write(path, latest, target.known) catch e {
    match e {
      ChangedElsewhere(_) => {
        CurrentTarget.set(target)
        return false
      }
      io.Error(problem) => {
        settle_failed_save(read_if_file(path))
        fail problem
      }
    }
  }

  CurrentTarget.set(Target { ..target, known: latest })
  true
}
