// Tries every short story of pins, saves and another program's edits, and looks at the files that
// each one leaves. The steps of saving_random_edits.tests seldom come in the few orders that
// matter.
import system { FakeDisk }
import ./app { App }
import ./board { Board }
import ./helpers { design_of, panel_of }
import ./saving { Saver }

with Fs, Disk, FileInfo, FileControl = FakeDisk.new()

// The cursor stays at A1, and the other program edits whichever file the run is saving to.
type Step =
  | pin
  | unpin
  | save
  | save_to_full_disk
  | add_note
  // As an editor does if it opened the file before the pins were saved.
  | take_out_pins
  // As another run does if it has made the same pins.
  | write_same_pins
  | remove

const pin_at_a1 = "pin A1 0 d"

fn contents(name: Str) -> Text? { Fs.files.get(name)?.utf8_lossy() }

data Story {
  app: App,
  saver: Saver,
  // The lines of the pins that the run has.
  pins: Set<Text>,
  // Whether the run has made a pin at A1, and left it there.
  has_made_pin: Bool = false,
  // Whether a save has come while the pins weren't those that the run began with.
  has_saved: Bool = false,
  first_pins: Set<Text>,
  // What each file had when the run last read or wrote it.
  ours: Map<Text, Text>,
  // What the other program has changed each file to.
  theirs: Map<Text, Text> = Map(),
}

fn text_with(pins: Set<Text>) -> Text {
  "panel Stair\n" + pins.keys().sorted().map(line => "{line}\n").join("")
}

// With no pins, there's no file either.
fn Story.new(take pins: Set<Text>) -> Story {
  var ours = Map<Text, Text>()
  if not pins.is_empty() { ours["p"] = text_with(pins) }
  for name, text in ours { Fs.write_file(name, text) }

  var board = Board.new(panel_of(["_, _"]), [design_of("d", "bb bb", copies: 2)])
  saver = Saver.open("p", edit board)
  var app = App.new(board, Map())
  app.move(:left)
  Story { app, saver, pins, first_pins: pins, ours }
}

fn Story.file_in_use(self) -> Text { @saver.unsaved_name() else "p" }

fn Story.edit_file(edit self, text: Str) {
  name = @file_in_use()
  Fs.write_file(name, text)
  if @ours.get(name) == text { @theirs.swap_remove(name) } else { @theirs[name] = text }
}

// Whatever the other program changed is as it left it, and anything else is the run's.
fn Story.check_files(edit self) {
  for name, text in @theirs { expect contents(name) == text }
  name = @file_in_use()
  if not @theirs.has(name) and contents(name) is some(text) { @ours[name] = text }
}

// The warning, if it says that a save failed.
fn Story.failure(self) -> Text? {
  warning = try @saver.warning()
  if warning.ends_with("another program has changed their file") { none } else { warning }
}

fn Story.expect_saved(edit self) {
  expect @failure() is none
  if @pins != @first_pins { @has_saved = true }
}

fn Story.take_step(edit self, step: Step) {
  match step {
    :pin => {
      @app.open_gap()
      @app.pin_selected()
      @pins.add(pin_at_a1)
      @has_made_pin = true
    }
    :unpin => {
      @app.unpin()
      @pins.swap_remove(pin_at_a1)
      @has_made_pin = false
    }
    :save => {
      @saver.save_if_due(@app.board)
      @expect_saved()
    }
    :save_to_full_disk => {
      Fs.free_bytes = 0
      @saver.save_if_due(@app.board)
      if @failure() is some(reason) { expect reason.ends_with("the disk is full") }
      Fs.free_bytes = 1 << 20
    }
    :add_note => @edit_file("{contents(@file_in_use()) else ""}# note\n")
    :take_out_pins => @edit_file("panel Stair\n# older\n")
    :write_same_pins => @edit_file(text_with(@pins))
    :remove => {
      Fs.files.swap_remove(@file_in_use())
      @theirs.swap_remove(@file_in_use())
    }
  }

  @check_files()
}

test "no story of four steps and an ending loses another program's change, or a pin" {
  var story = Story(Set.of(each([], [Text(pin_at_a1), "pin B1 0 d"])))
  for _ in 0..4 { story.take_step(each(Step.all)) }
  was_gone = contents(story.file_in_use()) is none
  story.saver.finish(story.app)
  story.expect_saved()
  story.check_files()

  saved = contents(story.file_in_use())
  lines = (saved else "").lines()
  if story.has_made_pin { expect lines.has(pin_at_a1) }
  if story.has_saved and was_gone { expect saved == text_with(story.pins) }

  // The closing message says that the pins are in this one.
  if story.saver.unsaved_name() is not none {
    expect saved is not none and story.pins.all(line => lines.has(line))
  }
}
