// Presses random keys on the random stocks and panels of model.tests, and checks the screen after
// each one against what the model says that it should show.
import colors
import system
import extra/term_ui as ui
import ./app { App }
import ./model { Edit, Miss, Model, Offer, Paint, Salvaged, Small, Spot, name_of, phrases }
import ./pull_list
import ./reread { Sources }
import ./screen_helpers { squeezed }
import ./view

// Some keys are here twice, so that most runs get as far as pinning.
table Key     | typed: Str {
  enter       | "\r"
  enter_again | "\r"
  down        | screen_helpers.down
  down_again  | screen_helpers.down
  up          | screen_helpers.up
  left        | screen_helpers.left
  right       | screen_helpers.right
  escape      | screen_helpers.escape
  next        | "n"
  unpin       | "u"
  misses      | "m"
  reread      | "r"
}

// `selected` is none unless a gap is open, and `selected_miss` unless its near misses are shown.
data Screen {
  model: Model,
  // The stock that the file has now.
  on_disk: Model,
  cursor: Int,
  selected: Int? = none,
  selected_miss: Int? = none,
  notice: Text = "",
}

fn open_gaps(model: Model) -> List<Int> { model.gaps().filter(spot => not model.pins.has(spot)) }

fn Screen.offer(self) -> Offer? {
  if @selected_miss is none { @model.ranked(@cursor).get(try @selected) } else { none }
}

fn Screen.miss(self) -> Miss? { @model.missed(@cursor).get(try @selected_miss) }

// The design and the turns of the tile that's drawn at the cursor in place of any pin.
fn Screen.preview(self) -> (Int, Int)? {
  @offer().map(offer => (offer.design, offer.turns))
    else @miss().map(miss => (miss.design, miss.turns))
}

fn Screen.move(edit self, down: Int, right: Int) {
  @cursor = 3 * (@cursor / 3 + down).clamp(0, 1) + (@cursor % 3 + right).clamp(0, 2)
  @notice = ""
}

fn Screen.open(edit self) {
  if not @model.gaps().has(@cursor) {
    @notice = "There's no gap at {name_of(@cursor)}."
    return
  }

  pin = @model.listed_pin(@cursor)
  @selected = @model.ranked(@cursor).find_where(each => pin == (each.design, each.turns)) else 0
  @notice = ""
}

fn Screen.press_on_panel(edit self, key: Key) {
  match key {
    :up => @move(-1, 0)
    :down | :down_again => @move(1, 0)
    :left => @move(0, -1)
    :right => @move(0, 1)
    :enter | :enter_again => @open()
    :escape | :misses => {}
    :reread => @notice = @model.take_stock(@on_disk)
    :next => {
      open = open_gaps(@model)
      @cursor = open.first_where(spot => spot > @cursor) else open.first() else @cursor
      @notice = if open.is_empty() { "No gap is still open." } else { "" }
    }
    :unpin => @notice = match @model.pins.swap_remove(@cursor) {
      some((design, _)) => "Put {@model.names[design]} back in stock."
      none => "Nothing is pinned at {name_of(@cursor)}."
    }
  }
}

fn Screen.press_on_misses(edit self, key: Key, row: Int) {
  match key {
    :up => @selected_miss = max(row - 1, 0)
    :down | :down_again => if row + 1 < @model.missed(@cursor).size { @selected_miss = row + 1 }
    :enter | :enter_again => if @miss() is not none {
      @notice = "This tile breaks a neighbor's line, so it can't be pinned."
    }
    :misses => @selected_miss = none
    :escape => (@selected, @selected_miss) = (none, none)
    :left | :right | :next | :unpin | :reread => {}
  }

  if @selected_miss != row { @notice = "" }
}

fn Screen.press(edit self, key: Key) {
  if @selected_miss is some(miss_row) { return @press_on_misses(key, miss_row) }
  row = @selected else return @press_on_panel(key)
  match key {
    :up => @selected = max(row - 1, 0)
    :down | :down_again => if row + 1 < @model.ranked(@cursor).size { @selected = row + 1 }
    :enter | :enter_again => if @offer() is some(offer) {
      @model.pins[@cursor] = (offer.design, offer.turns)
      @selected = none
    }
    :misses => @selected_miss = 0
    :escape => @selected = none
    :left | :right | :next | :unpin | :reread => {}
  }
}

fn Screen.status(self) -> Text {
  if not @notice.is_empty() { return @notice }
  (width, height) = @model.gap_size(@cursor)
  state = match (@model.pins.get(@cursor), @model.spots[@cursor]) {
    (some((design, turns)), _) => "is pinned: {@model.names[design]}, turned {90 * turns}°"
    (_, :untiled) => "was never tiled"
    (_, :survivor(_, _)) => "is still on the wall"
    else => "is open: {width} x {height} mm, glossy"
  }

  "{name_of(@cursor)} {state}.{if @preview() is none { "" } else { " Green joints agree." }}"
}

fn choices(count: Int) -> Text {
  if count == 1 { "1 choice" } else { "{count} choices" }
}

fn gap_row(model: Model, spot: Int) -> Text {
  if model.pins.get(spot) is some((design, _)) { return "{name_of(spot)} ✓ {model.names[design]}" }
  count = model.ranked(spot).size
  "{name_of(spot)} {if count == 0 { "nothing fits" } else { choices(count) }}"
}

fn Screen.offer_row(self, offer: Offer) -> Text {
  size = if offer.off == 0 { "exact" } else { "{offer.off}mm" }
  glaze = if offer.is_matte { "other" } else { "same" }
  edge = "{offer.agreeing}{if offer.drifting == 0 { "" } else { "~{offer.drifting}" }}"
  "{@model.names[offer.design]} {90 * offer.turns}° {edge} {size} {glaze}"
}

fn Screen.pinned_elsewhere(self, design: Int) -> Int {
  @model.pins.count((spot, pin) => spot != @cursor and pin.0 == design)
}

fn Screen.used_up(self) -> List<Text> {
  count = [0, 1, 2, 3].count(design => {
    0 < @model.stock[design].copies <= @pinned_elsewhere(design)
      and [0, 1, 2, 3].any(turns => @model.edge_score(@cursor, design, turns) is not none)
  })

  match count {
    0 => []
    1 => ["1 design that fits is pinned elsewhere."]
    else => ["{count} designs that fit are pinned elsewhere."]
  }
}

fn Screen.about(self, design: Int, turns: Int) -> List<Text> {
  tile = @model.stock[design]
  location = if tile.crate == 0 { "" } else { ", {tile.location()}" }
  [
    @model.names[design],
    "{tile.size_text(turns)} mm, {tile.glaze()}",
    "{tile.copies - @pinned_elsewhere(design)} of {tile.copies} free{location}",
  ]
}

fn Screen.details(self, offer: Offer) -> List<Text> {
  rest = match offer.drifting {
    0 => "{12 - offer.agreeing} unknown"
    1 => "1 drifts, {11 - offer.agreeing} unknown"
    count => "{count} drift, {12 - offer.agreeing - count} unknown"
  }

  @about(offer.design, offer.turns) + [
    match offer.agreeing {
      0 if offer.drifting == 0 => "No edge confirms it: all are unknown"
      0 => "No edge confirms it: {rest}"
      1 => "1 edge cell agrees, {rest}"
      count => "{count} edge cells agree, {rest}"
    },
  ]
}

fn Screen.with_tile(self, design: Int, turns: Int) -> Model {
  var tried = copy @model
  tried.pins[@cursor] = (design, turns)
  tried
}

fn Screen.consequences(self, offer: Offer) -> List<Text> {
  tried = @with_tile(offer.design, offer.turns)
  [(-1, 0), (0, 1), (1, 0), (0, -1)]
    .map(((down, right)) => (@cursor / 3 + down, @cursor % 3 + right))
    .filter(((row, column)) => 0 <= column < 3 and open_gaps(@model).has(3 * row + column))
    .map(((row, column)) => {
      spot = 3 * row + column
      "Choices at {name_of(spot)}: {@model.ranked(spot).size} → {tried.ranked(spot).size}"
    })
}

fn Screen.miss_row(self, miss: Miss) -> Text {
  "{@model.names[miss.design]} {90 * miss.turns}° {miss.clashing}"
}

fn Screen.misses_side(self) -> List<Text> {
  misses = @model.missed(@cursor)
  title =
    "{name_of(@cursor)}: {misses.size} near {if misses.size == 1 { "miss" } else { "misses" }}"
  miss = @miss() else return [title, "There are no near misses."]
  joints = @model.joints(@cursor, miss.design, miss.turns)
  headings: List<Text> = [title, "Design Turn Clashes"]
  headings
    + misses.map(each => @miss_row(each))
    + @about(miss.design, miss.turns)
    + phrases(@cursor, joints, "X", "clashes", "clash")
}

// The box at the right of the screen, from its title down.
fn Screen.side(self) -> List<Text> {
  if @selected is none {
    return [@model.progress()] + @model.gaps().map(spot => gap_row(@model, spot))
  }

  if @selected_miss is not none { return @misses_side() }
  offers = @model.ranked(@cursor)
  var lines: List<Text> = ["{name_of(@cursor)}: {choices(offers.size)}"]
  offer = @offer() else {
    lines.push(
      "Nothing in stock meets this gap's neighbors. Unpinning a tile may make room for one."
    )
    return lines + @used_up()
  }

  lines.push("Design Turn Edge Size Glaze")
  lines + offers.map(each => @offer_row(each)) + @used_up() + @details(offer) + @consequences(offer)
}

// The words in the box at the right, without its frame. A long line may have been wrapped.
fn side_of(lines: [Str]) -> Text {
  left = lines[0].char_list().find_last_where(char => char is '╭' | '┌') else panic("it has a box")
  var words = ""
  for line in lines[..lines.size - 2] {
    for char in line.char_list()[left..] {
      words.push_char(if char is '─'..='╿' { ' ' } else { char })
    }
  }

  squeezed(words).join("")
}

// The two characters that the close-up has for a dot. A tile is three dots wide, after a joint.
fn dot(lines: [Str], down: Int, across: Int) -> Text {
  chars = lines[2 + down].char_list()
  "{chars[3 + 2 * across]}{chars[4 + 2 * across]}"
}

fn Screen.expect_tiles(self, lines: [Str]) {
  model = if @preview() is some((design, turns)) { @with_tile(design, turns) } else { @model }
  for spot in 0..6 {
    for down, row in model.grid_at(spot / 3, spot % 3) {
      for across, letter in row {
        expected = if open_gaps(model).has(spot) {
          "· "
        } else if model.spots[spot] is :untiled {
          "  "
        } else {
          "{letter} "
        }

        expect dot(lines, 4 * (spot / 3) + 1 + down, 4 * (spot % 3) + 1 + across) == expected
      }
    }
  }
}

fn Screen.expect_joints(self, lines: [Str]) {
  (design, turns) = @preview() else return
  (top, left) = (4 * (@cursor / 3), 4 * (@cursor % 3))
  joints = @model.joints(@cursor, design, turns)
  for i in 0..3 {
    expect dot(lines, top, left + 1 + i) == joints[0][i..i + 1].repeat(2)
    expect dot(lines, top + 1 + i, left + 4) == joints[1][i..i + 1].repeat(2)
    expect dot(lines, top + 4, left + 1 + i) == joints[2][i..i + 1].repeat(2)
    expect dot(lines, top + 1 + i, left) == joints[3][i..i + 1].repeat(2)
  }
}

with Fs, Disk, FileInfo, FileControl = system.FakeDisk.new()

// Before each key, the stock file is the stock in use with the next of the edits.
fn expect_screens(model: Model, keys: [Key], edits: [Edit]) {
  sources = Sources { stock: "stock", panel: "panel", panel_text: model.panel_text() }
  var screen = Screen { model, on_disk: model, cursor: model.gaps().first() else 0 }
  palette = Map.of_pairs([('w', colors.rgb(255, 255, 255)), ('b', colors.rgb(0, 0, 255))])
  var app = App.new(model.load(), palette), session = ui.Session.new((80, 34))
  app.zoom = :close_up
  for at, key in keys {
    screen.on_disk = screen.model.edited(edits[at % edits.size])
    Fs.files["stock"] = screen.on_disk.stock_text().into_bytes()
    screen.press(key)
    session.send_keys(key.typed, uses_alt: false)
    frame = session.render((edit provider) => with ui.View = edit provider {
      view.show(edit app, sources)
    })

    text = frame.text()
    lines = text.lines()
    expect lines[lines.size - 2].trim() == screen.status()
    expect side_of(lines) == screen.side().join(" ")
    screen.expect_tiles(lines)
    screen.expect_joints(lines)
    if key is :reread {
      expect squeezed(pull_list.text(app.board)) == screen.model.pull_list()
    }

    row = screen.offer().map(offer => screen.offer_row(offer))
      else screen.miss().map(miss => screen.miss_row(miss))
    if row is some(selected) { expect squeezed(ui.highlighted_text(frame)) == [selected] }
  }
}

test "after every key, the screen shows what the model says" (
  stock: [Salvaged; 4],
  spots: [Spot; 6],
  drift: Small,
  keys: [Key; 30],
  edits: [Edit; 5],
) {
  expect_screens(Model { stock, spots, drift }, keys, edits)
}

// Random keys seldom pin enough to use a design up. This pins a tile in one gap after another, and
// then walks around the panel and opens each again, with a look at its near misses. Then it reads
// one edit of the stock after another.
test "and it does so as a whole panel is filled" (
  stock: [Salvaged; 4],
  drift: Small,
  rows: [Small; 6],
  edits: [Edit; 6],
) {
  var model = Model { stock, spots: [Spot.gap; 6], drift }, keys = List<Key>()
  for edit tile in model.stock { tile.copies = 1 + tile.copies % 2 }
  for row in rows {
    keys.push(:enter)
    keys.append(List.filled(row, Key.down))
    keys.extend([Key.enter, :escape, :next])
  }

  for arrow in [Key.up, :left, :left, :down, :right, :right] {
    keys.extend([arrow, :enter, :down, :misses, :down, :enter, :misses, :escape])
  }

  for _ in edits { keys.extend([Key.reread, :enter, :misses, :escape, :left]) }
  expect_screens(model, keys, edits)
}

// Random stocks seldom get pins side by side that an edit then sets against each other. Here every
// design is plain, so the pins can go anywhere, until two edits at once are read.
test "r gives the model's reason for refusing a stock, on a panel that's full of pins" (
  designs: [Small; 6],
  turns: [Small; 6],
  drift: Small,
  edits: [(Edit, Edit); 8],
) {
  plain = Salvaged {
    paint: [Paint.white; 9],
    copies: 3,
    extra_width: 0,
    extra_height: 0,
    is_matte: false,
    crate: 0,
  }

  var model = Model { stock: [plain; 4], spots: [Spot.gap; 6], drift }
  var board = model.load()
  for spot in 0..6 {
    model.take_step(edit board, :pin(u8(spot), u8(designs[spot]), turns[spot]))
  }

  sources = Sources { stock: "stock", panel: "panel", panel_text: model.panel_text() }
  for (first, second) in edits {
    var app = App.new(board, Map()), expected = copy model
    on_disk = model.edited(first).edited(second)
    Fs.files["stock"] = on_disk.stock_text().into_bytes()
    sources.read_stock_again(edit app)
    expect app.notice.text == expected.take_stock(on_disk)
  }
}
