// Checks the whole path, from the files' text to the candidates and the pull list, against a slow
// model that turns grids of letters by rewriting them, and shares no code with the program.
import ./board { Board, Pin }
import ./face { Turn }
import ./helpers { load_board }
import ./near_miss
import ./panel { Place }
import ./pins_file
import ./pull_list
import ./ranking
import ./screen_helpers { squeezed }

// Mostly one color, so that tiles often fit.
pub table Paint | letter: Str {
  white         | "w"
  white_again   | "w"
  blue          | "b"
  chip          | "?"
}

pub type Small = Int where 0 <= it <= 3
pub type Grid = List<List<Text>>

pub data Salvaged {
  paint: [Paint; 9],
  copies: Small,
  extra_width: Small,
  extra_height: Small,
  is_matte: Bool,
  crate: Small,
}

pub type Spot = gap | measured_gap | untiled | survivor([Paint; 9], Small)
pub type Step = pin(u8, u8, Small) | unpin(u8)

// The panel is two rows of three.
pub data Model {
  stock: [Salvaged; 4],
  spots: [Spot; 6],
  drift: Small,
  pins: Map<Int, (Int, Int)> = Map(),
  names: List<Text> = ["d0", "d1", "d2", "d3"],
}

pub fn grid(paint: [Paint; 9], turns: Int) -> Grid {
  var rows: Grid = paint.chunks(3).map(row => row.map(cell => Text(cell.letter)))
  for _ in 0..turns {
    rows = List.filled_by(3, column => rows.reversed().map(row => row[column]))
  }

  rows
}

pub fn Model.grid_at(self, row: Int, column: Int) -> Grid {
  if 0 <= row < 2 and 0 <= column < 3 {
    spot = 3 * row + column
    if @pins.get(spot) is some((design, turns)) { return grid(@stock[design].paint, turns) }
    if @spots[spot] is :survivor(paint, turns) { return grid(paint, turns) }
  }

  grid([Paint.chip; 9], 0)
}

// Returns the number of agreeing cells, or none if the tile may not be pinned.
fn Model.score(self, spot: Int, design: Int, turns: Int) -> Int? {
  if @spots[spot] is :untiled | :survivor(_, _) { return none }
  if @pins.count((other, pin) => other != spot and pin.0 == design) >= @stock[design].copies {
    return none
  }

  @edge_score(spot, design, turns)
}

fn column_of(rows: Grid, column: Int) -> List<Text> { rows.map(row => row[column]) }

fn Model.marks(self, ours: [Text], theirs: [Text]) -> Text {
  var marks = ""
  for i in 0..3 {
    near = [0, 1, 2].filter(j => i - @drift <= j <= i + @drift)
    marks.add(
      if ours[i] == "?" or theirs[i] == "?" {
        "?"
      } else if ours[i] == theirs[i] {
        "="
      } else if near.any(j => theirs[j] == ours[i]) and near.any(j => ours[j] == theirs[i]) {
        "~"
      } else {
        "X"
      }
    )
  }

  marks
}

// The joints at the top, right, bottom and left, each as three marks such as "=~?".
pub fn Model.joints(self, spot: Int, design: Int, turns: Int) -> List<Text> {
  (row, column, tile) = (spot / 3, spot % 3, grid(@stock[design].paint, turns))
  [
    @marks(tile[0], @grid_at(row - 1, column)[2]),
    @marks(column_of(tile, 2), column_of(@grid_at(row, column + 1), 0)),
    @marks(tile[2], @grid_at(row + 1, column)[0]),
    @marks(column_of(tile, 0), column_of(@grid_at(row, column - 1), 2)),
  ]
}

// The same as `score`, however many copies there are.
pub fn Model.edge_score(self, spot: Int, design: Int, turns: Int) -> Int? {
  marks = @joints(spot, design, turns).join("")
  if marks.contains("X") { none } else { marks.count("=") }
}

fn Salvaged.size(self, turns: Int) -> (Int, Int) {
  (width, height) = (140 + @extra_width, 140 + @extra_height)
  if turns % 2 == 0 { (width, height) } else { (height, width) }
}

pub fn Salvaged.size_text(self, turns: Int) -> Text { "{@size(turns).0} x {@size(turns).1}" }

pub fn Salvaged.glaze(self) -> Str {
  if @is_matte { "matte" } else { "glossy" }
}

pub fn Salvaged.location(self) -> Text {
  if @crate == 0 { "" } else { "crate {[2, 9, 10][@crate - 1]}" }
}

pub fn Model.gaps(self) -> List<Int> {
  List.filled_by(6, spot => Int(spot)).filter(spot => @spots[spot] is :gap | :measured_gap)
}

// No gap is square, or a width could be taken for a height.
pub fn Model.gap_size(self, spot: Int) -> (Int, Int) {
  if @spots[spot] is :measured_gap { (140, 142) } else { (141, 140) }
}

// How much wider and taller the tile is than the gap.
fn Model.excess(self, spot: Int, design: Int, turns: Int) -> (Int, Int) {
  (tile, gap) = (@stock[design].size(turns), @gap_size(spot))
  (tile.0 - gap.0, tile.1 - gap.1)
}

pub data Offer { design: Int, turns: Int, agreeing: Int, drifting: Int, off: Int, is_matte: Bool }

pub fn Model.ranked(self, spot: Int) -> List<Offer> {
  var offers = List<Offer>()
  for design, tile in @stock {
    var seen = Set<(Grid, (Int, Int))>()
    for turns in 0..4 {
      look = (grid(tile.paint, turns), tile.size(turns))
      if not seen.has(look) and @score(spot, design, turns) is some(agreeing) {
        (wider, taller) = @excess(spot, design, turns)
        off = wider.abs() + taller.abs()
        drifting = @joints(spot, design, turns).join("").count("~")
        offers.push(Offer { design, turns, agreeing, drifting, off, is_matte: tile.is_matte })
      }

      seen.add(look)
    }
  }

  offers.sorted_by(
    each => ((-each.agreeing, each.drifting), each.off, each.is_matte, (each.design, each.turns))
  )
}

// The pin here, at the smallest turn that has the same painting and size.
pub fn Model.listed_pin(self, spot: Int) -> (Int, Int)? {
  (design, turns) = try @pins.get(spot)
  tile = @stock[design]
  looks = List.filled_by(4, each => (grid(tile.paint, each), tile.size(each)))
  (design, try looks.find(looks[turns]))
}

pub data Miss { design: Int, turns: Int, clashing: Int, agreeing: Int }

pub fn Model.missed(self, spot: Int) -> List<Miss> {
  var tries = List<Miss>()
  for design, tile in @stock {
    if @pins.count((other, pin) => other != spot and pin.0 == design) >= tile.copies { continue }
    for turns in 0..4 {
      marks = @joints(spot, design, turns).join("")
      tries.push(Miss { design, turns, clashing: marks.count("X"), agreeing: marks.count("=") })
    }
  }

  // Once all the tries are in order, a design's first is its best.
  var best = List<Miss>()
  for each in tries.sorted_by(miss => (miss.clashing, -miss.agreeing, miss.design, miss.turns)) {
    if not best.any(miss => miss.design == each.design) { best.push(each) }
  }

  best.filter(miss => miss.clashing > 0)
}

pub fn name_of(spot: Int) -> Text { "{["A", "B", "C"][spot % 3]}{spot / 3 + 1}" }

// A phrase such as "2 cells drift at A1" for each joint that has this mark.
pub fn phrases(spot: Int, joints: [Text], mark: Str, one: Str, many: Str) -> List<Text> {
  var found = List<Text>()
  for side, step in [-3, 1, 3, -1] {
    count = joints[side].count(mark)
    if count == 1 { found.push("1 cell {one} at {name_of(spot + step)}") }
    if count > 1 { found.push("{count} cells {many} at {name_of(spot + step)}") }
  }

  found
}

fn Model.notes(self, spot: Int, design: Int, turns: Int) -> Text {
  (wider, taller) = @excess(spot, design, turns)
  var notes = List<Text>()
  if @score(spot, design, turns) == 0 { notes.push("no edge confirms it") }
  notes.append(phrases(spot, @joints(spot, design, turns), "~", "drifts", "drift"))
  if wider > 0 { notes.push("{wider} mm too wide") }
  if wider < 0 { notes.push("{-wider} mm too narrow") }
  if taller > 0 { notes.push("{taller} mm too tall") }
  if taller < 0 { notes.push("{-taller} mm too short") }
  if @stock[design].is_matte { notes.push("matte glaze") }
  notes.join(", ")
}

pub fn Model.progress(self) -> Text {
  "{@pins.size} of {@gaps().size} {if @gaps().size == 1 { "gap" } else { "gaps" }} pinned"
}

pub fn Model.pull_list(self) -> List<Text> {
  var lines: List<Text> = ["Pull list: Model", @progress()]
  if not @pins.is_empty() {
    lines.push("Pull Design From Size (mm) Glaze Leaves")
    for crate in 0..4 {
      for design, tile in @stock {
        count = @pins.count((_, pin) => pin.0 == design)
        if tile.crate != crate or count == 0 { continue }
        details = "{tile.location()} {tile.size_text(0)} {tile.glaze()}"
        lines.push("[ ] {count} {@names[design]} {details} {tile.copies - count}")
      }
    }

    lines.push("Gap Design Turn Note")
    for spot in @gaps() {
      (design, turns) = @pins.get(spot) else continue
      lines.push("{name_of(spot)} {@names[design]} {90 * turns}° {@notes(spot, design, turns)}")
    }

    lines.push("Turns are clockwise, from the way that the tile is drawn in the stock file.")
  }

  open = @gaps().filter(spot => not @pins.has(spot)).map(spot => name_of(spot))
  if not open.is_empty() { lines.push("Still open: {open.join(", ")}") }
  squeezed(lines.join("\n"))
}

fn grid_text(paint: [Paint; 9]) -> Text { grid(paint, 0).map(row => " {row.join("")}\n").join("") }

pub fn Model.stock_text(self) -> Text {
  var stock_text = "color w white\ncolor b blue\n"
  for design, tile in @stock {
    stock_text.add("tile {@names[design]}\n copies {tile.copies}\n size {tile.size_text(0)}\n")
    if tile.crate > 0 { stock_text.add(" location {tile.location()}\n") }
    stock_text.add(" glaze {tile.glaze()}\n{grid_text(tile.paint)}")
  }

  stock_text
}

pub fn Model.panel_text(self) -> Text {
  var panel_text = "title Model\nsize 141 x 140\nglaze glossy\ndrift {@drift}\n", layout = "layout"
  for at, spot in @spots {
    if at % 3 == 0 { layout.add("\n") }
    match spot {
      :gap => layout.add(" _")
      :measured_gap => {
        panel_text.add("gap {name_of(at)} 140 x 142\n")
        layout.add(" _")
      }
      :untiled => layout.add(" .")
      :survivor(paint, turns) => {
        panel_text.add("tile t{at}\n{grid_text(paint)}")
        layout.add(" t{at}/{90 * turns}")
      }
    }
  }

  panel_text + layout
}

pub fn Model.load(self) -> Board { load_board(@stock_text(), @panel_text()).0 }

// What's done to the stock file before it's read again.
pub type Edit =
  | swap(Small, Small)
  | rename(Small)
  | recount(Small, Small)
  | repaint(Small, u8, Paint)
  | redo(Small, Salvaged)

// The same panel with the edited stock, and no pins.
pub fn Model.edited(self, change: Edit) -> Model {
  var model = Model { ..self, pins: Map() }
  match change {
    :swap(first, second) => {
      model.stock.swap(first, second)
      model.names.swap(first, second)
    }
    :rename(design) => model.names[design] = "e{model.names[design][1..]}"
    :recount(design, copies) => model.stock[design].copies = copies
    :repaint(design, cell, paint) => model.stock[design].paint[cell % 9] = paint
    :redo(design, tile) => model.stock[design] = tile
  }

  model
}

// Takes the other's stock if every pin holds with it, and returns what the status line says. All
// the pins are laid before any is judged.
pub fn Model.take_stock(edit self, take other: Model) -> Text {
  for spot, (was, turns) in @pins {
    if other.names.find(@names[was]) is some(design) { other.pins[spot] = (design, turns) }
  }

  for spot in @gaps() {
    (was, _) = @pins.get(spot) else continue
    lost = "{@names[was]} can't stay pinned at {name_of(spot)}"
    (design, turns) = other.pins.get(spot) else return "{lost}: the stock has no such design"
    copies = other.stock[design].copies
    if copies == 0 { return "{lost}: the stock has no copies of it" }
    if other.pins.count((earlier, pin) => earlier < spot and pin.0 == design) == copies {
      return "{lost}: every copy is pinned elsewhere"
    }

    var neighbors = List<Text>()
    for side, marks in other.joints(spot, design, turns) {
      if marks.contains("X") { neighbors.push(name_of(spot + [-3, 1, 3, -1][side])) }
    }

    if not neighbors.is_empty() { return "{lost}: it clashes at {neighbors.join(", ")}" }
  }

  self = other
  "Read the stock again: 4 designs."
}

fn place_of(spot: Int) -> Place { Place { row: spot / 3, column: spot % 3 } }

pub fn Model.take_step(edit self, edit board: Board, step: Step) {
  match step {
    :unpin(where_to) => {
      @pins.swap_remove(where_to % 6)
      board.unpin(place_of(where_to % 6))
    }
    :pin(where_to, which, turns) => {
      (spot, design) = (Int(where_to % 6), Int(which % 4))
      is_allowed = @score(spot, design, turns) is not none
      if is_allowed { @pins[spot] = (design, turns) }
      was_pinned = {
        board.pin(place_of(spot), Pin { design, turn: Turn.all[turns] })
        true
      } catch _ {
        false
      }

      expect was_pinned == is_allowed
    }
  }
}

test "pins, candidates, near misses and the pull list agree with the model" (
  stock: [Salvaged; 4],
  spots: [Spot; 6],
  drift: Small,
  steps: [Step; 12],
) {
  var model = Model { stock, spots, drift }
  var board = model.load()
  for step in steps { model.take_step(edit board, step) }

  for spot in model.gaps() {
    found = ranking.candidates(board, place_of(spot)).map(each => Offer {
      design: each.pin.design,
      turns: each.pin.turn.degrees / 90,
      agreeing: each.agreeing,
      drifting: each.drifting,
      off: each.millimeters_off,
      is_matte: not each.has_same_glaze,
    })

    expect found == model.ranked(spot)

    missed = near_miss.near_misses(board, place_of(spot)).map(each => Miss {
      design: each.pin.design,
      turns: each.pin.turn.degrees / 90,
      clashing: each.clashing,
      agreeing: each.agreeing,
    })

    expect missed == model.missed(spot)
  }

  expect squeezed(pull_list.text(board)) == model.pull_list()

  // The next run gets the same pins back.
  var restored = model.load()
  _ = pins_file.restore(pins_file.text(board, pins_file.Comments {}), edit restored)
  expect restored.pins == board.pins
}
