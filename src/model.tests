// Checks the whole path, from the files' text to the candidates and the pull list, against a slow
// model that turns grids of letters by rewriting them, and shares no code with the program.
import ./board { Board, Pin }
import ./face { Turn }
import ./panel { Place }
import ./panel_file
import ./pull_list
import ./ranking
import ./stock_file

// Mostly one color, so that tiles often fit.
table Paint   | letter: Str {
  white       | "w"
  white_again | "w"
  blue        | "b"
  chip        | "?"
}

type Small = Int where 0 <= it <= 3
type Grid = List<List<Text>>
data Salvaged { paint: [Paint; 9], copies: Small, extra_width: Small, is_matte: Bool }
type Spot = gap | another_gap | untiled | survivor([Paint; 9], Small)
type Step = pin(u8, u8, Small) | unpin(u8)

// The panel is two rows of three.
data Model { stock: [Salvaged; 4], spots: [Spot; 6], pins: Map<Int, (Int, Int)> = Map() }

fn grid(paint: [Paint; 9], turns: Int) -> Grid {
  var rows: Grid = paint.chunks(3).map(row => row.map(cell => Text(cell.letter)))
  for _ in 0..turns {
    rows = List.filled_by(3, column => rows.reversed().map(row => row[column]))
  }

  rows
}

fn Model.grid_at(self, row: Int, column: Int) -> Grid {
  if 0 <= row < 2 and 0 <= column < 3 {
    spot = 3 * row + column
    if @pins.get(spot) is some((design, turns)) { return grid(@stock[design].paint, turns) }
    if @spots[spot] is :survivor(paint, turns) { return grid(paint, turns) }
  }

  grid([Paint.chip; 9], 0)
}

// Returns the number of agreeing cells, or none if the tile may not be pinned.
fn Model.score(self, spot: Int, design: Int, turns: Int) -> Int? {
  if @spots[spot] is :untiled | :survivor(_, _) { return none }
  if @pins.count((other, pin) => other != spot and pin.0 == design) >= @stock[design].copies {
    return none
  }

  (row, column, tile) = (spot / 3, spot % 3, grid(@stock[design].paint, turns))
  var pairs = List<(Text, Text)>()
  for i in 0..3 {
    pairs.push((tile[0][i], @grid_at(row - 1, column)[2][i]))
    pairs.push((tile[2][i], @grid_at(row + 1, column)[0][i]))
    pairs.push((tile[i][0], @grid_at(row, column - 1)[i][2]))
    pairs.push((tile[i][2], @grid_at(row, column + 1)[i][0]))
  }

  pairs.retain(pair => pair.0 != "?" and pair.1 != "?")
  if pairs.all(pair => pair.0 == pair.1) { pairs.size } else { none }
}

// Each is a design, its quarter turns and its agreement. The gaps are 141 wide and 140 tall.
fn Model.ranked(self, spot: Int) -> List<(Int, Int, Int)> {
  var rows = List<(Int, Int, Bool, Int, Int)>()
  for design, tile in @stock {
    var seen = Set<(Grid, Int, Int)>()
    for turns in 0..4 {
      (width, height) = if turns % 2 == 0 {
        (140 + tile.extra_width, 140)
      } else {
        (140, 140 + tile.extra_width)
      }

      look = (grid(tile.paint, turns), width, height)
      if not seen.has(look) and @score(spot, design, turns) is some(score) {
        rows.push((-score, (width - 141).abs() + height - 140, tile.is_matte, design, turns))
      }

      seen.add(look)
    }
  }

  rows.sorted().map(row => (row.3, row.4, -row.0))
}

fn grid_text(paint: [Paint; 9]) -> Text { grid(paint, 0).map(row => " {row.join("")}\n").join("") }

fn Model.load(self) -> Board {
  var stock_text = "color w white\ncolor b blue\n"
  for design, tile in @stock {
    stock_text.add("tile d{design}\n copies {tile.copies}\n size {140 + tile.extra_width} x 140\n")
    stock_text.add(
      " glaze {if tile.is_matte { "matte" } else { "glossy" }}\n{grid_text(tile.paint)}"
    )
  }

  var panel_text = "title Model\nsize 141 x 140\nglaze glossy\n", layout = "layout"
  for at, spot in @spots {
    if at % 3 == 0 { layout.add("\n") }
    match spot {
      :gap | :another_gap => layout.add(" _")
      :untiled => layout.add(" .")
      :survivor(paint, turns) => {
        panel_text.add("tile t{at}\n{grid_text(paint)}")
        layout.add(" t{at}/{90 * turns}")
      }
    }
  }

  salvage = stock_file.read(stock_text)
  var palette = salvage.palette
  Board.new(panel_file.read(panel_text + layout, edit palette, 3), salvage.designs)
}

fn place_of(spot: Int) -> Place { Place { row: spot / 3, column: spot % 3 } }

fn Model.take_step(edit self, edit board: Board, step: Step) {
  match step {
    :unpin(where_to) => {
      @pins.swap_remove(where_to % 6)
      board.unpin(place_of(where_to % 6))
    }
    :pin(where_to, which, turns) => {
      (spot, design) = (Int(where_to % 6), Int(which % 4))
      is_allowed = @score(spot, design, turns) is not none
      if is_allowed { @pins[spot] = (design, turns) }
      was_pinned = {
        board.pin(place_of(spot), Pin { design, turn: Turn.all[turns] })
        true
      } catch _ {
        false
      }

      expect was_pinned == is_allowed
    }
  }
}

fn Model.expect_pull_list(self, printed: Str) {
  rows = printed.lines().map(line => line.words().list().join(" ") + " ")
  for design in 0..4 {
    count = @pins.count((_, pin) => pin.0 == design)
    pulled = rows.filter(row => row.starts_with("[ ]") and row.contains(" d{design} "))
    expect pulled.size == min(count, 1) and pulled.all(row => row.starts_with("[ ] {count} "))
  }

  for spot, (design, turns) in @pins {
    name = "{["A", "B", "C"][spot % 3]}{spot / 3 + 1}"
    expect rows.any(row => row.starts_with("{name} d{design} {90 * turns}° "))
  }

  expect rows.count(row => row.contains("°")) == @pins.size
}

test "pins, candidates and the pull list agree with the model" (
  stock: [Salvaged; 4],
  spots: [Spot; 6],
  steps: [Step; 12],
) {
  var model = Model { stock, spots }
  var board = model.load()
  for step in steps { model.take_step(edit board, step) }

  for spot in 0..6 {
    if spots[spot] is :untiled | :survivor(_, _) { continue }
    found = ranking.candidates(board, place_of(spot))
    expect found.map(each => (Int(each.pin.design), each.pin.turn.degrees / 90, each.agreement))
      == model.ranked(spot)
  }

  model.expect_pull_list(pull_list.text(board))
}
