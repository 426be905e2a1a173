// The state of the interface, and what the restorer can do to it. It knows nothing about the
// screen.
import ./board { Board, Pin }
import ./face { Palette, Side }
import ./near_miss { NearMiss, near_misses }
import ./panel { Panel, Place }
import ./picture { Zoom }
import ./pull_list
import ./ranking { Candidate, Narrowing }
import ./restock { have_same_pins, restocked }
import ./stock { Design }

// The candidates for the gap at the cursor. No pin changes while they're shown, so they can't go
// out of date.
pub data Choice {
  candidates: Frozen<List<Candidate>>,
  // Designs that would fit, but have no copy left.
  used_up_count: Int,
  selected: Size,
  // What the selected candidate would leave for the gaps beside it.
  narrowing: List<Narrowing>,
}

// The near misses for that gap, and the candidates as they were left.
pub data Misses { listed: Frozen<List<NearMiss>>, selected: Size, choice: Choice }

pub type Mode =
  | browsing
  | choosing(Choice)
  | viewing_misses(Misses)
  | reading_pull_list(Frozen<List<Text>>)

// The open gap's candidates, whichever of its two lists is shown.
spec fn Mode.choice(self) -> Choice? {
  match self {
    :choosing(choice) => choice
    :viewing_misses(misses) => misses.choice
    :browsing | :reading_pull_list(_) => none
  }
}

// What the last key did, or why it did nothing. One that doesn't wrap is cut to a row.
pub data Notice { text: Text = "", wraps: Bool = false }

fn Notice.clear(edit self) { self = Notice {} }

// The whole state is copied for each key, so what's large in it is frozen.
pub type App {
  pub readonly board: Board,
  pub readonly palette: Frozen<Palette>,
  // The gaps where this run has made a pin, even the one that was there already.
  pub readonly pinned_in_run: Set<Place> = Set(),
  pub readonly cursor: Place,
  pub readonly mode: Mode = :browsing,
  pub zoom: Zoom = :overview,
  pub readonly notice: Notice = Notice {},
  // The counts that have been worked out since a pin or the stock last changed.
  choice_counts: Map<Place, Size> = Map(),
}
  // Nothing that's remembered is out of date.
  claim every gap, count in @choice_counts {
    @board.panel.is_gap(gap) and count == ranking.choice_count(@board, gap)
  }
  claim if @mode.choice() is some(choice) {
    @board.panel.is_gap(@cursor) and choice.candidates.value == ranking.candidates(@board, @cursor)
  }
  claim if @mode.choice() is some(choice) {
    choice.narrowing == narrowing_by(@board, @cursor, choice.candidates.value.get(choice.selected))
      and choice.used_up_count == ranking.used_up_count(@board, @cursor)
  }
  claim if @mode is :viewing_misses(misses) { misses.listed.value == near_misses(@board, @cursor) }
  claim every method except [restock] {
    @board.is_same_job(old @board) and identical(@palette, old @palette)
  }
  claim every method { @pinned_in_run.has_all(old @pinned_in_run) }

// Starts at the first gap that's still open.
pub fn App.new(take board: Board, take palette: Palette) -> App {
  cursor = board.open_gaps().first() else Place { row: 0, column: 0 }
  App { board, palette: Frozen.of(palette), cursor }
}

pub fn App.toggle_zoom(edit self) {
  claim identical(@board, old @board)

  @zoom = match @zoom {
    :overview => :close_up
    :close_up => :overview
  }
}

pub fn App.move(edit self, side: Side) {
  require @mode is :browsing
  claim identical(@board, old @board)

  @notice.clear()
  next = @cursor.neighbor(side) else return
  if next.row < @board.panel.rows and next.column < @board.panel.columns { @cursor = next }
}

// This is asked for each listed gap in every frame, which is too often to search a large stock.
pub fn App.choice_count(edit self, gap: Place) -> Size {
  require @board.panel.is_gap(gap)
  claim result == ranking.choice_count(@board, gap)
  claim identical(@board, old @board)

  if @choice_counts.get(gap) is some(known) { return known }
  count = ranking.choice_count(@board, gap)
  @choice_counts[gap] = count
  count
}

// How many gaps come before the cursor in reading order.
pub fn App.gaps_before_cursor(self) -> Size {
  @board.gaps.value.partition_point(gap => gap.is_before(@cursor))
}

// Goes on in reading order, and starts again from the top after the last.
pub fn App.go_to_next_open_gap(edit self) {
  require @mode is :browsing
  claim identical(@board, old @board)

  open = @board.open_gaps()
  next = open.first_where(gap => @cursor.is_before(gap)) else open.first()
  if next is some(gap) {
    @cursor = gap
    @notice.clear()
  } else {
    @notice = Notice { text: "No gap is still open." }
  }
}

fn narrowing_by(board: Board, gap: Place, selected: Candidate?) -> List<Narrowing> {
  if selected is some(candidate) { ranking.narrowing(board, gap, candidate) } else { [] }
}

// Starts at the tile that's pinned there, if there is one, and otherwise at the best.
pub fn App.open_gap(edit self) {
  claim identical(@board, old @board) and @cursor == old @cursor
  claim (@mode is :choosing(_)) == @board.panel.is_gap(@cursor)
  claim if @mode is :choosing(choice) and not @board.pins.has(@cursor) { choice.selected == 0 }

  // Opening a pinned gap and pressing Enter never swaps or visibly turns its tile.
  claim if @board.pins.get(@cursor) is some(pin) {
    @selected_candidate() is some(selected)
      and selected.pin.design == pin.design
      and @board.stock.value[pin.design].is_alike(selected.pin.turn, pin.turn)
  }

  if not @board.panel.is_gap(@cursor) {
    @notice = Notice { text: "There's no gap at {@cursor.name()}." }
    return
  }

  candidates = ranking.candidates(@board, @cursor)
  selected = ranking.row_of_pin(@board, @cursor, candidates) else 0
  narrowing = narrowing_by(@board, @cursor, candidates.get(selected))
  used_up_count = ranking.used_up_count(@board, @cursor)
  @mode =
    :choosing(Choice { candidates: Frozen.of(candidates), used_up_count, selected, narrowing })
  @notice.clear()
}

// Selects a row of whichever list is shown.
pub fn App.select(edit self, row: Size) {
  claim identical(@board, old @board) and @cursor == old @cursor
  claim if (old @mode) is :choosing(choice) {
    @selected_candidate() == choice.candidates.value.get(row)
  }

  claim if (old @mode) is :viewing_misses(before) {
    @mode is :viewing_misses(misses) and identical(misses, Misses { ..before, selected: row })
  }

  if edit @mode is :choosing(choice) and choice.selected != row {
    choice.selected = row
    choice.narrowing = narrowing_by(@board, @cursor, choice.candidates.value.get(row))
  } else if edit @mode is :viewing_misses(misses) and misses.selected != row {
    misses.selected = row
    @notice.clear()
  }
}

pub fn App.selected_candidate(self) -> Candidate? {
  :choosing(choice) = @mode else return none
  choice.candidates.value.get(choice.selected)
}

pub fn App.show_near_misses(edit self) {
  claim identical(@board, old @board) and @cursor == old @cursor
  claim if (old @mode) is :choosing(choice) {
    @mode is :viewing_misses(misses) and misses.selected == 0 and identical(misses.choice, choice)
  }

  :choosing(choice) = @mode else return
  listed = Frozen.of(near_misses(@board, @cursor))
  @mode = :viewing_misses(Misses { listed, selected: 0, choice })
}

fn App.selected_near_miss(self) -> NearMiss? {
  :viewing_misses(misses) = @mode else return none
  misses.listed.value.get(misses.selected)
}

pub fn App.refuse_near_miss(edit self) {
  claim identical(self, App { ..old self, notice: @notice })

  @notice = Notice { text: "This tile breaks a neighbor's line, so it can't be pinned." }
}

pub fn App.show_candidates(edit self) {
  claim identical(@board, old @board) and @cursor == old @cursor
  claim if (old @mode) is :viewing_misses(misses) {
    @mode is :choosing(choice) and identical(choice, misses.choice)
  }

  :viewing_misses(misses) = @mode else return
  @mode = :choosing(misses.choice)
  @notice.clear()
}

// The tile that's being tried at the cursor.
pub fn App.previewed(self) -> Pin? { @selected_candidate()?.pin else @selected_near_miss()?.pin }

pub fn App.show_pull_list(edit self) {
  claim identical(@board, old @board)

  @mode = :reading_pull_list(Frozen.of(pull_list.text(@board).lines().map(line => Text(line))))
}

pub fn App.go_back(edit self) {
  claim identical(@board, old @board)

  if @mode is :viewing_misses(_) { @notice.clear() }
  @mode = :browsing
}

pub fn App.pin_selected(edit self) {
  claim if (old self).selected_candidate() is some(selected) {
    @board.pins.get(old @cursor) == selected.pin and @pinned_in_run.has(old @cursor)
  } else {
    identical(self, old self)
  }

  claim every other: Place {
    if other != old @cursor { @board.pins.get(other) == (old @board).pins.get(other) }
  }

  candidate = @selected_candidate() else return
  @board.pin(@cursor, candidate.pin) catch _ { panic("every candidate can be pinned") }
  @pinned_in_run.add(@cursor)
  @choice_counts.clear()
  @mode = :browsing
}

pub fn App.unpin(edit self) {
  require @mode is :browsing
  claim not @board.pins.has(old @cursor)
  claim every other: Place {
    if other != old @cursor { @board.pins.get(other) == (old @board).pins.get(other) }
  }

  if @board.pins.get(@cursor) is some(pin) {
    @notice = Notice { text: "Put {@board.design_of(pin).name} back in stock." }
    @board.unpin(@cursor)
    @choice_counts.clear()
  } else {
    @notice = Notice { text: "Nothing is pinned at {@cursor.name()}." }
  }
}

// The colors change along with the designs, and nothing that came from the old stock is kept.
pub fn App.restock(edit self, take stock: List<Design>, grid_size: Size, take palette: Palette) {
  require @mode is :browsing
  proved require every design in stock { design.face.size() == grid_size }
  claim have_same_pins(@board, old @board) and @cursor == old @cursor and @zoom == old @zoom
  claim identical(@board.panel.value, Panel {
    ..(old @board).panel.value,
    grid_size: @board.panel.grid_size,
  })

  claim if succeeds {
    identical(@board.stock.value, old stock) and identical(@palette.value, old palette)
  }

  claim if fails { identical(self, old self) }

  @board = restocked(@board, stock, grid_size)
  @choice_counts.clear()
  @palette = Frozen.of(palette)
  @notice = Notice {
    text: "Read the stock again: {@board.stock.value.size.with_noun("design", "designs")}.",
  }
}

pub fn App.refuse_stock(edit self, take reason: Text) {
  claim identical(self, App { ..old self, notice: @notice })

  @notice = Notice { text: reason, wraps: true }
}
