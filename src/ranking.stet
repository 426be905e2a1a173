// Finds the tiles that could fill a gap, and puts the best first.
import ./board { Board, Pin, pins_stay_allowed }
import ./face { Side, Turn }
import ./joint { Border, Score, cells_that, meets, score }
import ./panel { Place, is_beside }
import ./stock { Design }

pub data Candidate {
  pin: Pin,
  // The number of edge cells that continue a neighbor's color.
  agreeing: Int,
  // The number that find it a little to the side.
  drifting: Int,
  millimeters_off: Int,
  has_same_glaze: Bool,
}

data Fit { turn: Turn, score: Score }

// The listed turn is this one, or a smaller one that can't be told from it.
spec fn stands_for(design: Design, listed: Turn, turn: Turn) -> Bool {
  listed == turn or (listed.degrees < turn.degrees and design.is_alike(listed, turn))
}

// Of several turns that are alike, only the first is returned.
fn fits(design: Design, border: Border) -> List<Fit> {
  require design.face.size() == border.size()
  claim result.is_empty() == not any turn: Turn { meets(design.face, turn, border) }
  claim every fit in result {
    meets(design.face, fit.turn, border)
      and fit.score.agreeing == cells_that(:agrees, design.face, fit.turn, border)
      and fit.score.drifting == cells_that(:drifts, design.face, fit.turn, border)
  }

  claim every turn: Turn {
    if meets(design.face, turn, border) {
      any fit in result { stands_for(design, fit.turn, turn) }
    }
  }

  claim every later in 0..result.size {
    every earlier in 0..later {
      result[earlier].turn.degrees < result[later].turn.degrees
        and not design.is_alike(result[earlier].turn, result[later].turn)
    }
  }

  var found = List<Fit>()
  for turn in Turn.all {
    counts = score(design.face, turn, border) else continue
    if found.any(fit => design.is_alike(fit.turn, turn)) { continue }
    found.push(Fit { turn, score: counts })
  }

  found
}

spec fn is_scored(board: Board, gap: Place, candidate: Candidate) -> Bool {
  design = board.stock.value.get(candidate.pin.design) else return false
  turn = candidate.pin.turn
  some(:gap(hole)) = board.panel.slots.get(gap) else return false
  (width, height) = if turn.degrees % 180 == 0 {
    (design.dimensions.width, design.dimensions.height)
  } else {
    (design.dimensions.height, design.dimensions.width)
  }

  candidate.agreeing == cells_that(:agrees, design.face, turn, board.border(gap))
    and candidate.drifting == cells_that(:drifts, design.face, turn, board.border(gap))
    and candidate.millimeters_off == (width - hole.width).abs() + (height - hole.height).abs()
    and candidate.has_same_glaze == (design.glaze.key == board.panel.glaze.key)
}

// The candidates have this pin, or the same design at a turn that stands for it.
spec fn offers(stock: [Design], candidates: [Candidate], at: Size, turn: Turn) -> Bool {
  at < stock.size and any candidate in candidates {
    candidate.pin.design == at and stands_for(stock[at], candidate.pin.turn, turn)
  }
}

spec fn offers_own_pin(board: Board, gap: Place, candidates: [Candidate]) -> Bool {
  pin = board.pins.get(gap) else return true
  offers(board.stock.value, candidates, pin.design, pin.turn)
}

// One design, at one turn or at two that can't be told apart.
spec fn is_same_choice(stock: [Design], first: Pin, second: Pin) -> Bool {
  first.design == second.design
    and first.design < stock.size
    and (first.turn == second.turn or stock[first.design].is_alike(first.turn, second.turn))
}

spec fn is_earlier_in_stock(first: Pin, second: Pin) -> Bool {
  first.design < second.design
    or (first.design == second.design and first.turn.degrees < second.turn.degrees)
}

spec fn is_each_once_in_stock_order(stock: [Design], candidates: [Candidate]) -> Bool {
  every later in 0..candidates.size {
    every earlier in 0..later {
      is_earlier_in_stock(candidates[earlier].pin, candidates[later].pin)
        and not is_same_choice(stock, candidates[earlier].pin, candidates[later].pin)
    }
  }
}

fn unranked(board: Board, gap: Place) -> List<Candidate> {
  require board.panel.is_gap(gap)
  claim every candidate in result {
    board.allows(gap, candidate.pin) and is_scored(board, gap, candidate)
  }

  claim every design: Size, turn: Turn {
    if board.allows(gap, Pin { design, turn }) { offers(board.stock.value, result, design, turn) }
  }

  claim is_each_once_in_stock_order(board.stock.value, result)
  claim offers_own_pin(board, gap, result) by {
    if board.pins.get(gap) is some(pin) {
      pins_stay_allowed(board, gap, pin)
      prove board.allows(gap, Pin { design: pin.design, turn: pin.turn })
    }
  }

  border = board.border(gap)
  hole = board.panel.gap_size(gap)
  var found = List<Candidate>()
  for at, design in board.stock.value {
    invariant every candidate in found { candidate.pin.design < at }
    invariant is_each_once_in_stock_order(board.stock.value, found)
    invariant every done in 0..at {
      every turn: Turn {
        if board.allows(gap, Pin { design: done, turn }) {
          offers(board.stock.value, found, done, turn)
        }
      }
    }

    if board.spare_copies(at, gap) <= 0 { continue }
    scored = fits(design, border).map(fit => Candidate {
      pin: Pin { design: at, turn: fit.turn },
      agreeing: fit.score.agreeing,
      drifting: fit.score.drifting,
      millimeters_off: design.dimensions.turned(fit.turn).distance(hole),
      has_same_glaze: design.glaze.key == board.panel.glaze.key,
    })

    prove every turn: Turn {
      if meets(design.face, turn, border) { offers(board.stock.value, scored, at, turn) }
    }

    prove is_each_once_in_stock_order(board.stock.value, scored)
    prove every candidate in scored { candidate.pin.design == at }
    found.append(scored)
  }

  found
}

spec fn is_better(first: Candidate, second: Candidate) -> Bool {
  if first.agreeing != second.agreeing { return first.agreeing > second.agreeing }
  if first.drifting != second.drifting { return first.drifting < second.drifting }
  if first.millimeters_off != second.millimeters_off {
    return first.millimeters_off < second.millimeters_off
  }

  first.has_same_glaze and not second.has_same_glaze
}

// Every tile that may be pinned in the gap: by most agreeing cells, then fewest drifting, then
// size, then glaze. Ties stay in the stock's order.
pub fn candidates(board: Board, gap: Place) -> List<Candidate> {
  require board.panel.is_gap(gap)
  claim every candidate in result {
    board.allows(gap, candidate.pin) and is_scored(board, gap, candidate)
  }

  claim every design: Size, turn: Turn {
    if board.allows(gap, Pin { design, turn }) { offers(board.stock.value, result, design, turn) }
  }

  claim every later in 0..result.size {
    every earlier in 0..later { not is_better(result[later], result[earlier]) }
  }

  // Of two that tie, the one that's earlier in the stock comes first, and then the smaller turn.
  claim every later in 0..result.size {
    every earlier in 0..later {
      is_better(result[earlier], result[later])
        or is_earlier_in_stock(result[earlier].pin, result[later].pin)
    }
  }

  // No choice is listed twice.
  claim every later in 0..result.size {
    every earlier in 0..later {
      not is_same_choice(board.stock.value, result[earlier].pin, result[later].pin)
    }
  }

  claim offers_own_pin(board, gap, result)

  var found = unranked(board, gap)
  found.sort_by(
    each => (-each.agreeing, each.drifting, each.millimeters_off, not each.has_same_glaze)
  )
  found
}

// Where the tile that's pinned in this gap is among its candidates. A pin from a file may have a
// turn that's listed as another one, which looks the same.
pub fn row_of_pin(board: Board, gap: Place, listed: [Candidate]) -> Size? {
  proved require offers_own_pin(board, gap, listed)
  claim (result is none) == not board.pins.has(gap)
  claim if result is some(row) and board.pins.get(gap) is some(pin) {
    row < listed.size
      and listed[row].pin.design == pin.design
      and board.stock.value[pin.design].is_alike(listed[row].pin.turn, pin.turn)
  }

  pin = try board.pins.get(gap)
  design = board.design_of(pin)
  listed.find_where(
    each => each.pin.design == pin.design and design.is_alike(each.pin.turn, pin.turn)
  )
}

// The number of candidates that an open gap has, before and after a tile is pinned beside it.
pub data Narrowing { gap: Place, before: Size, after: Size }

fn with_pin(board: Board, gap: Place, pin: Pin) -> Board {
  claim result.is_same_job(board)
  claim every place: Place {
    result.pins.get(place) == if place == gap { pin } else { board.pins.get(place) }
  }

  var tried = copy board
  tried.pin(gap, pin) catch _ { panic("every candidate can be pinned") }
  tried
}

// What this pin would leave for each open gap beside it.
pub fn narrowing(board: Board, gap: Place, candidate: Candidate) -> List<Narrowing> {
  claim every other: Place {
    result.any(each => each.gap == other)
      == (Side.all.any(side => is_beside(gap, side, other))
        and board.panel.is_gap(other)
        and not board.pins.has(other))
  }

  claim every each in result {
    each.before == choice_count(board, each.gap)
      and each.after == choice_count(with_pin(board, gap, candidate.pin), each.gap)
  }

  tried = with_pin(board, gap, candidate.pin)
  Side.all
    .filter_map(side => gap.neighbor(side))
    .filter(other => board.panel.is_gap(other) and not board.pins.has(other))
    .map(other => Narrowing {
      gap: other,
      before: choice_count(board, other),
      after: choice_count(tried, other),
    })
}

pub fn choice_count(board: Board, gap: Place) -> Size {
  require board.panel.is_gap(gap)
  claim result == candidates(board, gap).size

  unranked(board, gap).size
}

spec fn fits_but_is_taken(board: Board, gap: Place, border: Border, at: Int) -> Bool {
  design = board.stock.value.get(at) else return false
  elsewhere = board.pins.count((place, pin) => place != gap and pin.design == at)
  elsewhere > 0
    and elsewhere == design.copies
    and any turn: Turn { meets(design.face, turn, border) }
}

// The number of designs that would fit, but whose copies are all pinned in other gaps.
pub fn used_up_count(board: Board, gap: Place) -> Int {
  claim if board.border(gap) returns around {
    result == range_list(0, board.stock.value.size)
      .count(at => fits_but_is_taken(board, gap, around, at))
  }

  border = board.border(gap)
  var count = 0
  for at, design in board.stock.value {
    invariant count == range_list(0, at).count(done => fits_but_is_taken(board, gap, border, done))

    is_used_up = design.copies > 0 and board.spare_copies(at, gap) == 0
    if is_used_up and not fits(design, border).is_empty() { count += 1 }
  }

  count
}
