// Finds the designs that a gap's neighbors rule out, and puts the closest first.
import ./board { Board, Pin }
import ./face { Face, Turn }
import ./joint { Border, cells_that, count_cells, meets, score }
import ./panel { Place }
import ./ranking

// A design at the turn where it comes closest, and how many of its edge cells clash and agree
// there.
pub data NearMiss { pin: Pin, clashing: Int, agreeing: Int }

spec fn is_closer(clashing: Int, agreeing: Int, other_clashing: Int, other_agreeing: Int) -> Bool {
  clashing < other_clashing or (clashing == other_clashing and agreeing > other_agreeing)
}

// Its counts are right, no other turn comes closer, and no smaller turn comes as close.
spec fn is_at_closest_turn(face: Face, border: Border, miss: NearMiss) -> Bool {
  miss.clashing == cells_that(:clashes, face, miss.pin.turn, border)
    and miss.agreeing == cells_that(:agrees, face, miss.pin.turn, border)
    and every turn: Turn {
      clashing = cells_that(:clashes, face, turn, border)
      agreeing = cells_that(:agrees, face, turn, border)
      if turn.degrees < miss.pin.turn.degrees {
        is_closer(miss.clashing, miss.agreeing, clashing, agreeing)
      } else {
        not is_closer(clashing, agreeing, miss.clashing, miss.agreeing)
      }
    }
}

// Returns none if the design fits at some turn.
fn closest_miss(design: Size, face: Face, border: Border) -> NearMiss? {
  require face.size() == border.size()
  claim (result is none) == any turn: Turn { meets(face, turn, border) }
  claim if result is some(miss) {
    miss.pin.design == design and is_at_closest_turn(face, border, miss)
  }

  if Turn.all.any(turn => score(face, turn, border) is not none) { return none }
  Turn.all
    .map(turn => NearMiss {
      pin: Pin { design, turn },
      clashing: count_cells(:clashes, face, turn, border),
      agreeing: count_cells(:agrees, face, turn, border),
    })
    .min_by(miss => (miss.clashing, -miss.agreeing))
}

// It has a copy free for this gap, but clashes at every turn.
spec fn is_near_miss(board: Board, gap: Place, design: Size) -> Bool {
  design < board.stock.value.size and board.spare_copies(design, gap) > 0 and not any turn: Turn {
    meets(board.stock.value[design].face, turn, board.border(gap))
  }
}

// By fewest clashing cells, then most agreeing, and then in the stock's order.
pub fn near_misses(board: Board, gap: Place) -> List<NearMiss> {
  claim every miss in result {
    is_near_miss(board, gap, miss.pin.design)
      and is_at_closest_turn(board.stock.value[miss.pin.design].face, board.border(gap), miss)
  }

  claim every design in 0..board.stock.value.size {
    if is_near_miss(board, gap, design) {
      any miss in result { miss.pin.design == design }
    }
  }

  claim every later in 0..result.size {
    every earlier in 0..later {
      (first, second) = (result[earlier], result[later])
      first.pin.design != second.pin.design
        and ((first.clashing, -first.agreeing, first.pin.design)
          < (second.clashing, -second.agreeing, second.pin.design))
    }
  }

  border = board.border(gap)
  var found = List<NearMiss>()
  for at, design in board.stock.value {
    invariant every miss in found { miss.pin.design < at }
    invariant every later in 0..found.size {
      every earlier in 0..later { found[earlier].pin.design < found[later].pin.design }
    }

    if board.spare_copies(at, gap) <= 0 { continue }
    if closest_miss(at, design.face, border) is some(miss) { found.push(miss) }
  }

  found.sort_by(miss => (miss.clashing, -miss.agreeing))
  found
}

// A design with a free copy is in just one of a gap's two lists, and one without is in neither.
pub proof fn each_free_design_is_in_one_list(board: Board, gap: Place, design: Size) {
  require board.panel.is_gap(gap) and design < board.stock.value.size

  spec is_candidate = ranking.candidates(board, gap).any(each => each.pin.design == design)
  spec is_missed = near_misses(board, gap).any(each => each.pin.design == design)
  claim (is_candidate or is_missed) == (board.spare_copies(design, gap) > 0)
  claim not (is_candidate and is_missed)
}
