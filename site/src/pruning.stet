// Clearing a board of its idle and spare seesaws.
import ./board { Board, Seesaw }
import ./census { passes, would_pass }
import ./marks { arrive_in_order, is_idle, mark_of, marks_of, never_swaps }
import ./patterns { binary, pattern_count }

part proofs/pruning

spec fn has_idle_or_spare(board: Board, has_jams: Bool) -> Bool {
  any mark in marks_of(board, has_jams) { mark is some(:idle | :spare) }
}

// Taking down a spare can change any other seesaw's mark, so they're worked out afresh after each.
pub fn pruned(board: Board, has_jams: Bool) -> Board {
  claim not has_idle_or_spare(result, has_jams)
  claim every at, mark in marks_of(board, has_jams) {
    if mark is some(:idle) { not result.seesaws.has(board.seesaws[at]) }
  }

  // It hangs nothing and moves nothing, and each seesaw that stays keeps its id, and so its jam.
  claim result.lanes == board.lanes and every seesaw in result.seesaws { board.seesaws.has(seesaw) }
  claim (result.seesaws.size < board.seesaws.size) == has_idle_or_spare(board, has_jams)

  // Nobody loses a pass by it, or any seesaw but the idle ones from a board that they're still
  // building.
  claim passes(result, has_jams) == passes(board, has_jams)
  claim if not passes(board, has_jams) {
    every at, mark in marks_of(board, has_jams) {
      mark is some(:idle) or result.seesaws.has(board.seesaws[at])
    }
  }

  claim terminates

  // The idle ones go first, or one of them might be needed to stand in for a spare.
  var rest = without_idle(board, has_jams)
  spec start = rest
  while lowest_idle_or_spare(rest, has_jams) is some(seesaw) {
    invariant passes(rest, has_jams) == passes(board, has_jams)
    invariant rest == start
      or (rest.seesaws.size < start.seesaws.size
        and passes(start, has_jams)
        and has_idle_or_spare(start, has_jams))

    rest.take_down(seesaw)
  }

  rest
}

fn without_idle(board: Board, has_jams: Bool) -> Board {
  claim result.lanes == board.lanes and every seesaw in result.seesaws { board.seesaws.has(seesaw) }
  claim every at, seesaw in board.seesaws {
    result.seesaws.has(seesaw) != never_swaps(board, has_jams, at)
  }

  claim result.seesaws.size <= board.seesaws.size
  claim if any at in 0..board.seesaws.size { never_swaps(board, has_jams, at) } {
    result.seesaws.size < board.seesaws.size
  } else {
    result == board
  }

  claim are_idle_alike(board, result, has_jams)
    and passes(result, has_jams) == passes(board, has_jams)

  var rest = copy board
  for at, seesaw in board.seesaws {
    invariant rest.lanes == board.lanes and every it in rest.seesaws { board.seesaws.has(it) }
    invariant every other, it in board.seesaws {
      rest.seesaws.has(it) == (other >= at or not never_swaps(board, has_jams, other))
    }

    invariant are_idle_alike(board, rest, has_jams)
      and passes(rest, has_jams) == passes(board, has_jams)

    if is_idle(board, has_jams, at) {
      spec place = rest.seesaws.find(seesaw) else 0
      proof marks.the_verdict_is_the_same_without_it(rest, has_jams, place)
      proof the_others_are_as_idle_without_it(rest, has_jams, place)
      rest.take_down(seesaw)
    }
  }

  rest
}

// It stops at the first that it finds, since marking them all each time would be slow on a phone.
fn lowest_idle_or_spare(board: Board, has_jams: Bool) -> Seesaw? {
  claim (result is not none) == has_idle_or_spare(board, has_jams)
  claim if result is some(seesaw) {
    board.seesaws.has(seesaw) and passes(board.without(seesaw), has_jams) == passes(board, has_jams)
  }

  claim result is none
    or passes(board, has_jams)
    or any at in 0..board.seesaws.size { never_swaps(board, has_jams, at) }

  is_passing = would_pass(board, has_jams)
  for at, seesaw in reverse board.seesaws {
    if mark_of(board, has_jams, is_passing, at) is some(:idle | :spare) {
      proof if never_swaps(board, has_jams, at) {
        marks.the_verdict_is_the_same_without_it(board, has_jams, at)
      }

      return seesaw
    }
  }

  none
}
