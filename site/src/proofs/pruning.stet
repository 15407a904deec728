part of pruning

// Each seesaw that's left is idle just if it was before.
spec fn are_idle_alike(before: Board, after: Board, has_jams: Bool) -> Bool {
  every now_at, seesaw in after.seesaws {
    every was_at, other in before.seesaws {
      if seesaw == other {
        never_swaps(after, has_jams, now_at) == never_swaps(before, has_jams, was_at)
      }
    }
  }
}

proof fn a_later_seesaw_is_as_idle_without_it(board: Board, has_jams: Bool, at: Int, later: Int) {
  require 0 <= at < later < board.seesaws.size and never_swaps(board, has_jams, at)
  claim never_swaps(board.without(board.seesaws[at]), has_jams, later - 1)
    == never_swaps(board, has_jams, later)

  rest = board.without(board.seesaws[at])
  all = board.seesaws[..later]
  prove rest.seesaws == board.seesaws[..at] + board.seesaws[at + 1..]
  prove rest.seesaws[..later - 1] == all[..at] + all[at + 1..]
  prove every code in 0..pattern_count(board.lanes) {
    weights = binary(board.lanes, code)
    arrive_in_order(rest.seesaws, later - 1, none, weights)
        == arrive_in_order(board.seesaws, later, none, weights)
      and arrive_in_order(board.seesaws, later, all[at], weights)
        == arrive_in_order(board.seesaws, later, none, weights)
      and (not has_jams or every jam in rest.seesaws[..later - 1] {
        arrive_in_order(rest.seesaws, later - 1, jam, weights)
          == arrive_in_order(board.seesaws, later, jam, weights)
      })
  } by {
    marks.an_idle_seesaw_does_nothing(board, has_jams, at, later, code)
  }
}

proof fn the_others_are_as_idle_without_it(board: Board, has_jams: Bool, at: Int) {
  require 0 <= at < board.seesaws.size and never_swaps(board, has_jams, at)
  claim are_idle_alike(board, board.without(board.seesaws[at]), has_jams)

  // Those above it can't tell that it has gone, so only the later ones need a proof.
  rest = board.without(board.seesaws[at])
  prove every later in at..rest.seesaws.size {
    never_swaps(rest, has_jams, later) == never_swaps(board, has_jams, later + 1)
  } by {
    a_later_seesaw_is_as_idle_without_it(board, has_jams, at, later + 1)
  }
}
