part of pruning

// Each seesaw that's left is idle just if it was before.
spec fn are_idle_alike(before: Board, after: Board, has_jams: Bool) -> Bool {
  every now_at, seesaw in after.seesaws {
    every was_at, other in before.seesaws {
      if seesaw == other {
        never_swaps(after, has_jams, now_at) == never_swaps(before, has_jams, was_at)
      }
    }
  }
}

// Down to any later place in the list, it's all one whether an idle seesaw is working, stuck or
// down.
proof fn an_idle_seesaw_does_nothing(board: Board, has_jams: Bool, at: Int, end: Int, code: Int) {
  require 0 <= at < end <= board.seesaws.size and 0 <= code < pattern_count(board.lanes)
  require never_swaps(board, has_jams, at)

  spec all = board.seesaws[..end]
  spec others = all[..at] + all[at + 1..]
  spec weights = binary(board.lanes, code)
  claim rolled(others, none, weights) == rolled(all, none, weights)
  claim rolled(all, all[at], weights) == rolled(all, none, weights)
  claim if has_jams {
    every jam in others { rolled(others, jam, weights) == rolled(all, jam, weights) }
  }

  // First with nothing stuck, then with the idle one stuck, and then with each of the others.
  marks.as_good_as_down(all, at, none, weights)
  census.an_absent_jam_does_nothing(all[..at], all[at], weights)
  census.an_absent_jam_does_nothing(others, all[at], weights)
  marks.as_good_as_down(all, at, all[at], weights)
  if has_jams {
    prove every jam in others { rolled(others, jam, weights) == rolled(all, jam, weights) } by {
      marks.as_good_as_down(all, at, jam, weights)
    }
  }
}

proof fn the_verdict_is_the_same_without_it(board: Board, has_jams: Bool, at: Int) {
  require 0 <= at < board.seesaws.size and never_swaps(board, has_jams, at)
  claim passes(without(board, board.seesaws[at]), has_jams) == passes(board, has_jams)

  rest = without(board, board.seesaws[at])
  prove rest.seesaws == board.seesaws[..at] + board.seesaws[at + 1..]
  prove every code in 0..pattern_count(board.lanes) {
    always_sorts(rest, has_jams, binary(board.lanes, code))
      == always_sorts(board, has_jams, binary(board.lanes, code))
  } by {
    an_idle_seesaw_does_nothing(board, has_jams, at, board.seesaws.size, code)
  }
}

proof fn a_later_seesaw_is_as_idle_without_it(board: Board, has_jams: Bool, at: Int, later: Int) {
  require 0 <= at < later < board.seesaws.size and never_swaps(board, has_jams, at)
  claim never_swaps(without(board, board.seesaws[at]), has_jams, later - 1)
    == never_swaps(board, has_jams, later)

  rest = without(board, board.seesaws[at])
  all = board.seesaws[..later]
  prove rest.seesaws == board.seesaws[..at] + board.seesaws[at + 1..]
  prove rest.seesaws[..later - 1] == all[..at] + all[at + 1..]
  prove every code in 0..pattern_count(board.lanes) {
    weights = binary(board.lanes, code)
    arrive_in_order(rest.seesaws, later - 1, none, weights)
        == arrive_in_order(board.seesaws, later, none, weights)
      and arrive_in_order(board.seesaws, later, all[at], weights)
        == arrive_in_order(board.seesaws, later, none, weights)
      and (not has_jams or every jam in rest.seesaws[..later - 1] {
        arrive_in_order(rest.seesaws, later - 1, jam, weights)
          == arrive_in_order(board.seesaws, later, jam, weights)
      })
  } by {
    an_idle_seesaw_does_nothing(board, has_jams, at, later, code)
  }
}

proof fn the_others_are_as_idle_without_it(board: Board, has_jams: Bool, at: Int) {
  require 0 <= at < board.seesaws.size and never_swaps(board, has_jams, at)
  claim are_idle_alike(board, without(board, board.seesaws[at]), has_jams)

  // Those above it can't tell that it has gone, so only the later ones need a proof.
  rest = without(board, board.seesaws[at])
  prove every later in at..rest.seesaws.size {
    never_swaps(rest, has_jams, later) == never_swaps(board, has_jams, later + 1)
  } by {
    a_later_seesaw_is_as_idle_without_it(board, has_jams, at, later + 1)
  }
}
