part of marks

// A seesaw that has no need to swap these marbles might as well be down.
pub proof fn as_good_as_down(seesaws: [Seesaw], at: Int, jam: Seesaw?, marbles: [Int]) {
  require 0 <= at < seesaws.size and seesaws[at].right < marbles.size
  require arrive_in_order(seesaws, at, jam, marbles)
  claim rolled(seesaws[..at] + seesaws[at + 1..], jam, marbles) == rolled(seesaws, jam, marbles)

  if at < seesaws.size - 1 {
    as_good_as_down(seesaws[..seesaws.size - 1], at, jam, marbles)
  }
}

// Down to any later place in the list, it's all one whether an idle seesaw is working, stuck or
// down.
pub proof fn an_idle_seesaw_does_nothing(
  board: Board,
  has_jams: Bool,
  at: Int,
  end: Int,
  code: Int,
) {
  require 0 <= at < end <= board.seesaws.size and 0 <= code < pattern_count(board.lanes)
  require never_swaps(board, has_jams, at)

  spec all = board.seesaws[..end]
  spec others = all[..at] + all[at + 1..]
  spec weights = binary(board.lanes, code)
  claim rolled(others, none, weights) == rolled(all, none, weights)
  claim rolled(all, all[at], weights) == rolled(all, none, weights)
  claim if has_jams {
    every jam in others { rolled(others, jam, weights) == rolled(all, jam, weights) }
  }

  // First with nothing stuck, then with the idle one stuck, and then with each of the others.
  as_good_as_down(all, at, none, weights)
  an_absent_jam_does_nothing(all[..at], all[at], weights)
  an_absent_jam_does_nothing(others, all[at], weights)
  as_good_as_down(all, at, all[at], weights)
  if has_jams {
    prove every jam in others { rolled(others, jam, weights) == rolled(all, jam, weights) } by {
      as_good_as_down(all, at, jam, weights)
    }
  }
}

pub proof fn the_verdict_is_the_same_without_it(board: Board, has_jams: Bool, at: Int) {
  require 0 <= at < board.seesaws.size and never_swaps(board, has_jams, at)
  claim passes(board.without(board.seesaws[at]), has_jams) == passes(board, has_jams)

  rest = board.without(board.seesaws[at])
  prove rest.seesaws == board.seesaws[..at] + board.seesaws[at + 1..]
  prove every code in 0..pattern_count(board.lanes) {
    always_sorts(rest, has_jams, binary(board.lanes, code))
      == always_sorts(board, has_jams, binary(board.lanes, code))
  } by {
    an_idle_seesaw_does_nothing(board, has_jams, at, board.seesaws.size, code)
  }
}

// A seesaw never swaps just if it leaves alone each pattern that can reach it.
proof fn idle_by_codes(board: Board, has_jams: Bool, at: Int) {
  require 0 <= at < board.seesaws.size

  spec lanes = board.lanes
  spec above = board.seesaws[..at]
  spec seesaw = board.seesaws[at]
  claim never_swaps(board, has_jams, at) == every code in 0..pattern_count(lanes) {
    if can_come_out(lanes, above, has_jams, binary(lanes, code)) {
      weigh(lanes, seesaw, code) == code
    }
  }

  prove every code in 0..pattern_count(lanes) {
    (weigh(lanes, seesaw, code) == code)
      == (binary(lanes, code)[seesaw.left] <= binary(lanes, code)[seesaw.right])
  } by {
    codes.a_pattern_has_one_code(lanes, weigh(lanes, seesaw, code), code)
  }

  census.each_landing_has_a_code(lanes, above, has_jams)
}
