part of marks

// A seesaw that has no need to swap these marbles might as well be down.
pub proof fn as_good_as_down(seesaws: [Seesaw], at: Int, jam: Seesaw?, marbles: [Int]) {
  require 0 <= at < seesaws.size and seesaws[at].right < marbles.size
  require arrive_in_order(seesaws, at, jam, marbles)
  claim rolled(seesaws[..at] + seesaws[at + 1..], jam, marbles) == rolled(seesaws, jam, marbles)

  if at < seesaws.size - 1 {
    as_good_as_down(seesaws[..seesaws.size - 1], at, jam, marbles)
  }
}

proof fn an_idle_seesaw_is_not_missed(board: Board, has_jams: Bool, at: Int) {
  require 0 <= at < board.seesaws.size
    and never_swaps(board, has_jams, at)
    and passes(board, has_jams)
  claim passes(without(board, board.seesaws[at]), has_jams)

  rest = without(board, board.seesaws[at])
  prove rest.seesaws == board.seesaws[..at] + board.seesaws[at + 1..]
  prove every code in 0..pattern_count(board.lanes) {
    always_sorts(rest, has_jams, binary(board.lanes, code))
  } by {
    weights = binary(board.lanes, code)

    // First with nothing stuck, and then with each of the others.
    as_good_as_down(board.seesaws, at, none, weights)
    if has_jams {
      prove every jam in rest.seesaws { sorts(rest, jam, weights) } by {
        if not board.seesaws[..at].has(jam) {
          census.an_absent_jam_does_nothing(board.seesaws[..at], jam, weights)
        }

        as_good_as_down(board.seesaws, at, jam, weights)
      }
    }
  }
}

// A seesaw never swaps just if it leaves alone each pattern that can reach it.
proof fn idle_by_codes(board: Board, has_jams: Bool, at: Int) {
  require 0 <= at < board.seesaws.size

  spec lanes = board.lanes
  spec above = board.seesaws[..at]
  spec seesaw = board.seesaws[at]
  claim never_swaps(board, has_jams, at) == every code in 0..pattern_count(lanes) {
    if can_come_out(lanes, above, has_jams, binary(lanes, code)) {
      weigh(lanes, seesaw, code) == code
    }
  }

  prove every code in 0..pattern_count(lanes) {
    (weigh(lanes, seesaw, code) == code)
      == (binary(lanes, code)[seesaw.left] <= binary(lanes, code)[seesaw.right])
  } by {
    codes.a_pattern_has_one_code(lanes, weigh(lanes, seesaw, code), code)
  }

  census.each_landing_has_a_code(lanes, above, has_jams)
}
