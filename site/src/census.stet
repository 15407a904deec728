// How many different patterns can come out of each row of a board.
import ./board { Board, LaneCount, Seesaw }
import ./codes { Code, is_sorted_code, roll_code, weigh }
import ./hunt { Report, always_sorts }
import ./levels { Level }
import ./marbles { an_absent_jam_does_nothing, in_order, rolled, sorted_marbles_stay_put, weighed }
import ./patterns { binary, pattern_count }

part proofs/census

// Some pattern comes out of these seesaws like this, with none stuck, or else with one if it may
// be.
pub spec fn can_come_out(lanes: LaneCount, seesaws: [Seesaw], has_jams: Bool, out: [Int]) -> Bool {
  any code in 0..pattern_count(lanes) {
    rolled(seesaws, none, binary(lanes, code)) == out
      or (has_jams and any jam in seesaws { rolled(seesaws, jam, binary(lanes, code)) == out })
  }
}

pub spec fn count_out(lanes: LaneCount, seesaws: [Seesaw], has_jams: Bool) -> Int {
  range_list(0, pattern_count(lanes))
    .count(code => can_come_out(lanes, seesaws, has_jams, binary(lanes, code)))
}

pub spec fn passes(board: Board, has_jams: Bool) -> Bool {
  every code in 0..pattern_count(board.lanes) {
    always_sorts(board, has_jams, binary(board.lanes, code))
  }
}

// When a pattern can come out.
pub type Chance = any_day | only_by_jam | impossible

pub fn Chance.is_possible(self, has_jams: Bool) -> Bool {
  self == :any_day or (has_jams and self == :only_by_jam)
}

// The chance of each pattern, by its code, of coming out of these seesaws.
pub fn chances_after(lanes: LaneCount, seesaws: [Seesaw]) -> List<Chance> {
  proved require fit_without_repeats(lanes, seesaws)
  claim describe(result, lanes, seesaws)

  var chances = List.filled(pattern_count(lanes), Chance.any_day)
  for at, seesaw in seesaws {
    invariant describe(chances, lanes, seesaws[..at])

    chances = chances_below(lanes, seesaw, chances)
    prove every out, chance in chances {
      chance.is_possible(false) == can_come_out(lanes, seesaws[..at + 1], false, binary(lanes, out))
        and chance.is_possible(true)
          == can_come_out(lanes, seesaws[..at + 1], true, binary(lanes, out))
    } by {
      one_more_seesaw(lanes, seesaws[..at + 1], false, out)
      one_more_seesaw(lanes, seesaws[..at + 1], true, out)
    }
  }

  chances
}

fn chances_below(lanes: LaneCount, seesaw: Seesaw, above: [Chance]) -> List<Chance> {
  proved require above.size == pattern_count(lanes) and seesaw.right < lanes
  claim follow_from(result, lanes, seesaw, above, above.size)

  var below = List.filled(above.size, Chance.impossible)
  for code, chance in above {
    if chance == :impossible { continue }
    landed = weigh(lanes, seesaw, code)
    if below[landed] != :any_day { below[landed] = chance }

    // If nothing has had to stick yet, this seesaw may, and let the pattern through as it is.
    if chance == :any_day and below[code] == :impossible { below[code] = :only_by_jam }
  }

  below
}

// The first is with nothing stuck. The second, on a level with jams, is with at most one stuck.
pub data Counts { clean: Int, sticky: Int? = none }

pub spec fn are_true(counts: Counts, lanes: LaneCount, seesaws: [Seesaw], has_jams: Bool) -> Bool {
  counts.clean == count_out(lanes, seesaws, false)
    and (counts.sticky is not none) == has_jams
    and if counts.sticky is some(sticky) { sticky == count_out(lanes, seesaws, true) }
}

// That many patterns are sorted.
pub fn goal(lanes: LaneCount) -> Int { lanes + 1 }

pub fn Counts.meet_goal(self, lanes: LaneCount) -> Bool { (@sticky else @clean) == goal(lanes) }

fn counts_after(lanes: LaneCount, seesaws: [Seesaw], has_jams: Bool) -> Counts {
  proved require fit_without_repeats(lanes, seesaws)
  claim are_true(result, lanes, seesaws, has_jams)

  chances = chances_after(lanes, seesaws)
  Counts {
    clean: chances.count(chance => chance.is_possible(false)),
    sticky: if has_jams { chances.count(chance => chance.is_possible(true)) } else { none },
  }
}

pub fn bottom_counts(board: Board, has_jams: Bool) -> Counts {
  claim are_true(result, board.lanes, board.seesaws, has_jams)

  counts_after(board.lanes, board.seesaws, has_jams)
}

// Inspect and Go never disagree about whether a board passes.
pub proof fn the_goal_is_met_just_if_go_passes(board: Board, has_jams: Bool) {
  claim bottom_counts(board, has_jams).meet_goal(board.lanes) == passes(board, has_jams)
  claim Report(board, has_jams).passes() == passes(board, has_jams)

  only_sorted_patterns_at_the_goal(board.lanes, board.seesaws, has_jams)
  each_landing_has_a_code(board.lanes, board.seesaws, has_jams)
}

// It gives Go's verdict from the counts, without a hunt.
pub fn would_pass(board: Board, has_jams: Bool) -> Bool {
  claim result == passes(board, has_jams)

  proof the_goal_is_met_just_if_go_passes(board, has_jams)
  bottom_counts(board, has_jams).meet_goal(board.lanes)
}

// The counts at the top of the board, and after each row down to the lowest seesaw.
pub fn counts_by_row(board: Board, has_jams: Bool) -> List<Counts> {
  claim result.size == board.length() + 1
  claim every rows, counts in result {
    are_true(counts, board.lanes, board.seesaws.filter(seesaw => seesaw.row < rows), has_jams)
  }

  claim result.last() == bottom_counts(board, has_jams)

  var counted = List<Counts>()
  for rows in 0..board.length() {
    above = board.seesaws.filter(seesaw => seesaw.row < rows)
    counted.push(counts_after(board.lanes, above, has_jams))
  }

  counted.push(bottom_counts(board, has_jams))
  counted
}

// The bottom counts with this seesaw hung too, or none if it would be refused.
pub fn preview(level: Level, take board: Board, seesaw: Seesaw) -> Counts? {
  require every other in board.seesaws { other.id != seesaw.id }
  claim (result is not none) == (level.can_reach(seesaw) and board.has_room_for(seesaw))
  claim if result is some(counts) {
    any hung: Board {
      hung.lanes == board.lanes
        and is_permutation(hung.seesaws, board.seesaws + [seesaw])
        and are_true(counts, hung.lanes, hung.seesaws, level.has_jams)
    }
  }

  if not level.can_reach(seesaw) or not board.hang(seesaw) { return none }
  bottom_counts(board, level.has_jams)
}
