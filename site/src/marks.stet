// What each seesaw on a board is worth.
import ./board { Board, Seesaw }
import ./census { can_come_out, chances_after, passes, would_pass }
import ./codes { is_sorted_code, roll_code, weigh }
import ./hunt { Report, Trial, always_sorts, sorts }
import ./marbles { an_absent_jam_does_nothing, rolled }
import ./patterns { binary, pattern, pattern_count }

part proofs/marks

// A weak seesaw comes with the codes of the patterns that are spoiled when it sticks.
pub type Mark = idle | spare | weak(spoiled: List<Int>)

// These marbles reach the seesaw at this place in the list with the heavier on its right already.
pub spec fn arrive_in_order(seesaws: [Seesaw], at: Int, jam: Seesaw?, marbles: [Int]) -> Bool {
  arriving = rolled(seesaws[..at], jam, marbles)
  arriving[seesaws[at].left] <= arriving[seesaws[at].right]
}

pub spec fn never_swaps(board: Board, has_jams: Bool, at: Int) -> Bool {
  every code in 0..pattern_count(board.lanes) {
    weights = binary(board.lanes, code)
    arrive_in_order(board.seesaws, at, none, weights)
      and (not has_jams
        or every jam in board.seesaws[..at] { arrive_in_order(board.seesaws, at, jam, weights) })
  }
}

pub spec fn spoiled_by(board: Board, jam: Seesaw) -> [Int] {
  range_list(0, pattern_count(board.lanes)).filter(code => {
    weights = binary(board.lanes, code)
    sorts(board, none, weights) and not sorts(board, jam, weights)
  })
}

// It's the first mark that fits the seesaw at this place in the list, or none if none does.
pub spec fn is_deserved(mark: Mark?, board: Board, has_jams: Bool, at: Int) -> Bool {
  seesaw = board.seesaws[at]
  if never_swaps(board, has_jams, at) { return mark is some(:idle) }
  if passes(board, has_jams) and passes(board.without(seesaw), has_jams) {
    return mark is some(:spare)
  }

  if not has_jams or spoiled_by(board, seesaw).is_empty() { return mark is none }
  mark is some(:weak(spoiled)) and spoiled == spoiled_by(board, seesaw)
}

// Each seesaw's mark, in the order of the board's list.
pub fn marks_of(board: Board, has_jams: Bool) -> List<Mark?> {
  claim result.size == board.seesaws.size
  claim every at, mark in result { is_deserved(mark, board, has_jams, at) }

  is_passing = would_pass(board, has_jams)
  List.filled_by(board.seesaws.size, at => mark_of(board, has_jams, is_passing, at))
}

// A seesaw that's called idle swaps no marbles at all, whatever they weigh and whichever one
// sticks.
pub proof fn it_is_idle_in_any_order(
  board: Board,
  has_jams: Bool,
  at: Int,
  jam: Seesaw?,
  marbles: [Int],
) {
  require 0 <= at < board.seesaws.size and marks_of(board, has_jams)[at] is some(:idle)
  require marbles.size == board.lanes and (has_jams or jam is none)
  claim arrive_in_order(board.seesaws, at, jam, marbles)

  // If these two arrived the wrong way round, so would the pattern that's split between them.
  above = board.seesaws[..at]
  limit = rolled(above, jam, marbles)[board.seesaws[at].right]
  patterns.split_and_roll_commute(above, jam, marbles, limit)
  patterns.every_pattern_has_a_code(patterns.split_at(limit, marbles))
  if jam is some(stuck) and not above.has(stuck) {
    an_absent_jam_does_nothing(above, stuck, patterns.split_at(limit, marbles))
  }
}

// Nobody who takes down an idle or a spare seesaw loses their pass.
pub proof fn it_is_safe_to_take_down(board: Board, has_jams: Bool, at: Int) {
  require 0 <= at < board.seesaws.size
  require marks_of(board, has_jams)[at] is some(:idle | :spare) and Report(board, has_jams).passes()
  claim Report(board.without(board.seesaws[at]), has_jams).passes()

  // Go's verdict on each board is `passes`, which is what a spare's mark promises.
  census.the_goal_is_met_just_if_go_passes(board, has_jams)
  census.the_goal_is_met_just_if_go_passes(board.without(board.seesaws[at]), has_jams)
  if never_swaps(board, has_jams, at) { the_verdict_is_the_same_without_it(board, has_jams, at) }
}

// The next pattern that this seesaw's jam spoils, after the one that was last rolled for it, if
// any. The first follows the last.
pub fn next_spoiled(board: Board, jam: Seesaw, last: Trial?) -> Trial? {
  claim (result is none) == spoiled_by(board, jam).is_empty()

  // It's the jam that spoils it, and it really does.
  claim if result is some(trial) {
    trial.jam == jam
      and trial.marbles.size == board.lanes
      and sorts(board, none, trial.marbles)
      and not sorts(board, trial.jam, trial.marbles)
  }

  spoiled = codes_spoiled_by(board, jam)
  later = spoiled.first_where(
    code => last is some(trial) and trial.jam == jam and trial.marbles < pattern(board.lanes, code)
  )
  Trial { marbles: pattern(board.lanes, later else try spoiled.first()), jam }
}

pub fn mark_of(board: Board, has_jams: Bool, is_passing: Bool, at: Int) -> Mark? {
  proved require 0 <= at < board.seesaws.size and is_passing == passes(board, has_jams)
  claim is_deserved(result, board, has_jams, at)

  seesaw = board.seesaws[at]
  if is_idle(board, has_jams, at) { return :idle }
  if is_passing {
    return if would_pass(board.without(seesaw), has_jams) { :spare } else { none }
  }

  if not has_jams { return none }
  spoiled = codes_spoiled_by(board, seesaw)
  if spoiled.is_empty() { none } else { :weak(spoiled) }
}

pub fn is_idle(board: Board, has_jams: Bool, at: Int) -> Bool {
  proved require 0 <= at < board.seesaws.size
  claim result == never_swaps(board, has_jams, at)

  proof idle_by_codes(board, has_jams, at)
  for code, chance in chances_after(board.lanes, board.seesaws[..at]) {
    if chance.is_possible(has_jams) and weigh(board.lanes, board.seesaws[at], code) != code {
      return false
    }
  }

  true
}

fn codes_spoiled_by(board: Board, jam: Seesaw) -> List<Int> {
  claim result == spoiled_by(board, jam)

  var spoiled = List<Int>()
  for code in 0..pattern_count(board.lanes) {
    if not comes_out_sorted(board, jam, code) and comes_out_sorted(board, none, code) {
      spoiled.push(code)
    }
  }

  spoiled
}

fn comes_out_sorted(board: Board, jam: Seesaw?, code: Int) -> Bool {
  proved require 0 <= code < pattern_count(board.lanes)
  claim result == sorts(board, jam, binary(board.lanes, code))

  landed = roll_code(board.lanes, board.seesaws, jam, code)
  proof codes.sorted_codes_are_sorted(board.lanes, landed)
  is_sorted_code(landed)
}
