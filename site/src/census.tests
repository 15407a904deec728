import ./board { Lane, Row }
import ./hunt { Report }
import ./levels { all_levels }
import ./model { any_board, patterns_out, sorts_every_order }
import ./notation { written }
import ./samples { full_rack }

test "the counts agree with rolling every pattern" (
  picks: List<(Row, Lane, Lane)>,
  has_jams: Bool,
) {
  board = any_board(each(2, 3, 4, 5), picks)
  counted = counts_by_row(board, has_jams)
  expect counted.size == board.length() + 1
  for rows, counts in counted {
    expect counts.clean == patterns_out(board, rows, [])
    expect counts.sticky == if has_jams { patterns_out(board, rows, board.seesaws) } else { none }
  }

  expect bottom_counts(board, has_jams).meet_goal(board.lanes) == sorts_every_order(board, has_jams)
}

test "each par board meets its goal, and without any one seesaw does just if Go passes it" {
  for level in all_levels {
    par = level.par_board()
    expect bottom_counts(par, level.has_jams).meet_goal(level.lanes)
    for seesaw in par.seesaws {
      var short = copy par
      short.take_down(seesaw)
      expect bottom_counts(short, level.has_jams).meet_goal(level.lanes)
        == Report(short, level.has_jams).passes()
    }
  }
}

fn listed(lanes: LaneCount, board: Str, has_jams: Bool = false) -> Text {
  counts_by_row(written(lanes, board), has_jams)
    .map(it => if it.sticky is some(sticky) { "{it.clean}|{sticky}" } else { "{it.clean}" })
    .join(" ")
}

expect listed(4, "12 34 / / 23") == "16 9 9 8"
expect listed(2, "", has_jams: true) == "4|4"
expect listed(2, "12 / 12", has_jams: true) == "4|4 3|4 3|3"
expect listed(8, full_rack) == "256 81 36 20 15 12 9"
expect listed(8, full_rack, has_jams: true) == "256|256 81|189 36|108 20|68 15|48 12|37 9|27"
