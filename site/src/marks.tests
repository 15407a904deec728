import ./board { Lane, LaneCount, Row }
import ./levels { all_levels }
import ./model { all_patterns, any_board, ever_swaps, landing, sorts_every_order }
import ./notation { written }

fn expected_mark(board: Board, has_jams: Bool, seesaw: Seesaw) -> Mark? {
  if not ever_swaps(board, seesaw, if has_jams { board.seesaws } else { [] }) { return :idle }
  rest = Board.holding(board.lanes, board.seesaws.filter(other => other != seesaw))
    else panic("fewer seesaws still fit")
  if sorts_every_order(board, has_jams) and sorts_every_order(rest, has_jams) { return :spare }

  var spoiled = List<Int>()
  for tile, weights in all_patterns(board.lanes) {
    goal = weights.sorted()
    if landing(board, none, weights) == goal and landing(board, seesaw, weights) != goal {
      spoiled.push(tile)
    }
  }

  if has_jams and not spoiled.is_empty() { :weak(spoiled) } else { none }
}

test "the marks agree with trying every order" (picks: List<(Row, Lane, Lane)>, has_jams: Bool) {
  set_time_limit(2m)
  board = any_board(each(2, 3, 4), picks)
  expect marks_of(board, has_jams) == board.seesaws.map(it => expected_mark(board, has_jams, it))
}

// Few random boards pass, so these start from one that does.
test "so do those of a par board with seesaws added" (picks: List<(Row, Lane, Lane)>) {
  set_time_limit(2m)
  level = all_levels[each(1, 3, 10, 11)]
  var board = level.par_board()
  for extra in any_board(level.lanes, picks.first_items(4)).seesaws {
    _ = board.hang(Seesaw { ..extra, id: board.first_free_id(), row: extra.row % 9 })
  }

  expect marks_of(board, level.has_jams)
    == board.seesaws.map(it => expected_mark(board, level.has_jams, it))
}

fn listed(lanes: LaneCount, board: Str, has_jams: Bool = false) -> Text {
  marks_of(written(lanes, board), has_jams)
    .map(mark => match mark {
      some(:idle) => "idle"
      some(:spare) => "spare"
      some(:weak(spoiled)) => "{spoiled.size}"
      none => "-"
    })
    .join(" ")
}

expect listed(3, "12 / 23 / 13") == "- - idle"
expect listed(4, "14 / 23 / 12 / 13 / 34 / 24 / 23 / 12") == "spare spare spare idle - idle - idle"
expect listed(2, "12 / 12") == "spare idle"
expect listed(2, "12 / 12", has_jams: true) == "- -"
expect listed(2, "12 / 12 / 12", has_jams: true) == "spare spare idle"
expect listed(3, "12 / 23", has_jams: true) == "2 2"
expect marks_of(written(3, "12 / 23 / 12"), true)[1] == :weak([0b010, 0b100, 0b110])
