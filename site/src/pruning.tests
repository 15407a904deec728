import ./board { Lane, LaneCount, Row }
import ./levels { all_levels }
import ./model { any_board, ever_swaps, sorts_every_order }
import ./notation { written }
import ./hunt

fn prunes_to(lanes: LaneCount, board: Str, rest: Str, has_jams: Bool = false) -> Bool {
  pruned(written(lanes, board), has_jams).looks_like(written(lanes, rest))
}

expect prunes_to(3, "", "")
expect prunes_to(3, "12 / 23 / 13", "12 / 23")
expect prunes_to(4, "12 34 / 14 / 13 24 / 23 / 13", "12 34 / / 13 24 / 23")
expect prunes_to(3, "12 / 12 / 12 / 23 / 12", "12 / 12 / / 23 / 12", has_jams: true)

expect prunes_to(
  4,
  "13 / 14 23 / 12 34 / 23 / 12 34 / 13 24 / 23",
  " / 14 23 / 12 34 / 23 / 12 34 / / 23",
  has_jams: true,
)

// The first is marked spare, but only because the idle one would stand in for it.
expect prunes_to(2, "12 / 12", "12")
expect prunes_to(2, "12 / 12 / 12", "12 / 12", has_jams: true)

// Rows 1 and 2 are spare, but one of them has to stay.
expect prunes_to(3, "12 / 12 / 13 / 23 / 12 / 23", "12 / / 13 / 23 / 12 / 23", has_jams: true)

// Only row 6 is marked, and taking it down makes row 2 spare.
expect prunes_to(
  4,
  "13 / 14 / 24 / 12 / 12 / 24 / 34 / 13 / 23 / 34 / 23",
  "13 / / 24 / 12 / 12 / / 34 / 13 / 23 / 34 / 23",
  has_jams: true,
)

// Only row 2 is marked, and taking it down leaves rows 10 and 12 idle.
expect prunes_to(
  4,
  "24 / 12 / 14 / 23 / 13 / 12 / 34 / 12 / 34 / 24 / 23 / 23",
  "24 / / 14 / 23 / 13 / 12 / 34 / 12 / 34 / / 23",
  has_jams: true,
)

fn swapping_seesaws(board: Board, has_jams: Bool) -> List<Seesaw> {
  board.seesaws.filter(it => ever_swaps(board, it, if has_jams { board.seesaws } else { [] }))
}

fn check_by_every_order(board: Board, has_jams: Bool) {
  (rest, swapping) = (pruned(board, has_jams), swapping_seesaws(board, has_jams))
  expect rest.seesaws.all(it => swapping.has(it))
  expect swapping_seesaws(rest, has_jams) == rest.seesaws
  if not sorts_every_order(board, has_jams) {
    expect rest.seesaws == swapping
    return
  }

  expect sorts_every_order(rest, has_jams)
  for seesaw in rest.seesaws { expect not sorts_every_order(rest.without(seesaw), has_jams) }
}

test "a pruned board has all that it needs, and no more" (
  picks: List<(Row, Lane, Lane)>,
  has_jams: Bool,
) {
  set_time_limit(2m)
  check_by_every_order(any_board(each(2, 3, 4), picks), has_jams)
}

// Few random boards pass, so these end with one that does.
test "so has a par board with seesaws hung above it" (picks: List<(Row, Lane, Lane)>) {
  set_time_limit(2m)
  level = all_levels[each(1, 3, 10, 11)]
  var board = written(level.lanes, "/ / / {level.par}")
  for extra in any_board(level.lanes, picks.first_items(6)).seesaws {
    _ = board.hang(Seesaw { ..extra, id: board.first_free_id(), row: extra.row % 3 })
  }

  check_by_every_order(board, level.has_jams)
}

// A search found it. Only 10 of its 80 seesaws are idle, so most come down one at a time.
test "the slowest board that we know of is pruned to one that passes, and has no marks" {
  set_time_limit(2m)
  board = written(
    8,
    "15 23 47 68 / 15 23 47 68 / 12 34 56 78 / 14 27 36 58 / 17 28 34 56 / 16 27 38 45 / "
      + "12 35 46 78 / 15 28 36 47 / 17 26 34 58 / 18 26 37 45 / 12 34 56 78 / 14 25 38 67 / "
      + "18 23 47 56 / 14 25 37 68 / 12 36 45 78 / 17 24 35 68 / 12 34 57 68 / 18 23 45 67 / "
      + "15 23 46 78 / 12 34 56 78",
  )
  rest = pruned(board, true)
  expect marks.marks_of(rest, true) == List.filled(36, none) and hunt.Report(rest, true).passes()
}
