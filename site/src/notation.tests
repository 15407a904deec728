import ./model { any_board }

test "a written board reads back" (lanes: LaneCount, picks: List<(Row, Lane, Lane)>) {
  board = any_board(lanes, picks)
  expect parse(lanes, write(board))?.looks_like(board) == true
}
