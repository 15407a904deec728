import ./board { Lane }
import ./hunt { Report }
import ./model { all_orders, any_board, landing }
import ./notation { written }

expect tidied(written(4, "/ 12 / / 34 / 23 / 14")).looks_like(written(4, "12 34 / 14 23"))

test "tidying never changes what a board does" (picks: List<(Row, Lane, Lane)>) {
  board = any_board(4, picks)
  tidy = tidied(board)
  expect tidy.seesaws.size == board.seesaws.size and tidy.length() <= board.length()
  expect all_orders(4).all(order => landing(tidy, none, order) == landing(board, none, order))
  expect Report(tidy, true).passes() == Report(board, true).passes()
  expect tidied(tidy) == tidy
}

expect with_row_opened(written(3, "12 / 23 / 12"), 1) == written(3, "12 / / 23 / 12")
expect with_row_opened(written(2, "/".repeat(19) + "12"), 0) is none

test "a seesaw moves only to a row that has room" {
  board = written(4, "12 / 23 / 34")
  expect with_seesaw_moved(board, board.seesaws[0], 0) == board
  expect with_seesaw_moved(board, board.seesaws[0], 1) is none
  moved = with_seesaw_moved(board, board.seesaws[0], 2) else panic("row 3 has room")
  expect moved.looks_like(written(4, "/ 23 / 12 34"))
  expect moved.seesaws.map(seesaw => seesaw.id) == [1, 0, 2]
}
