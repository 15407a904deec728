import ./board { Lane, Row }
import ./model { any_board, landing, sorts_every_order }
import ./notation { written }

test "the hunt agrees with trying every order" (picks: List<(Row, Lane, Lane)>, has_jams: Bool) {
  board = any_board(each(2, 3, 4, 5), picks)
  report = Report(board, has_jams)
  expect report.passes() == sorts_every_order(board, has_jams)
  if report.defeat() is some(trial) {
    expect landing(board, trial.jam, trial.marbles) != trial.marbles.sorted()
  }
}

test "a board that's one seesaw short fails on just one pattern" {
  report = Report(written(3, "12 / 23"), false)
  expect report.findings.count(finding => finding == :sorted) == 7
  expect report.findings[0b110] == :unsorted
  expect report.defeat() == Trial { marbles: [3, 2, 1], jam: none }
}

test "one seesaw sorts two lanes until it jams" {
  board = written(2, "12")
  expect Report(board, false).passes()
  expect Report(board, true).defeat() == Trial { marbles: [2, 1], jam: board.seesaws[0] }
  expect Report(written(2, "12 / 12"), true).passes()
}

test "a defeat has no jam if it doesn't need one" {
  expect Report(written(3, "12 / 23"), true).defeat() == Trial { marbles: [3, 2, 1], jam: none }
}

expect not Report(Board(each(2, 8)), each(false, true)).passes()
