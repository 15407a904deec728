import ./notation { written }

test "a lane takes only one seesaw in a row" {
  var board = written(5, "24")
  (left, right) = each((0, 1), (1, 2), (2, 3), (3, 4), (1, 3))
  expect not board.hang(Seesaw { id: 1, row: 0, left, right })
  expect board == written(5, "24")
  expect board.hang(Seesaw { id: 1, row: 1, left, right })
}

test "seesaws in a row may pass over each other's lanes" {
  var board = written(4, "24")
  expect board.hang(Seesaw { id: 1, row: 0, left: 0, right: 2 })
  expect board.looks_like(written(4, "13 24"))
}

test "taking down a seesaw leaves its twin in another row" {
  var board = written(2, "12 / 12")
  board.take_down(Seesaw { id: 0, row: 0, left: 0, right: 1 })
  expect board.looks_like(written(2, "/ 12"))
}

expect Board(3).length() == 0
expect written(4, "12 34 / / 23").length() == 3

expect not written(3, "12").looks_like(written(3, each("", "/ 12", "13", "23", "12 / 12")))
