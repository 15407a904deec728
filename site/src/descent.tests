import ./board { Lane, Row }
import ./model { any_board }
import ./notation { written }

test "each route ends where the model lands that marble" (
  picks: List<(Row, Lane, Lane)>,
  weights: [Lane; 5],
  jam_at: Lane,
) {
  board = any_board(5, picks)
  trial = Trial { marbles: weights.map(weight => Int(weight)), jam: board.seesaws.get(jam_at) }
  descent = Descent(board, trial)
  var landed = List.filled(5, -1)
  for start, weight in weights { landed[descent.route(start).last()?.to else start] = weight }
  expect landed == model.landing(board, trial.jam, trial.marbles)
}

test "each seesaw swings by the marbles that reach it" {
  board = written(3, "12 / 23 / 23 / 12")
  descent = Descent(board, Trial { marbles: [1, 1, 0], jam: board.seesaws[3] })
  expect board.seesaws.map(seesaw => descent.swing(seesaw)) == [:balanced, :swaps, :keeps, :stuck]
  expect [0, 1, 2].map(start => descent.goes_astray(start)) == [true, false, true]
}
