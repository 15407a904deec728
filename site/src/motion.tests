import ./board { Board, Lane, LaneCount, Row }
import ./hunt { Trial }
import ./model { any_board }
import ./notation { written }

test "a marble never jumps, on any length of board" {
  board = written(4, each("", "13 24 / / 12 / 14", "/".repeat(19) + "14"))
  descent = Descent(board, Trial { marbles: [4, 1, 2, 3], jam: none })
  layout = Layout(board, 4)
  for start in 0..4 {
    var before = Point { x: lane_x(start), y: hopper_height / 2.0 }
    for step in 0..=(board.length() + 2) * 100 {
      now = position(descent, layout, start, F64(step) / 100.0)
      expect (now.x - before.x).hypot(now.y - before.y) < 10.0
      before = now
    }

    expect before.y > layout.tray_top
  }
}

test "between rows, each marble is drawn in the lane where the model has it" (
  lanes: LaneCount,
  picks: List<(Row, Lane, Lane)>,
  ranks: [Lane; 8],
  jam_at: Lane,
) {
  // Few rows make for crowded ones.
  board = any_board(lanes, picks.map(((row, a, b)) => (Row(row % 4), a, b)))
  marbles = List.filled_by(lanes, lane => Int(lanes - lane)).sorted_by(number => ranks[number - 1])
  trial = Trial { marbles, jam: board.seesaws.get(jam_at) }
  (descent, layout) = (Descent(board, trial), Layout(board, 4))
  for rows in 0..=board.length() + 1 {
    upper = Board.holding(lanes, board.seesaws.filter(it => it.row < rows)) else panic("no room")
    stage = model.landing(upper, trial.jam, marbles)
    for start, number in marbles {
      expect stage.find(number).map(lane => lane_x(lane))
        == position(descent, layout, start, F64(rows)).x
    }
  }
}

test "a seesaw first dips on its heavier side" {
  board = written(2, "12")
  expect dip(Descent(board, Trial { marbles: [1, 2], jam: none }), board.seesaws[0], tipped) > 0.0
  expect dip(Descent(board, Trial { marbles: [2, 1], jam: none }), board.seesaws[0], tipped) < 0.0
}
