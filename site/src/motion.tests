import ./hunt { Trial }
import ./notation { written }

test "a marble never jumps, on any length of board" {
  board = written(4, each("", "13 24 / / 12 / 14", "/".repeat(19) + "14"))
  descent = Descent(board, Trial { marbles: [4, 1, 2, 3], jam: none })
  layout = Layout(board, 4)
  for start in 0..4 {
    var before = Point { x: lane_x(start), y: hopper_height / 2.0 }
    for step in 0..=(board.length() + 2) * 100 {
      now = position(descent, layout, start, F64(step) / 100.0)
      expect (now.x - before.x).hypot(now.y - before.y) < 10.0
      before = now
    }

    expect before.y > layout.tray_top
  }
}

test "a seesaw first dips on its heavier side" {
  board = written(2, "12")
  expect dip(Descent(board, Trial { marbles: [1, 2], jam: none }), board.seesaws[0], weighed) > 0.0
  expect dip(Descent(board, Trial { marbles: [2, 1], jam: none }), board.seesaws[0], weighed) < 0.0
}
