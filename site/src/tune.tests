import ./hunt { Trial }
import ./notation { written }

test "a swap sounds its heavier marble, and the tray sounds them all" {
  descent = Descent(written(3, "12 / 12"), Trial { marbles: [3, 2, 1], jam: none })
  expect notes(descent, 0) == [329.63] and notes(descent, 1).is_empty()
  expect notes(descent, 2) == [293.66, 329.63, 261.63]
}
