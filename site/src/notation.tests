import ./model { any_board }

test "a written board reads back" (lanes: LaneCount, picks: List<(Row, Lane, Lane)>) {
  board = any_board(lanes, picks)
  expect parse(lanes, write(board))?.looks_like(board) == true
}

test "damaged text is refused, or gives a board that reads back" (damage: List<(u8, Char)>) {
  var chars = List<Char>()
  for char in "17 24 36 58 / 12 35 47 68 / / 15 26 78".chars { chars.push(char) }
  for (at, char) in damage[..min(damage.size, 3)] { chars[Int(at) % chars.size] = char }
  if parse(8, chars.map(char => "{char}").join("")) is some(board) {
    expect parse(8, write(board))?.looks_like(board) == true
  }
}

expect parse(8, each("-9223372036854775808", "9223372036854775807", "/".repeat(20) + "12")) is none
