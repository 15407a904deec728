// A short way to write a board. "12 34 / 23" has two seesaws in its first row and one in its
// second. Lanes count from 1 here, as they do on the page. The levels and the tests use it, and
// every player's boards are saved in it, so whatever it has once written must go on being read.
import ./board { Board, Lane, LaneCount, Row, Seesaw }

pub fn parse(lanes: LaneCount, text: Str) -> Board? {
  var seesaws = List<Seesaw>()
  for row, line in text.split('/').list() {
    for word in line.words() {
      seesaws.push(try parse_seesaw(seesaws.size, try Row.of(row), word))
    }
  }

  Board.holding(lanes, seesaws)
}

fn parse_seesaw(id: Int, row: Row, word: Str) -> Seesaw? {
  digits = try word.to_int()
  left = try Lane.of(digits / 10 - 1)
  right = try Lane.of(digits % 10 - 1)
  if left < right { Seesaw { id, row, left, right } } else { none }
}

pub fn write(board: Board) -> Text {
  var rows = List.filled(board.length(), List<Text>())
  for seesaw in board.seesaws { rows[seesaw.row].push("{seesaw.left + 1}{seesaw.right + 1}") }
  rows.map(words => words.join(" ")).join(" / ")
}

// This is for a board that's written in the source, where a mistake is a bug.
pub fn written(lanes: LaneCount, text: Str) -> Board {
  parse(lanes, text) else panic("a board in the source is miswritten")
}

expect written(4, "34 12 / / 23").seesaws == [
  Seesaw { id: 1, row: 0, left: 0, right: 1 },
  Seesaw { id: 0, row: 0, left: 2, right: 3 },
  Seesaw { id: 2, row: 2, left: 1, right: 2 },
]

expect parse(3, each("21", "11", "14", "1", "123", "x", "12 23")) is none
