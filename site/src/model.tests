// A slow, plain model of the game for the other tests. It judges a board by every order, and not by
// patterns, and shares no code with the rules that it checks.
import ./board { Board, Lane, LaneCount, Row, Seesaw }

pub fn landing(board: Board, jam: Seesaw?, order: [Int], rows: Int = 20) -> List<Int> {
  var marbles: List<Int> = order
  for row in 0..rows {
    above = copy marbles
    for seesaw in board.seesaws {
      if seesaw.row != row or jam == seesaw { continue }
      marbles[seesaw.left] = min(above[seesaw.left], above[seesaw.right])
      marbles[seesaw.right] = max(above[seesaw.left], above[seesaw.right])
    }
  }

  marbles
}

pub fn all_orders(size: Int) -> List<List<Int>> {
  if size == 0 { return [[]] }
  var orders = List<List<Int>>()
  for shorter in all_orders(size - 1) {
    for place in 0..size { orders.push(shorter[..place] + [size] + shorter[place..]) }
  }

  orders
}

pub fn sorts_every_order(board: Board, has_jams: Bool) -> Bool {
  all_orders(board.lanes).all(order => {
    landing(board, none, order) == order.sorted()
      and (not has_jams or board.seesaws.all(jam => landing(board, jam, order) == order.sorted()))
  })
}

// They're in the tiles' order.
pub fn all_patterns(size: Int) -> List<List<Int>> {
  if size == 0 { return [[]] }
  all_patterns(size - 1).flat_map(start => [start + [0], start + [1]])
}

// How many different patterns come out of the top rows, with nothing stuck or with any of these.
pub fn patterns_out(board: Board, rows: Int, jams: [Seesaw]) -> Int {
  var seen = Set<List<Int>>()
  for weights in all_patterns(board.lanes) {
    seen.add(landing(board, none, weights, rows: rows))
    for jam in jams { seen.add(landing(board, jam, weights, rows: rows)) }
  }

  seen.size
}

// Whether the seesaw ever swaps its marbles, in any order, with nothing stuck or with any of these.
pub fn ever_swaps(board: Board, seesaw: Seesaw, jams: [Seesaw]) -> Bool {
  others = jams.filter(jam => jam != seesaw).map(jam => some(jam))
  all_orders(board.lanes).any(order => (others + [none]).any(jam => {
    arriving = landing(board, jam, order, rows: seesaw.row)
    arriving[seesaw.left] > arriving[seesaw.right]
  }))
}

// Builds a board from generated numbers, leaving out the seesaws that don't fit.
pub fn any_board(lanes: LaneCount, picks: [(Row, Lane, Lane)]) -> Board {
  var board = Board(lanes)
  for id, (row, first, second) in picks {
    (a, b) = (first % lanes, second % lanes)
    if a != b {
      _ = board.hang(Seesaw { id, row, left: min(a, b), right: max(a, b) })
    }
  }

  board
}
