// A board is a set of lanes and the seesaws that bridge them. Rows count down from the top, and
// lanes count from the left. Both start at 0.

pub const max_lanes = 8
pub const max_rows = 20

pub type LaneCount = Int where 2 <= it <= max_lanes
pub type Lane = Int where 0 <= it < max_lanes
pub type Row = Int where 0 <= it < max_rows

// A seesaw touches only the lanes at its two ends, and passes over any between them.
// It keeps its id wherever it's moved, and another that's hung in its place has a different one.
pub data Seesaw { id: Int, row: Row, left: Lane, right: Lane } where left < right

pub fn Seesaw.place(self) -> (Row, Lane, Lane) { (@row, @left, @right) }

pub fn Seesaw.touches(self, lane: Int) -> Bool { lane == @left or lane == @right }

pub spec fn in_same_place(a: Seesaw, b: Seesaw) -> Bool {
  a.row == b.row and a.left == b.left and a.right == b.right
}

pub spec fn clash(a: Seesaw, b: Seesaw) -> Bool {
  a.row == b.row
    and (a.left == b.left or a.left == b.right or a.right == b.left or a.right == b.right)
}

pub fn comes_before(a: Seesaw, b: Seesaw) -> Bool {
  a.row < b.row or (a.row == b.row and a.left < b.left)
}

pub type Board { pub readonly lanes: LaneCount, pub readonly seesaws: List<Seesaw> }
  claim every seesaw in @seesaws { seesaw.right < @lanes }
  // No lane touches two seesaws in the same row.
  claim every later in 0..@seesaws.size {
    every earlier in 0..later { not clash(@seesaws[earlier], @seesaws[later]) }
  }
  // The seesaws are listed in the order in which the marbles reach them.
  claim every later in 0..@seesaws.size {
    every earlier in 0..later { comes_before(@seesaws[earlier], @seesaws[later]) }
  }
  // No two seesaws have the same id.
  claim every later in 0..@seesaws.size {
    every earlier in 0..later { @seesaws[earlier].id != @seesaws[later].id }
  }

pub fn Board.new(lanes: LaneCount) -> Board { Board { lanes, seesaws: [] } }

// Ids aren't saved, so this is the way to compare a board with a saved one.
pub fn Board.looks_like(self, other: Board) -> Bool {
  claim result
    == (@lanes == other.lanes
      and @seesaws.size == other.seesaws.size
      and every at, seesaw in @seesaws { in_same_place(seesaw, other.seesaws[at]) })

  @lanes == other.lanes and @seesaws.map(it => it.place()) == other.seesaws.map(it => it.place())
}

// Neither this id nor any above it is on the board.
pub fn Board.first_free_id(self) -> Int {
  claim every seesaw in @seesaws { seesaw.id < result }

  @seesaws.map(seesaw => seesaw.id + 1).max() else 0
}

// A board is as long as its lowest seesaw, so an empty row above that one counts.
pub fn Board.length(self) -> Int {
  claim every seesaw in @seesaws { seesaw.row < result }
  claim result == 0 or any seesaw in @seesaws { seesaw.row == result - 1 }

  lowest = @seesaws.last() else return 0
  lowest.row + 1
}

pub fn Board.is_taken(self, row: Int, lane: Int) -> Bool {
  @seesaws.any(seesaw => seesaw.row == row and seesaw.touches(lane))
}

pub fn Board.has_room_for(self, seesaw: Seesaw) -> Bool {
  claim result == (seesaw.right < @lanes and every other in @seesaws { not clash(other, seesaw) })

  seesaw.right < @lanes
    and not @is_taken(seesaw.row, seesaw.left)
    and not @is_taken(seesaw.row, seesaw.right)
}

// Returns false if there's no room for it.
pub fn Board.hang(edit self, seesaw: Seesaw) -> Bool {
  require every other in @seesaws { other.id != seesaw.id }
  claim result == (old self).has_room_for(seesaw)
  claim @lanes == old @lanes
  claim if result { is_permutation(@seesaws, old @seesaws + [seesaw]) }
  claim if not result { identical(self, old self) }

  if not @has_room_for(seesaw) { return false }
  place = @seesaws.find_where(other => comes_before(seesaw, other)) else @seesaws.size
  @seesaws.insert(place, seesaw)
  true
}

pub fn Board.take_down(edit self, seesaw: Seesaw) {
  claim @lanes == old @lanes
  claim not @seesaws.has(seesaw)
  claim every other in old @seesaws { other == seesaw or @seesaws.has(other) }
  claim every other in @seesaws { (old @seesaws).has(other) }
  claim @seesaws.size == old @seesaws.size - (if (old @seesaws).has(seesaw) { 1 } else { 0 })

  if @seesaws.find(seesaw) is some(place) { _ = @seesaws.remove(place) }
}

pub fn Board.without(take self, seesaw: Seesaw) -> Board {
  @take_down(seesaw)
  self
}

pub spec fn are_in_turn(seesaws: [Seesaw]) -> Bool {
  every later, seesaw in seesaws {
    every earlier in 0..later { comes_before(seesaws[earlier], seesaw) }
  }
}

pub spec fn fit_without_clashes(lanes: Int, seesaws: [Seesaw]) -> Bool {
  every later, seesaw in seesaws {
    seesaw.right < lanes and every earlier in 0..later { not clash(seesaws[earlier], seesaw) }
  }
}

// Returns none unless there's room for all of the seesaws, which may be in any order.
pub fn Board.holding(lanes: LaneCount, seesaws: [Seesaw]) -> Board? {
  require every later, seesaw in seesaws {
    every earlier in 0..later { seesaws[earlier].id != seesaw.id }
  }

  claim never panics
  claim (result is not none) == fit_without_clashes(lanes, seesaws)
  claim if result is some(full) {
    full.lanes == lanes and is_permutation(full.seesaws, seesaws)
  }

  claim if result is some(full) and are_in_turn(seesaws) { full.seesaws == seesaws }

  var board = Board(lanes)
  for at, seesaw in seesaws {
    invariant if are_in_turn(seesaws) { board.seesaws == seesaws[..at] }

    if not board.hang(seesaw) { return none }
  }

  board
}
