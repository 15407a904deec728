// One trial's trip down a board, row by row. The page draws this.
import ./board { Board, Seesaw, are_in_turn, fit_without_clashes }
import ./hunt { Trial }
import ./marbles { roll, rolled }

part proofs/descent

pub type Swing = stuck | balanced | keeps | swaps

// One marble's way through one row, and the seesaw that it meets there.
pub data Leg { key row: Int, from: Int, to: Int, seesaw: Seesaw? }

// What one row does. Each of its working seesaws has its lighter marble on the left and its heavier
// on the right, and every other marble goes straight on.
pub spec fn crosses_row(
  seesaws: [Seesaw],
  jam: Seesaw?,
  row: Int,
  above: [Int],
  below: [Int],
) -> Bool {
  below.size == above.size
    and every it in seesaws {
      if it.row == row and jam != it {
        it.right < above.size
          and below[it.left] == min(above[it.left], above[it.right])
          and below[it.right] == max(above[it.left], above[it.right])
      }
    }
    and every lane in 0..above.size {
      below[lane] == above[lane]
        or any it in seesaws { it.row == row and jam != it and it.touches(lane) }
    }
}

// Each stage has the marbles as they enter a row, and the last has them as they land.
pub type Descent { pub readonly board: Board, pub readonly trial: Trial, stages: List<List<Int>> }
  claim @stages.size == @board.length() + 1
  claim every stage in @stages { stage.size == @board.lanes }
  claim @stages.first() == @trial.marbles
  claim every row in 0..@stages.size - 1 {
    crosses_row(@board.seesaws, @trial.jam, row, @stages[row], @stages[row + 1])
  }
  claim @stages.last() == rolled(@board.seesaws, @trial.jam, @trial.marbles)

pub fn Descent.new(board: Board, trial: Trial) -> Descent {
  require trial.marbles.size == board.lanes
  claim result.board == board and result.trial == trial
  claim never panics

  var stages = List<List<Int>>()
  for row in 0..board.length() {
    invariant stages.size == row
    invariant every at, stage in stages {
      stage == entering(board.seesaws, trial.jam, trial.marbles, at)
    }

    stages.push(roll(board.seesaws.filter(seesaw => seesaw.row < row), trial.jam, trial.marbles))
  }

  stages.push(roll(board.seesaws, trial.jam, trial.marbles))
  prove every row in 0..stages.size - 1 {
    crosses_row(board.seesaws, trial.jam, row, stages[row], stages[row + 1])
  } by {
    a_row_acts_at_once(board.seesaws, trial.jam, trial.marbles, row)
  }

  Descent { board, trial, stages }
}

pub fn Descent.landing(self) -> List<Int> {
  claim result == rolled(@board.seesaws, @trial.jam, @trial.marbles)

  @stages[@stages.size - 1]
}

// A seesaw's swing depends only on the two marbles that reach it.
spec fn Descent.true_swing(self, seesaw: Seesaw) -> Swing {
  require @board.seesaws.has(seesaw)

  if @trial.jam == seesaw { return :stuck }
  (left, right) = (@stages[seesaw.row][seesaw.left], @stages[seesaw.row][seesaw.right])
  if left > right { :swaps } else if left < right { :keeps } else { :balanced }
}

pub fn Descent.swing(self, seesaw: Seesaw) -> Swing {
  claim if @board.seesaws.has(seesaw) { result == @true_swing(seesaw) }

  (above, below) = (@stages[seesaw.row], @stages[seesaw.row + 1])
  if @trial.jam == seesaw { return :stuck }
  if above[seesaw.left] == above[seesaw.right] { return :balanced }
  if above[seesaw.left] == below[seesaw.left] { :keeps } else { :swaps }
}

// A marble meets the seesaw on its lane, if there is one, and crosses over just if that swaps.
spec fn Descent.is_true_leg(self, leg: Leg) -> Bool {
  met = leg.seesaw
    else return leg.to == leg.from
      and every it in @board.seesaws { it.row != leg.row or not it.touches(leg.from) }

  @board.seesaws.has(met)
    and met.row == leg.row
    and met.touches(leg.from)
    and met.touches(leg.to)
    and (leg.to != leg.from) == (@true_swing(met) == :swaps)
}

// It has a true leg for each row, and each one begins where the one above it ended.
spec fn Descent.is_route(self, start: Int, legs: [Leg]) -> Bool {
  legs.size == @stages.size - 1 and every row, leg in legs {
    leg.row == row and leg.from == lane_entering(row, start, legs) and @is_true_leg(leg)
  }
}

spec fn lane_entering(row: Int, start: Int, legs: [Leg]) -> Int {
  if 0 < row <= legs.size { legs[row - 1].to } else { start }
}

// The way that's taken by the marble that starts in this lane.
pub fn Descent.route(self, start: Int) -> List<Leg> {
  require 0 <= start < @board.lanes
  claim @is_route(start, result)

  // At every stage, down to the landing, the lane that it's in holds a marble of its weight.
  claim every row, stage in @stages {
    stage.get(lane_entering(row, start, result)) == @trial.marbles[start]
  }

  claim never panics

  var legs = List<Leg>(), lane = start
  for row in 0..@board.length() {
    invariant legs.size == row and lane == lane_entering(row, start, legs)
    invariant every at, leg in legs {
      leg.row == at and leg.from == lane_entering(at, start, legs) and @is_true_leg(leg)
    }

    invariant every at in 0..=row {
      @stages[at].get(lane_entering(at, start, legs)) == @trial.marbles[start]
    }

    from = lane
    seesaw = @board.seesaws.first_where(it => it.row == row and it.touches(from))
    if seesaw is some(met) and @swing(met) == :swaps { lane = met.left + met.right - from }
    legs.push(Leg { row, from, to: lane, seesaw })
  }

  legs
}

// Two marbles are never in the same lane between rows, or in the tray, even if they weigh the same.
pub proof fn routes_never_meet(descent: Descent, a: Int, b: Int, row: Int) {
  require 0 <= a < b < descent.board.lanes and 0 <= row <= descent.board.length()
  claim lane_entering(row, a, descent.route(a)) != lane_entering(row, b, descent.route(b))

  if row > 0 { routes_never_meet(descent, a, b, row - 1) }
}

// Whether the marble that starts in this lane lands where a marble of another weight belongs.
pub fn Descent.goes_astray(self, start: Int) -> Bool {
  require 0 <= start < @board.lanes

  spec end = lane_entering(@board.length(), start, @route(start))
  claim result == (@landing()[end] != @trial.marbles.sorted()[end])

  lane = @route(start).last()?.to else start
  @trial.marbles[start] != @trial.marbles.sorted()[lane]
}
