import ./board { Board }
import ./hunt { Report }
import ./levels { Level }

pub const points_at_par = 1000
pub const points_per_seesaw = 10
pub const points_per_row = 20
pub const stars_per_level = 3

pub data Cost { seesaws: Size, rows: Size }

pub fn cost_of(board: Board) -> Cost {
  claim result.seesaws == board.seesaws.size
  claim every seesaw in board.seesaws { seesaw.row < result.rows }
  claim result.rows == 0 or any seesaw in board.seesaws { seesaw.row == result.rows - 1 }

  Cost { seesaws: board.seesaws.size, rows: board.length() }
}

// Only `earned` can make one of these, so only a board that has passed has a score.
pub type Score { pub readonly cost: Cost, pub readonly par: Cost }

pub fn earned(level: Level, report: Report) -> Score? {
  claim (result is not none)
    == (report.passes() and report.has_jams == level.has_jams and level.allows(report.board))
  claim if result is some(score) { score.cost == cost_of(report.board) }
  claim if result is some(score) { score.par == cost_of(level.par_board()) }

  if report.has_jams != level.has_jams or not level.allows(report.board) { return none }
  if not report.passes() { return none }
  Score { cost: cost_of(report.board), par: cost_of(level.par_board()) }
}

pub fn Score.extra_seesaws(self) -> Int { @cost.seesaws - @par.seesaws }

pub fn Score.extra_rows(self) -> Int { @cost.rows - @par.rows }

pub fn Score.points(self) -> Int {
  claim result == 1000 + 10 * (@par.seesaws - @cost.seesaws) + 20 * (@par.rows - @cost.rows)

  points_at_par - points_per_seesaw * @extra_seesaws() - points_per_row * @extra_rows()
}

pub fn Score.is_thrifty(self) -> Bool { @cost.seesaws <= @par.seesaws }

pub fn Score.is_short(self) -> Bool { @cost.rows <= @par.rows }

// One star is for passing, and there's another for each half of par.
pub fn Score.stars(self) -> Int {
  claim 1 <= result <= stars_per_level
  claim (result == 3) == (@cost.seesaws <= @par.seesaws and @cost.rows <= @par.rows)
  claim (result == 1) == (@cost.seesaws > @par.seesaws and @cost.rows > @par.rows)

  1 + (if @is_thrifty() { 1 } else { 0 }) + (if @is_short() { 1 } else { 0 })
}

// Stars come before points, so that a new best never takes a star away.
pub fn Score.beats(self, other: Score) -> Bool {
  claim if result { @stars() >= other.stars() }
  claim if @stars() > other.stars() { result }
  claim if @stars() == other.stars() { result == (@points() > other.points()) }

  (@stars(), @points()) > (other.stars(), other.points())
}

// Saving a seesaw or a row, at no cost in the other, always gains points and never loses a star.
pub proof fn thrift_pays(leaner: Score, other: Score) {
  require leaner.par == other.par and leaner.cost != other.cost
  require leaner.cost.seesaws <= other.cost.seesaws and leaner.cost.rows <= other.cost.rows
  claim leaner.points() > other.points() and leaner.stars() >= other.stars()
  claim leaner.beats(other) and not other.beats(leaner)
}
