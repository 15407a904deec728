import ./board { Board }
import ./hunt { Report }
import ./levels { Level }

pub const points_at_par = 1000
pub const points_per_seesaw = 10
pub const points_per_row = 20
pub const stars_per_level = 3

pub data Cost { seesaws: Size, rows: Size }

pub fn cost_of(board: Board) -> Cost { Cost { seesaws: board.seesaws.size, rows: board.length() } }

// Only `earned` can make one of these, so only a board that has passed has a score.
pub type Score { pub readonly cost: Cost, pub readonly par: Cost }

pub fn earned(level: Level, report: Report) -> Score? {
  claim (result is not none)
    == (report.passes() and report.has_jams == level.has_jams and level.allows(report.board))
  claim if result is some(score) { score.cost == cost_of(report.board) }

  if report.has_jams != level.has_jams or not level.allows(report.board) { return none }
  if not report.passes() { return none }
  Score { cost: cost_of(report.board), par: cost_of(level.par_board()) }
}

pub fn Score.extra_seesaws(self) -> Int { @cost.seesaws - @par.seesaws }

pub fn Score.extra_rows(self) -> Int { @cost.rows - @par.rows }

pub fn Score.points(self) -> Int {
  points_at_par - points_per_seesaw * @extra_seesaws() - points_per_row * @extra_rows()
}

pub fn Score.is_thrifty(self) -> Bool { @cost.seesaws <= @par.seesaws }

pub fn Score.is_short(self) -> Bool { @cost.rows <= @par.rows }

// One star is for passing, and there's another for each half of par.
pub fn Score.stars(self) -> Int {
  1 + (if @is_thrifty() { 1 } else { 0 }) + (if @is_short() { 1 } else { 0 })
}

// Stars come before points, so that a new best never takes a star away.
pub fn Score.beats(self, other: Score) -> Bool {
  claim if result { @stars() >= other.stars() }

  (@stars(), @points()) > (other.stars(), other.points())
}

// Saving a seesaw or a row, at no cost in the other, always gains points and never loses a star.
pub proof fn thrift_pays(leaner: Score, other: Score) {
  require leaner.par == other.par and leaner.cost != other.cost
  require leaner.cost.seesaws <= other.cost.seesaws and leaner.cost.rows <= other.cost.rows
  claim leaner.points() > other.points() and leaner.stars() >= other.stars()
}
