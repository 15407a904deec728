// What happens when the player presses Go.
import ./board { Seesaw }
import ./hunt { Report, Trial }
import ./progress { Record }
import ./replay
import ./score { Score }
import ./workshop

// The hunt's report on the board as it now stands, if there's been one.
pub var report: Report? = none

pub live earned_score: Score? = if @report is some(report) {
  score.earned(workshop.level, report)
} else {
  none
}

pub fn go() {
  found = Report(workshop.board, workshop.level.has_jams)
  match found.defeat() {
    some(trial) => replay.roll(trial, :slow)
    none => roll_at_random()
  }

  @report = found
  if @earned_score is some(earned) {
    progress.save_if_best(workshop.level, Record { board: found.board, score: earned })
  }
}

pub fn roll_at_random() {
  board = workshop.board
  var marbles = List<Int>(), jam: Seesaw? = none
  for number in 1..=board.lanes { marbles.insert(Random.below(number), number) }
  if workshop.level.has_jams and not board.seesaws.is_empty() {
    jam = board.seesaws[Random.below(board.seesaws.size)]
  }

  replay.roll(Trial { marbles, jam }, :brisk)
}

pub fn forget_report() { @report = none }
