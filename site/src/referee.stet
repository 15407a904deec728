// What happens when the player presses Go.
import ./best_boards { Record }
import ./board { Seesaw }
import ./hunt { Trial }
import ./patterns { pattern }
import ./replay
import ./workshop

// The hunt's report on the board as it now stands, if there's been one.
pub live report = workshop.attempt.report
pub live earned_score = workshop.attempt.earned_score()

pub fn go() {
  found = workshop.judge()
  match found.defeat() {
    some(trial) => replay.roll(trial, :slow)
    none => roll_at_random()
  }

  if @earned_score is some(earned) {
    best_boards.keep_if_best(workshop.level, Record { board: found.board, score: earned })
    workshop.save()
  }
}

pub fn roll_at_random() {
  board = workshop.board
  var marbles = List<Int>(), jam: Seesaw? = none
  for number in 1..=board.lanes { marbles.insert(Random.below(number), number) }
  if workshop.level.has_jams and not board.seesaws.is_empty() {
    jam = board.seesaws[Random.below(board.seesaws.size)]
  }

  replay.roll(Trial { marbles, jam }, :brisk)
}

pub fn roll_pattern(code: Int) {
  found = @report else return
  replay.roll(
    Trial { marbles: pattern(found.board.lanes, code), jam: found.findings[code].jam() },
    replay.pace,
  )
}

// Goes on from the pattern that's on the board, and back to the first after the last.
pub fn roll_next_failure() {
  found = @report else return
  codes = List.filled_by(found.findings.size, code => Int(code))
  shown = codes.first_where(
    code => pattern(found.board.lanes, code) == replay.descent.trial.marbles
  ) else -1
  failures = codes.filter(code => found.findings[code] != :sorted)
  first = failures.first() else return
  roll_pattern(failures.first_where(code => code > shown) else first)
}
