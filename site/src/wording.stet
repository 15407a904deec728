// How the page speaks of the game's things. People count rows and lanes from 1.
import ./board { LaneCount, Seesaw }
import ./census { Counts, goal }
import ./hunt { Report }
import ./layout { Peg }
import ./levels { Level }
import ./marks { Mark }
import ./patterns { are_light_and_heavy }
import ./score { Score }

pub fn peg_name(peg: Peg) -> Text { "Peg in row {peg.row + 1}, lane {peg.lane + 1}" }

pub fn seesaw_name(seesaw: Seesaw) -> Text { "the seesaw in {seesaw_place(seesaw)}" }

pub fn seesaw_place(seesaw: Seesaw) -> Text {
  "row {seesaw.row + 1}, lanes {seesaw.left + 1} and {seesaw.right + 1}"
}

pub fn marble_list(marbles: [Int]) -> Text {
  marbles.map(weight => marble_label(marbles, weight)).join(" ")
}

pub fn marble_label(marbles: [Int], weight: Int) -> Text {
  if not are_light_and_heavy(marbles) { "{weight}" } else if weight == 0 { "L" } else { "H" }
}

pub fn tally(report: Report) -> Text {
  sorted = report.findings.count(finding => finding == :sorted)
  start = "{sorted} of the {report.findings.size} patterns come out sorted"
  if not report.has_jams { return "{start}." }
  jammed = report.findings.count(finding => finding is :unsorted_by_jam(_))
  if jammed == 0 { return "{start}, whatever sticks." }
  "{start}, whatever sticks. A jam can spoil {jammed.with_noun("other", "others")}, shown in purple."
}

pub fn counts_in_words(counts: Counts) -> Text {
  sticky = counts.sticky else return "{counts.clean} patterns"
  "{counts.clean} patterns with nothing stuck, and {sticky} with at most one seesaw stuck"
}

pub fn preview_in_words(bottom: Counts) -> Text {
  "Joining it would leave {counts_in_words(bottom)}."
}

pub fn goal_in_words(bottom: Counts, lanes: LaneCount) -> Text {
  "The goal of {goal(lanes)} {if bottom.meet_goal(lanes) { "is" } else { "isn't" }} met."
}

pub fn mark_label(mark: Mark) -> Text {
  match mark {
    :idle => "idle"
    :spare => "spare"
    :weak(spoiled) => "weak {spoiled.size}"
  }
}

pub fn level_tags(level: Level) -> List<Text> {
  lanes = "{level.lanes} marbles"
  match level.reach {
    none => [lanes]
    some(1) => [lanes, "Neighbors only"]
    some(reach) => [lanes, "Reach of {reach}"]
  }
}

pub fn clash_notice(lost: [Level], open: Level) -> Text {
  boards = match lost {
    [level] if level == open => "this board"
    [level] => "the board on {level.title}"
    else => "{lost.size} of your boards"
  }

  "Another tab has just changed {boards}."
}

pub fn against_par(earned: Score) -> Text {
  var gaps = List<Text>()
  for (extra, one, many) in [
    (earned.extra_seesaws(), "seesaw", "seesaws"),
    (earned.extra_rows(), "row", "rows"),
  ] {
    side = if extra > 0 { "over" } else { "under" }
    if extra != 0 { gaps.push("{extra.abs().with_noun(one, many)} {side}") }
  }

  if gaps.is_empty() { "That's right on par." } else { "That's {gaps.join(" and ")} par." }
}
