// How the page speaks of the game's things. People count rows and lanes from 1.
import ./board { Seesaw }
import ./layout { Peg }
import ./levels { Level }
import ./score { Score }

pub fn peg_name(peg: Peg) -> Text { "Peg in row {peg.row + 1}, lane {peg.lane + 1}" }

pub fn seesaw_name(seesaw: Seesaw) -> Text {
  "the seesaw in row {seesaw.row + 1}, lanes {seesaw.left + 1} and {seesaw.right + 1}"
}

pub fn number_list(marbles: [Int]) -> Text { marbles.map(number => "{number}").join(" ") }

pub fn level_tags(level: Level) -> List<Text> {
  lanes = "{level.lanes} marbles"
  match level.reach {
    none => [lanes]
    some(1) => [lanes, "Neighbors only"]
    some(reach) => [lanes, "Reach of {reach}"]
  }
}

pub fn against_par(earned: Score) -> Text {
  var gaps = List<Text>()
  for (extra, one, many) in [
    (earned.extra_seesaws(), "seesaw", "seesaws"),
    (earned.extra_rows(), "row", "rows"),
  ] {
    side = if extra > 0 { "over" } else { "under" }
    if extra != 0 { gaps.push("{extra.abs().with_noun(one, many)} {side}") }
  }

  if gaps.is_empty() { "That's right on par." } else { "That's {gaps.join(" and ")} par." }
}
