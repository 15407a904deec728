// Rolling a pattern by its code alone, which is quick enough for Inspect to do at every change.
import ./board { LaneCount, Seesaw }
import ./marbles { weighed }
import ./patterns { binary, pattern_count }

pub type Code = Int where 0 <= it < 256

// The pattern that a working seesaw makes of this one.
pub fn weigh(lanes: LaneCount, seesaw: Seesaw, code: Code) -> Code {
  proved require seesaw.right < lanes and code < pattern_count(lanes)
  claim result < pattern_count(lanes)
  claim binary(lanes, result) == weighed(seesaw, binary(lanes, code))

  (left, right) = (bit_of(lanes, seesaw.left), bit_of(lanes, seesaw.right))
  if (u8(code) & (left | right)) == left { u8(code) ^ (left | right) } else { code }
}

// The first lane has the highest bit.
fn bit_of(lanes: LaneCount, lane: Int) -> u8 { u8(1) << (lanes - 1 - lane) }
