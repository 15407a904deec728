// Rolling a pattern by its code alone, which is quick enough for Inspect to do at every change.
import ./board { LaneCount, Seesaw }
import ./marbles { in_order, rolled, weighed }
import ./patterns { binary, pattern_count }

part proofs/codes

pub type Code = Int where 0 <= it < 256

// The pattern that a working seesaw makes of this one.
pub fn weigh(lanes: LaneCount, seesaw: Seesaw, code: Code) -> Code {
  proved require seesaw.right < lanes and code < pattern_count(lanes)
  claim result < pattern_count(lanes)
  claim binary(lanes, result) == weighed(seesaw, binary(lanes, code))

  (left, right) = (bit_of(lanes, seesaw.left), bit_of(lanes, seesaw.right))
  landed: Code = if (u8(code) & (left | right)) == left { u8(code) ^ (left | right) } else { code }

  // The left lane gets the lighter marble, the right the heavier, and the others are as they were.
  proof lanes_are_bits(lanes, code)
  proof lanes_are_bits(lanes, landed)
  prove bit(lanes, landed, seesaw.left)
    == min(bit(lanes, code, seesaw.left), bit(lanes, code, seesaw.right))
  prove bit(lanes, landed, seesaw.right)
    == max(bit(lanes, code, seesaw.left), bit(lanes, code, seesaw.right))
  prove every lane in 0..lanes {
    seesaw.touches(lane) or bit(lanes, landed, lane) == bit(lanes, code, lane)
  }

  landed
}

pub fn roll_code(lanes: LaneCount, seesaws: [Seesaw], jam: Seesaw?, code: Code) -> Code {
  proved require code < pattern_count(lanes) and every seesaw in seesaws { seesaw.right < lanes }
  claim result < pattern_count(lanes)
  claim binary(lanes, result) == rolled(seesaws, jam, binary(lanes, code))

  var current = code
  for seesaw in seesaws {
    if jam != seesaw { current = weigh(lanes, seesaw, current) }
  }

  current
}

// A sorted pattern's heavy marbles fill the low bits, so adding one carries through them all.
pub fn is_sorted_code(code: Code) -> Bool { (code & (code + 1)) == 0 }

// The first lane has the highest bit.
fn bit_of(lanes: LaneCount, lane: Int) -> u8 { u8(1) << (lanes - 1 - lane) }
