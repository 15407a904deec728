// A pattern has a light marble (0) or a heavy one (1) in each lane. A board that sorts every
// pattern sorts any marbles at all, which is known as the zero-one principle, and is proved here.
import ./board { LaneCount, Seesaw }
import ./marbles { in_order, rolled }

part proofs/patterns

pub spec fn is_pattern(marbles: [Int]) -> Bool {
  every weight in marbles { weight is 0 | 1 }
}

pub fn are_light_and_heavy(marbles: [Int]) -> Bool {
  claim result == is_pattern(marbles)

  marbles.all(weight => 0 <= weight <= 1)
}

pub fn pattern_count(lanes: LaneCount) -> Int {
  claim 4 <= result <= 256

  1 << lanes
}

// A pattern's code is the number that it spells in binary.
pub spec fn binary(size: Int, code: Int) -> [Int] {
  claim is_pattern(result)
  claim result.size == max(size, 0)

  if size <= 0 { [] } else { binary(size - 1, code.floor_div(2)) + [code.floor_mod(2)] }
}

pub fn pattern(lanes: Size, code: Int) -> List<Int> {
  claim result == binary(lanes, code)

  if lanes == 0 { [] } else { pattern(lanes - 1, code.floor_div(2)) + [code.floor_mod(2)] }
}

// The pattern that's seen when every marble above the limit counts as heavy.
pub spec fn split_at(limit: Int, marbles: [Int]) -> [Int] {
  marbles.map(weight => if weight > limit { 1 } else { 0 })
}

// An order has each of the numbers from 1 up, exactly once.
pub spec fn is_order(marbles: [Int]) -> Bool {
  every lane, number in marbles {
    1 <= number <= marbles.size and every other in 0..lane { marbles[other] != number }
  }
}

// Gives the low numbers to a pattern's light marbles, and the high ones to its heavy marbles. Each
// kind counts down from left to right, which gives the seesaws plenty to do.
pub fn numbered(weights: [Int]) -> List<Int> {
  proved require is_pattern(weights)
  claim result.size == weights.size and is_order(result)
  claim split_at(weights.size - weights.sum(), result) == weights

  lights = weights.size - weights.sum()
  var order = List<Int>(), next_light = lights, next_heavy: Int = weights.size
  for lane, weight in weights {
    invariant order.size == lane
    invariant next_heavy == lights + weights[lane..].sum() and next_heavy <= weights.size
    invariant next_light == weights.size - lane - weights[lane..].sum() and next_light <= lights
    invariant every at, number in order {
      if weights[at] == 0 {
        next_light < number <= lights
      } else {
        next_heavy < number <= weights.size
      }
    }

    invariant every at, number in order {
      every other in 0..at { order[other] != number }
    }

    if weight == 0 {
      order.push(next_light)
      next_light -= 1
    } else {
      order.push(next_heavy)
      next_heavy -= 1
    }
  }

  order
}

// Marbles that come out in order also come out in order as a pattern, wherever they're split.
pub proof fn split_stays_in_order(seesaws: [Seesaw], jam: Seesaw?, marbles: [Int], limit: Int) {
  claim if in_order(rolled(seesaws, jam, marbles)) {
    in_order(rolled(seesaws, jam, split_at(limit, marbles)))
  }

  split_and_roll_commute(seesaws, jam, marbles, limit)
}

pub proof fn zero_one_principle(lanes: LaneCount, seesaws: [Seesaw], jam: Seesaw?, marbles: [Int]) {
  require marbles.size == lanes
  require every code in 0..pattern_count(lanes) {
    in_order(rolled(seesaws, jam, binary(lanes, code)))
  }

  claim in_order(rolled(seesaws, jam, marbles))

  // If two neighbors landed the wrong way round, so would the pattern that's split between them.
  landed = rolled(seesaws, jam, marbles)
  prove every lane in 1..lanes { landed[lane - 1] <= landed[lane] } by {
    split_and_roll_commute(seesaws, jam, marbles, landed[lane])
    every_pattern_has_a_code(split_at(landed[lane], marbles))
  }
}
