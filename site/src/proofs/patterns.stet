part of patterns

spec fn code_of(weights: [Int]) -> Int {
  last = weights.last() else return 0
  2 * code_of(weights[..weights.size - 1]) + last
}

pub proof fn every_pattern_has_a_code(weights: [Int]) {
  require is_pattern(weights) and weights.size <= 8
  claim 0 <= code_of(weights) < (1 << weights.size)
  claim binary(weights.size, code_of(weights)) == weights

  if weights.size > 0 { every_pattern_has_a_code(weights[..weights.size - 1]) }
}

pub proof fn split_and_roll_commute(seesaws: [Seesaw], jam: Seesaw?, marbles: [Int], limit: Int) {
  claim rolled(seesaws, jam, split_at(limit, marbles))
    == split_at(limit, rolled(seesaws, jam, marbles))

  if seesaws.size > 0 {
    split_and_roll_commute(seesaws[..seesaws.size - 1], jam, marbles, limit)
  }
}
