part of codes

spec fn bit(size: Int, code: Int, lane: Int) -> Int { (code >> (size - 1 - lane)) & 1 }

proof fn lanes_are_bits(size: Int, code: Int) {
  require 0 <= size <= 8 and 0 <= code < 256
  claim every lane in 0..size { binary(size, code)[lane] == bit(size, code, lane) }

  if size > 0 { lanes_are_bits(size - 1, code.floor_div(2)) }
}

pub proof fn a_pattern_has_one_code(size: Int, a: Int, b: Int) {
  require 0 <= size <= 8 and 0 <= a < (1 << size) and 0 <= b < (1 << size)
  claim (binary(size, a) == binary(size, b)) == (a == b)

  if size > 0 {
    a_pattern_has_one_code(size - 1, a.floor_div(2), b.floor_div(2))
  }
}

pub proof fn sorted_codes_are_sorted(lanes: LaneCount, code: Code) {
  require code < pattern_count(lanes)
  claim is_sorted_code(code) == in_order(binary(lanes, code))

  lanes_are_bits(lanes, code)
}
