part of census

// Each seesaw is within the lanes, and none is listed twice. Counting takes no notice of rows, so
// unlike `board.fit_without_clashes`, this lets two share a lane in one.
pub spec fn fit_without_repeats(lanes: Int, seesaws: [Seesaw]) -> Bool {
  seesaws.size <= Size.max_items() and every later, seesaw in seesaws {
    seesaw.right < lanes and every earlier in 0..later { seesaws[earlier] != seesaw }
  }
}

pub spec fn describe(chances: [Chance], lanes: LaneCount, seesaws: [Seesaw]) -> Bool {
  chances.size == pattern_count(lanes) and every code, chance in chances {
    chance.is_possible(false) == can_come_out(lanes, seesaws, false, binary(lanes, code))
      and chance.is_possible(true) == can_come_out(lanes, seesaws, true, binary(lanes, code))
  }
}

// The chances below a seesaw, once this many of those above it have been dealt with.
spec fn follow_from(
  below: [Chance],
  lanes: LaneCount,
  seesaw: Seesaw,
  above: [Chance],
  done: Int,
) -> Bool {
  below.size == above.size and every out, chance in below {
    (chance == :any_day) == (any code in 0..done {
      above[code] == :any_day and weigh(lanes, seesaw, code) == out
    })
      and (chance != :impossible)
        == ((out < done and above[out] == :any_day) or any code in 0..done {
          above[code] != :impossible and weigh(lanes, seesaw, code) == out
        })
  }
}

// What comes out of the last seesaw has been weighed by it, unless that's the one that stuck.
proof fn one_more_seesaw(lanes: LaneCount, seesaws: [Seesaw], has_jams: Bool, out: Code) {
  require fit_without_repeats(lanes, seesaws) and seesaws.size > 0 and out < pattern_count(lanes)

  spec above = seesaws[..seesaws.size - 1]
  spec last = seesaws[seesaws.size - 1]
  claim can_come_out(lanes, seesaws, has_jams, binary(lanes, out))
    == ((has_jams and can_come_out(lanes, above, false, binary(lanes, out)))
      or any code in 0..pattern_count(lanes) {
        can_come_out(lanes, above, has_jams, binary(lanes, code))
          and weigh(lanes, last, code) == out
      })

  prove every code in 0..pattern_count(lanes) {
    rolled(seesaws, last, binary(lanes, code)) == rolled(above, none, binary(lanes, code))
  } by {
    an_absent_jam_does_nothing(above, last, binary(lanes, code))
  }

  prove can_come_out(lanes, seesaws, has_jams, binary(lanes, out))
    == ((has_jams and can_come_out(lanes, above, false, binary(lanes, out)))
      or is_weighed_into(lanes, above, last, has_jams, binary(lanes, out)))

  weighed_by_codes(lanes, above, last, has_jams, out)
}

// The last seesaw works, and makes this of something that comes out of those above it.
spec fn is_weighed_into(
  lanes: LaneCount,
  above: [Seesaw],
  last: Seesaw,
  has_jams: Bool,
  out: [Int],
) -> Bool {
  any code in 0..pattern_count(lanes) {
    weighed(last, rolled(above, none, binary(lanes, code))) == out
      or (has_jams and any jam in above {
        weighed(last, rolled(above, jam, binary(lanes, code))) == out
      })
  }
}

proof fn weighed_by_codes(
  lanes: LaneCount,
  above: [Seesaw],
  last: Seesaw,
  has_jams: Bool,
  out: Code,
) {
  require fit_without_repeats(lanes, above) and last.right < lanes and out < pattern_count(lanes)
  claim is_weighed_into(lanes, above, last, has_jams, binary(lanes, out))
    == any code in 0..pattern_count(lanes) {
      can_come_out(lanes, above, has_jams, binary(lanes, code)) and weigh(lanes, last, code) == out
    }

  prove every code in 0..pattern_count(lanes) {
    (weigh(lanes, last, code) == out) == (weighed(last, binary(lanes, code)) == binary(lanes, out))
  } by {
    codes.a_pattern_has_one_code(lanes, weigh(lanes, last, code), out)
  }

  each_landing_has_a_code(lanes, above, has_jams)
}

pub proof fn each_landing_has_a_code(lanes: LaneCount, seesaws: [Seesaw], has_jams: Bool) {
  require fit_without_repeats(lanes, seesaws)
  claim every code in 0..pattern_count(lanes) {
    is_counted(lanes, seesaws, has_jams, rolled(seesaws, none, binary(lanes, code)))
  }

  claim if has_jams {
    every code in 0..pattern_count(lanes) {
      every jam in seesaws {
        is_counted(lanes, seesaws, has_jams, rolled(seesaws, jam, binary(lanes, code)))
      }
    }
  }

  prove every code in 0..pattern_count(lanes) {
    binary(lanes, roll_code(lanes, seesaws, none, code))
        == rolled(seesaws, none, binary(lanes, code))
      and every jam in seesaws {
        binary(lanes, roll_code(lanes, seesaws, jam, code))
          == rolled(seesaws, jam, binary(lanes, code))
      }
  }
}

pub spec fn is_counted(lanes: LaneCount, seesaws: [Seesaw], has_jams: Bool, out: [Int]) -> Bool {
  any code in 0..pattern_count(lanes) {
    binary(lanes, code) == out and can_come_out(lanes, seesaws, has_jams, binary(lanes, code))
  }
}

// There's one more sorted pattern than there are lanes.
proof fn sorted_codes_are_counted(size: Int) {
  require 0 <= size <= 8
  claim range_list(0, 1 << size).count(code => (code & (code + 1)) == 0) == size + 1

  if size > 0 {
    sorted_codes_are_counted(size - 1)
    (half, last) = (1 << (size - 1), (1 << size) - 1)
    prove every code in half..last { (code & (code + 1)) != 0 }
    prove range_list(half, last).count(code => (code & (code + 1)) == 0) == 0
  }
}

// Each sorted pattern comes out, so the count is at the goal just if nothing else does.
proof fn only_sorted_patterns_at_the_goal(lanes: LaneCount, seesaws: [Seesaw], has_jams: Bool) {
  claim (count_out(lanes, seesaws, has_jams) == lanes + 1)
    == every code in 0..pattern_count(lanes) {
      if can_come_out(lanes, seesaws, has_jams, binary(lanes, code)) {
        in_order(binary(lanes, code))
      }
    }

  sorted_codes_are_counted(lanes)
  prove every code in 0..pattern_count(lanes) {
    is_sorted_code(code) == in_order(binary(lanes, code))
      and if is_sorted_code(code) { can_come_out(lanes, seesaws, has_jams, binary(lanes, code)) }
  } by {
    codes.sorted_codes_are_sorted(lanes, code)
    if is_sorted_code(code) { sorted_marbles_stay_put(seesaws, none, binary(lanes, code)) }
  }

  a_part_as_large_is_the_whole(
    range_list(0, pattern_count(lanes)),
    code => (code & (code + 1)) == 0,
    code => can_come_out(lanes, seesaws, has_jams, binary(lanes, code)),
  )
}

proof fn a_part_as_large_is_the_whole(
  items: [Int],
  in_part: fn(Int) -> Bool,
  in_whole: fn(Int) -> Bool,
) {
  require every item in items {
    if in_part(item) { in_whole(item) }
  }

  claim items.count(in_part) <= items.count(in_whole)
  claim (items.count(in_part) == items.count(in_whole))
    == every item in items { in_part(item) == in_whole(item) }

  if items.size > 0 {
    a_part_as_large_is_the_whole(items[..items.size - 1], in_part, in_whole)
  }
}
