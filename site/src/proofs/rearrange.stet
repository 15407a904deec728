part of rearrange

spec fn share_a_lane(a: Seesaw, b: Seesaw) -> Bool { a.touches(b.left) or a.touches(b.right) }

// Each lane's seesaws are listed from the top down.
spec fn runs_down(seesaws: [Seesaw]) -> Bool {
  every later in 0..seesaws.size {
    every earlier in 0..later {
      if share_a_lane(seesaws[earlier], seesaws[later]) {
        seesaws[earlier].row < seesaws[later].row
      }
    }
  }
}

spec fn differ_only_in_rows(a: [Seesaw], b: [Seesaw]) -> Bool {
  a.size == b.size and every at in 0..a.size {
    a[at].id == b[at].id and a[at].left == b[at].left and a[at].right == b[at].right
  }
}

// `slid` has the seesaws in their old order, but with their new rows.
proof fn sliding_changes_nothing(before: Board, slid: [Seesaw], after: Board) {
  require differ_only_in_rows(slid, before.seesaws) and runs_down(slid)
  require is_permutation(after.seesaws, slid)
  claim roll_alike(before, after)

  prove every trial: Trial { landed(after, trial) == landed(before, trial) } by {
    (old_jam, new_jam) = (trial.carried_to(before).jam, trial.carried_to(after).jam)
    rows_are_ignored(slid, new_jam, before.seesaws, old_jam, trial.marbles)
    only_each_lanes_order_matters(slid, after.seesaws, new_jam, trial.marbles)
  }
}

proof fn rows_are_ignored(
  a: [Seesaw],
  a_jam: Seesaw?,
  b: [Seesaw],
  b_jam: Seesaw?,
  marbles: [Int],
) {
  require differ_only_in_rows(a, b)
  require every at in 0..a.size { (a_jam == a[at]) == (b_jam == b[at]) }
  claim rolled(a, a_jam, marbles) == rolled(b, b_jam, marbles)

  if a.size > 0 {
    rows_are_ignored(a[..a.size - 1], a_jam, b[..b.size - 1], b_jam, marbles)
  }
}

proof fn only_each_lanes_order_matters(a: [Seesaw], b: [Seesaw], jam: Seesaw?, marbles: [Int]) {
  require is_permutation(a, b) and runs_down(a) and runs_down(b)
  claim rolled(a, jam, marbles) == rolled(b, jam, marbles)

  if a.last() is some(last) {
    if b.find(last) is some(at) {
      // The last seesaw of one list is the lowest on both of its lanes, so it's last on them in the
      // other list too.
      prove every later in at + 1..b.size { not share_a_lane(last, b[later]) }

      can_go_last(b, at, jam, marbles)
      only_each_lanes_order_matters(a[..a.size - 1], b[..at] + b[at + 1..], jam, marbles)
    }
  }
}

proof fn can_go_last(seesaws: [Seesaw], at: Int, jam: Seesaw?, marbles: [Int]) {
  require 0 <= at < seesaws.size
  require every later in at + 1..seesaws.size { not share_a_lane(seesaws[at], seesaws[later]) }

  spec others = rolled(seesaws[..at] + seesaws[at + 1..], jam, marbles)
  claim rolled(seesaws, jam, marbles)
    == if jam == seesaws[at] { others } else { weighed(seesaws[at], others) }

  end = seesaws.size - 1
  if at < end {
    can_go_last(seesaws[..end], at, jam, marbles)
    either_can_go_first(
      seesaws[at],
      seesaws[end],
      rolled(seesaws[..at] + seesaws[at + 1..end], jam, marbles),
    )
  }
}

proof fn either_can_go_first(a: Seesaw, b: Seesaw, marbles: [Int]) {
  require not share_a_lane(a, b)
  claim weighed(a, weighed(b, marbles)) == weighed(b, weighed(a, marbles))
}
