part of marbles

pub proof fn an_absent_jam_does_nothing(seesaws: [Seesaw], jam: Seesaw, marbles: [Int]) {
  require not seesaws.has(jam)
  claim rolled(seesaws, jam, marbles) == rolled(seesaws, none, marbles)

  if seesaws.size > 0 {
    an_absent_jam_does_nothing(seesaws[..seesaws.size - 1], jam, marbles)
  }
}

pub proof fn sorted_marbles_stay_put(seesaws: [Seesaw], jam: Seesaw?, marbles: [Int]) {
  require in_order(marbles)
  claim rolled(seesaws, jam, marbles) == marbles

  if seesaws.size > 0 {
    sorted_marbles_stay_put(seesaws[..seesaws.size - 1], jam, marbles)
  }
}
