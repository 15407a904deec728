part of descent

spec fn entering(seesaws: [Seesaw], jam: Seesaw?, marbles: [Int], row: Int) -> [Int] {
  rolled(seesaws.filter(seesaw => seesaw.row < row), jam, marbles)
}

// A row's seesaws share no lane, so meeting them in turn is the same as meeting them all at once.
proof fn a_row_acts_at_once(seesaws: [Seesaw], jam: Seesaw?, marbles: [Int], row: Int) {
  require are_in_turn(seesaws) and fit_without_clashes(marbles.size, seesaws)
  claim crosses_row(
    seesaws,
    jam,
    row,
    entering(seesaws, jam, marbles, row),
    entering(seesaws, jam, marbles, row + 1),
  )

  if seesaws.size > 0 {
    a_row_acts_at_once(seesaws[..seesaws.size - 1], jam, marbles, row)
  }
}
