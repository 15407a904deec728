import ./notation { written }

expect roll(written(3, "13").seesaws, none, [3, 1, 2]) == [2, 1, 3]
expect roll(written(3, "13").seesaws, none, [2, 1, 3]) == [2, 1, 3]
expect roll(written(3, "12 / 23").seesaws, none, [3, 2, 1]) == [2, 1, 3]

test "a jam stops one seesaw, and not its twin in another row" {
  seesaws = written(3, "12 / 23 / 12").seesaws
  expect roll(seesaws, none, [3, 2, 1]) == [1, 2, 3]
  expect roll(seesaws, seesaws[0], [3, 2, 1]) == [1, 3, 2]
  expect roll(seesaws, seesaws[1], [3, 2, 1]) == [2, 3, 1]
  expect roll(seesaws, seesaws[2], [3, 2, 1]) == [2, 1, 3]
}

expect is_sorted([0, 0, 1, 1])
expect not is_sorted([1, 2, 4, 3])
