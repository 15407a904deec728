import ./levels { all_levels }
import ./notation { written }

// Par for four lanes is 5 seesaws in 3 rows.
fn points_and_stars(board: Str) -> (Int, Int)? {
  score = try earned(all_levels[1], Report(written(4, board), false))
  (score.points(), score.stars())
}

expect points_and_stars("12 34 / 13 24 / 23") == some((1000, 3))
expect points_and_stars("12 34 / 13 24 / 23 14") == some((990, 2))
expect points_and_stars("12 34 / 13 24 / / 23") == some((980, 2))
expect points_and_stars("12 / 23 / 34 / 12 / 23 / 12") == some((930, 1))
expect points_and_stars("12 34 / 13 24") is none

test "a hunt without jams earns nothing on a level that has them" {
  level = Level { ..all_levels[0], has_jams: true }
  expect earned(level, Report(written(3, "12 / 23 / 12"), false)) is none
}

test "a score with more stars beats one with more points" {
  par = Cost { seesaws: 5, rows: 3 }
  two_stars = Score { cost: Cost { seesaws: 5, rows: 6 }, par }
  one_star = Score { cost: Cost { seesaws: 6, rows: 4 }, par }
  expect one_star.points() > two_stars.points() and two_stars.beats(one_star)
}
