import ./hunt { Report }
import ./model { sorts_every_order }

test "every level can be passed at par" {
  level = all_levels[each(0..all_levels.size)]
  par = level.par_board()
  expect level.allows(par) and Report(par, level.has_jams).passes()
  if level.lanes <= 6 { expect sorts_every_order(par, level.has_jams) }
}

test "every level starts with something left to do" {
  level = all_levels[each(0..all_levels.size)]
  start = level.starting_board()
  expect level.allows(start)
  expect not Report(start, level.has_jams).passes()
    or start.seesaws.size > level.par_board().seesaws.size
}

expect all_levels.map(level => level.has_jams) == List.filled(9, false) + List.filled(8, true)
expect Set.of(all_levels.map(level => level.id)).size == all_levels.size

test "a level's reach limits how far apart the ends may be" {
  level = Level { ..all_levels[1], reach: 2 }
  expect level.allows(written(4, "13 24")) and not level.allows(written(4, "14"))
}
