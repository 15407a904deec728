import ./model { any_board }
import ./notation { written }

test "every seesaw is drawn, and covers no other seesaw or peg" (picks: List<(Row, Lane, Lane)>) {
  // Few rows make for crowded ones.
  board = any_board(8, picks.map(((row, a, b)) => (Row(row % 3), a, b)))
  layout = Layout(board, 0, has_notes: each(false, true))
  expect layout.bands.sum(band => band.planks.size) == board.seesaws.size
  for band in layout.bands {
    for plank in band.planks {
      expect plank.seesaw.row == band.row and band.top < plank.y < band.bottom
      for lane in plank.seesaw.left..=plank.seesaw.right {
        expect band.planks.all(
          other => other == plank or other.y != plank.y or not other.seesaw.touches(lane)
        )
        expect band.peg_y != plank.y or band.pegs.all(peg => peg.lane != lane)
      }
    }
  }
}

expect Layout(written(2, "12 / 12"), 0).bands.size == 3
expect Layout(written(2, "12 / 12"), 5).bands.size == 5
expect Layout(written(2, "/".repeat(19) + "12"), 0).bands.size == 20

test "a point off the board goes to the nearest lane and row" {
  layout = Layout(Board(4), 3)
  expect [-50.0, lane_x(2) + 31.0, 900.0].map(x => layout.lane_nearest(x)) == [0, 2, 3]
  expect [-50.0, layout.bands[1].peg_y, 900.0].map(y => layout.row_nearest(y)) == [0, 1, 2]
}
