// What Inspect shows. It's all derived from the board on the bench, so it's never out of date.
import ./census { Counts, counts_by_row }
import ./workshop

pub var is_on = false

pub live counts: List<Counts> = if @is_on {
  counts_by_row(workshop.board, workshop.level.has_jams)
} else {
  []
}

pub fn toggle() { @is_on = not @is_on }
