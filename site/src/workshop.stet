// The level that's open, and the board that's being built for it.
import ./layout { Layout }
import ./levels { all_levels }
import ./score { cost_of }

pub var level_index = 0

pub live level = all_levels[@level_index]
pub live par = cost_of(@level.par_board())
pub live board = @level.starting_board()
pub live layout = Layout(@board, max(@par.rows, 4))
