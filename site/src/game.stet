// The puzzle that's being played.
import ./puzzle/catalog
import ./puzzle/rules

pub var puzzle_index = 0
pub var board = catalog.puzzles[0].opening_board()

pub live puzzle = catalog.puzzles[@puzzle_index]
pub live rulebook = @puzzle.rulebook()
