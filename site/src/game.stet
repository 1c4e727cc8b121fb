// The puzzle that's being played, and every change that the player can make to it.
import extra/undo
import ./music/tile { Flip }
import ./puzzle/board { Board, Piece }
import ./puzzle/catalog
import ./puzzle/moves { Direction }
import ./puzzle/rules

pub var puzzle_index = 0
pub var board = catalog.puzzles[0].opening_board()
pub var history = undo.History<Board>.new()

// The tile that the tools act on.
pub var selected = 0

pub live puzzle = catalog.puzzles[@puzzle_index]
pub live rulebook = @puzzle.rulebook()
pub live complaints = rules.complaints(@rulebook, @board)
pub live selected_piece: Piece = @board.pieces[@selected]

pub fn select(index: Int) { @selected = index }

pub fn select_at(beat: Int) { @selected = @board.piece_at(beat) else return }

// Makes a change as one step that can be undone.
fn change(make: fn(edit Board)) {
  var next = @board
  make(edit next)
  if next == @board { return }
  @history.record(@board)
  @board = next
}

pub fn flip(how: Flip) { change(next => next.flip(@selected, how)) }

pub fn slide(steps: Int) { change(next => moves.slide(edit next, @selected, steps)) }

pub fn shift(direction: Direction) { change(next => moves.shift(edit next, @selected, direction)) }

pub fn lay_down() { change(next => moves.lay_down(edit next, @selected)) }

pub fn take_back() { change(next => next.take_back(@selected)) }

pub fn clear() {
  change(next => for index in 0..next.pieces.size { next.take_back(index) })
}

pub fn step_back() { @history.undo(edit @board) }

pub fn step_forward() { @history.redo(edit @board) }
