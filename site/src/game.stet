// The puzzle that's being played, and every change that the player can make to it.
import storage
import extra/undo
import widgets/toasts
import ./catalog/catalog { Place }
import ./puzzle/board { Board, Piece, Spot }
import ./puzzle/flips
import ./puzzle/layout
import ./puzzle/moves { Direction }
import ./puzzle/notebook { Notebook }
import ./puzzle/placing { Placing }
import ./puzzle/rules
import ./puzzle/salvage { read_save }

// Only `:unsent` outlasts a browser that's killed. Some players' saves are in the default area, and
// stand in until their next change.
live older_save = storage.slot("turn-the-tune-over", Notebook {}, from_text: read_save)

live saved =
  storage.slot("turn-the-tune-over", @older_save.value, from_text: read_save, area: :unsent)

pub live notes: Notebook = @saved.value

live is_save_damaged =
  @notes.was_damaged or @saved.is_unreadable or (@saved.found is none and @older_save.is_unreadable)

task report_damage {
  run while @is_save_damaged

  toasts.show("Some of your saved progress couldn't be read.", kind: :warning, duration: 0s)
}

// Each tab has a board of its own, so another tab's play never moves a tile under the player's
// hand.
pub var place = catalog.find(@notes.last_played) else Place.twelve(0)
var settled = @notes.working_board(catalog.at(@place))
pub var history = undo.History<Board>.new()

// The tile that the tools act on.
pub var selected = 0

// The selected tile may be in the middle of a drag, over a spot on the board or away from it.
// `draft` is the board that it was lifted from, with any changes that were made in midair.
data Drag { draft: Board, over: Spot? = none }
var drag: Drag? = none

// A drag shows what dropping would do, but changes nothing until the drop.
pub live board = if @drag is some(held) { held.dropped(@selected) } else { @settled }
pub live is_dragging = @drag is not none

pub live puzzle = catalog.at(@place)
pub live rulebook = @puzzle.rulebook()
pub live complaints = rules.complaints(@rulebook, @board)
pub live is_accepted = rules.is_accepted(@rulebook, @board)
pub live selected_piece: Piece = @board.pieces[@selected]

pub live dealt = @puzzle.empty_board()
pub live has_par = @puzzle.star_for is :par(_)
pub live flip_count = flips.count(@dealt, @board)

// Whatever the player does, the board holds this puzzle's tiles, and would come back from a save.
tested claim layout.read_board(@puzzle, layout.of(@settled)) == @settled

fn Drag.dropped(self, index: Int) -> Board {
  var shown = @draft
  match @over {
    some(spot) => moves.move_to(edit shown, index, spot)
    none => shown.take_back(index)
  }

  shown
}

// Flipped tiles are pointed out only where they count.
pub fn shows_flipped(index: Int) -> Bool { @has_par and flips.is_flipped(@dealt, @board, index) }

pub fn select(index: Int) {
  if not @is_dragging { @selected = index }
}

pub fn select_at(beat: Int) { select(@board.piece_at(beat) else return) }

// Makes a change as one step that can be undone. In midair, it becomes part of the drop's step.
fn change(make: fn(edit Board)) {
  if edit @drag is some(held) {
    make(edit held.draft)
    return
  }

  var next = @settled
  make(edit next)
  if next == @settled { return }
  @history.record(@settled)
  @settled = next
  save()
}

fn save() {
  (played, arranged) = (copy @puzzle, copy @settled)
  @saved.change(it => it.write_down(played, arranged))
}

pub fn open(chosen: Place) {
  if chosen == @place { return }
  @drag = none
  @selected = 0
  @place = chosen
  @settled = @notes.working_board(@puzzle)
  @history.clear()
  save()
}

pub fn flip_backward() { change(next => next.flip_in_frame(@selected, :backward)) }

// Fails with an Obstacle, and changes nothing, if the tile has no room.
pub fn turn_upside_down() {
  if @is_dragging {
    // A tile in midair has no place to keep.
    change(next => next.flip_in_frame(@selected, :upside_down))
  } else if moves.obstacle_to_turning(@selected_piece) is some(obstacle) {
    fail obstacle
  } else {
    change(next => moves.turn_about_first_note(edit next, @selected))
  }
}

pub fn slide(steps: Int) { change(next => moves.slide(edit next, @selected, steps)) }

pub fn shift(direction: Direction) { change(next => moves.shift(edit next, @selected, direction)) }

pub fn lay_down() { change(next => moves.lay_down(edit next, @selected)) }

pub fn lay_at(spot: Spot) { change(next => moves.move_to(edit next, @selected, spot)) }

pub fn take_back() { change(next => next.take_back(@selected)) }

pub fn clear() {
  change(next => for index in 0..next.pieces.size { next.take_back(index) })
}

pub fn replace_board(arranged: Board) { change(next => next = arranged) }

pub fn follow(hint: Placing) {
  select(hint.index)
  change(next => hint.apply(edit next))
}

pub fn step_back() {
  if @history.undo(edit @settled) { save() }
}

pub fn step_forward() {
  if @history.redo(edit @settled) { save() }
}

pub fn pick_up(index: Int) {
  @selected = index
  @drag = Drag { draft: @settled }
}

pub fn carry_to(spot: Spot?) {
  if edit @drag is some(held) { held.over = spot }
}

pub fn drop() {
  held = @drag.take() else return
  replace_board(held.dropped(@selected))
}

pub fn cancel_drag() { @drag = none }
