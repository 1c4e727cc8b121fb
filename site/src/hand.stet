// Turns drags and taps into spots on the board.
import page
import extra/sortable/dragging { Point }
import ./game
import ./music/scale { highest_pitch }
import ./player
import ./puzzle/board { Spot }
import ./puzzle/moves
import ./views/geometry { rows }

// Where a tile was taken hold of, as fractions of its width and its height.
const middle = Point { x: 0.5, y: 0.5 }
var grip = middle

// The beat that it was lifted from, unless that was from the tray.
var lifted_from: Int? = none

// A press on a tile that slips over its edge ends in a click on the sky, which isn't a tap there.
var was_tile_pressed = false

live drag = dragging.drag<Int>(
  on.lift: lift(value),
  on.follow: follow(),
  on.drop: drop(),
  on.cancel: game.cancel_drag(),
)

// A laid tile's outline only selects. A press that slips on it is still followed, since a browser
// sends no click for a finger that has moved far.
var slipped_outline: Int? = none
live slip = dragging.drag<Int>(on.lift: @slipped_outline = value, on.drop: end_slip())

pub live pointer: Point = @drag.pointer

pub fn press(index: Int, event: PointerEvent) {
  @was_tile_pressed = true
  if @drag.begin(index, event.handle, on_handle: true) {
    @grip = Point { x: event.x / max(event.width, 1.0), y: event.y / max(event.height, 1.0) }
  }
}

pub fn press_in_tray(index: Int, event: PointerEvent) {
  @slipped_outline = none
  if game.board.pieces[index].spot is none {
    press(index, event)
  } else {
    @slip.begin(index, event.handle, on_handle: true)
  }
}

// A slip may end in a click too, which would play the tile again. A key's click has no count.
pub fn click_in_tray(index: Int, event: PointerEvent) {
  if @slipped_outline != index or event.click_count == 0 { tap_tile(index) }
}

pub fn tap_tile(index: Int) {
  game.select(index)
  player.audition()
}

pub fn abandon_drag() {
  @drag.stop()
  @slip.stop()
  game.cancel_drag()
}

pub fn press_sky() { @was_tile_pressed = false }

// A tap on the sky lays the selected tile there, if it's waiting in the tray.
pub fn tap_sky(event: PointerEvent) {
  if @was_tile_pressed or game.selected_piece.spot is not none { return }
  game.lay_at(spot_under(Point { x: event.client_x, y: event.client_y }, middle) else return)
  player.answer_change()
}

fn lift(index: Int) {
  @lifted_from = game.board.pieces[index].spot?.beat
  game.pick_up(index)
  follow()
}

// The tile is heard in each new place that it's carried to.
fn follow() {
  before = copy game.selected_piece.spot
  game.carry_to(spot_under(@drag.pointer, @grip, from: @lifted_from))
  if game.selected_piece.spot is some(spot) and spot != before { player.audition() }
}

fn drop() {
  game.drop()
  if game.is_accepted { player.answer_change() }
}

fn end_slip() {
  index = @slipped_outline else return
  outline = page.rect("#slot-{index}") else return
  (x, y) = (@slip.pointer.x - outline.x, @slip.pointer.y - outline.y)
  is_over_it = 0.0 <= x <= outline.width and 0.0 <= y <= outline.height
  if is_over_it { tap_tile(index) } else { @slipped_outline = none }
}

// Where the selected tile would land. Anywhere below the board counts as the tray.
fn spot_under(point: Point, held_by: Point, from: Int? = none) -> Spot? {
  (sky, stage) = (try page.rect("#sky"), try page.rect("#stage"))
  if point.y > stage.y + stage.height { return none }
  held = game.selected_piece.tile
  beat = (point.x - sky.x) / sky.width * F64(game.board.beats) - held_by.x * F64(held.beats)
  top_row = (point.y - sky.y) / sky.height * F64(rows) - held_by.y * F64(held.height + 1)
  floor = highest_pitch - held.height - top_row.round().to_int_clamped(-rows, rows)
  snapped = moves.snap(game.board, game.selected, beat, floor)

  // A tile that was pushed aside may lie on a beat that it doesn't snap to. A slip leaves it there.
  if from is some(start) and (beat - F64(start)).abs() < 0.5 {
    return Spot { ..snapped, beat: start }
  }

  snapped
}
