// Turns drags and taps into spots on the board.
import page
import extra/sortable/dragging { Point }
import ./game
import ./music/scale { highest_pitch }
import ./player
import ./puzzle/board { Spot }
import ./puzzle/moves
import ./views/geometry { rows }

// Where a tile was taken hold of, as fractions of its width and its height.
const middle = Point { x: 0.5, y: 0.5 }
var grip = middle

live drag = dragging.drag<Int>(
  on.lift: lift(value),
  on.follow: follow(),
  on.drop: drop(),
  on.cancel: game.cancel_drag(),
)

pub live pointer: Point = @drag.pointer

pub fn press(index: Int, event: PointerEvent) {
  if @drag.begin(index, event.handle, on_handle: true) {
    @grip = Point { x: event.x / max(event.width, 1.0), y: event.y / max(event.height, 1.0) }
  }
}

pub fn tap_tile(index: Int) {
  game.select(index)
  player.audition()
}

pub fn abandon_drag() {
  @drag.stop()
  game.cancel_drag()
}

// A tap on the sky lays the selected tile there, if it's waiting in the tray.
pub fn tap_sky(event: PointerEvent) {
  if game.selected_piece.spot is not none { return }
  game.lay_at(spot_under(Point { x: event.client_x, y: event.client_y }, middle) else return)
  player.answer_change()
}

fn lift(index: Int) {
  game.pick_up(index)
  follow()
}

// The tile is heard in each new place that it's carried to.
fn follow() {
  before = copy game.selected_piece.spot
  game.carry_to(spot_under(@drag.pointer, @grip))
  if game.selected_piece.spot is some(spot) and spot != before { player.audition() }
}

fn drop() {
  game.drop()
  if game.is_accepted { player.answer_change() }
}

// Where the selected tile would land. Anywhere below the board counts as the tray.
fn spot_under(point: Point, held_by: Point) -> Spot? {
  (sky, stage) = (try page.rect("#sky"), try page.rect("#stage"))
  if point.y > stage.y + stage.height { return none }
  held = game.selected_piece.tile
  beat = (point.x - sky.x) / sky.width * F64(game.board.beats) - held_by.x * F64(held.beats)
  top_row = (point.y - sky.y) / sky.height * F64(rows) - held_by.y * F64(held.height + 1)
  floor = highest_pitch - held.height - top_row.round().to_int_clamped(-rows, rows)
  moves.snap(game.board, game.selected, beat, floor)
}
