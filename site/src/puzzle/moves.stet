// What the player's gestures do to the board.
import ../music/scale { highest_pitch, lowest_pitch }
import ../music/tile { ticks_per_beat }
import ./board { Board, Piece, Spot }

pub type Direction = earlier | later

// The beats on which a tile could start in a full board, in order. They're the lengths that some of
// the other tiles add up to, so snapping to them never rules out a finished tune.
pub fn useful_starts(board: Board, index: Int) -> List<Int> {
  var totals = Set.of([0])
  for other, piece in board.pieces {
    if other == index { continue }
    for total in totals.keys() { totals.add(total + piece.tile.beats) }
  }

  totals.keys().sorted()
}

// The spot that a tile snaps to, when it's held at a beat and a floor that may be off the board.
pub fn snap(board: Board, index: Int, beat: F64, floor: Int) -> Spot {
  nearest = useful_starts(board, index).min_by(start => (F64(start) - beat).abs())
  Spot {
    beat: nearest else panic("any tile can start the tune"),
    floor: floor.clamp(lowest_pitch, highest_pitch - board.pieces[index].tile.height),
  }
}

// The other pieces that a tile would land on, if it started on a beat.
fn in_the_way(board: Board, index: Int, beat: Int) -> List<Int> {
  landed = Piece { tile: board.pieces[index].tile, spot: Spot { beat, floor: 0 } }
  var found = List<Int>()
  for other, piece in board.pieces {
    if other != index and piece.overlaps(landed) { found.push(other) }
  }

  found
}

// Moves a tile to a spot. If it was already on the board, the tiles that it lands on take the room
// that it left, if they fit there. Otherwise they go to the tray.
pub fn move_to(edit board: Board, index: Int, spot: Spot) {
  before = copy board
  if not board.lay(index, spot) { return }
  vacated = before.pieces[index].spot else return
  for other in in_the_way(before, index, spot.beat) {
    last_start = board.beats - board.pieces[other].tile.beats
    room = List.filled_by(last_start + 1, beat => beat).filter(beat => {
      in_the_way(board, other, beat).is_empty() and in_the_way(before, other, beat).has(index)
    })

    beat = room.min_by(start => (start - vacated.beat).abs()) else continue
    board.lay(other, Spot { ..spot_of(before, other), beat })
  }
}

// Moves a laid tile up or down the scale. At the top or the bottom it stays where it is.
pub fn slide(edit board: Board, index: Int, steps: Int) {
  spot = board.pieces[index].spot else return
  board.lay(index, Spot { ..spot, floor: spot.floor + steps })
}

// Moves a laid tile to its next useful start, or changes places with the tile that's in the way.
pub fn shift(edit board: Board, index: Int, direction: Direction) {
  spot = board.pieces[index].spot else return
  starts = useful_starts(board, index)
  next = match direction {
    :earlier => starts.last_where(start => start < spot.beat)
    :later => starts.first_where(start => start > spot.beat)
  }

  beat = next else return
  blockers = in_the_way(board, index, beat)
  if blockers.min_by(other => (start_of(board, other) - spot.beat).abs()) is some(neighbor) {
    match direction {
      :earlier => exchange(edit board, neighbor, index)
      :later => exchange(edit board, index, neighbor)
    }
  } else {
    board.lay(index, Spot { ..spot, beat })
  }
}

fn spot_of(board: Board, index: Int) -> Spot {
  board.pieces[index].spot else panic("only a laid tile has a spot")
}

fn start_of(board: Board, index: Int) -> Int { spot_of(board, index).beat }

// Two neighbors change places, within the stretch that they span.
fn exchange(edit board: Board, left: Int, right: Int) {
  (left_spot, right_spot) = (spot_of(board, left), spot_of(board, right))
  end = right_spot.beat + board.pieces[right].tile.beats
  board.lay(right, Spot { ..right_spot, beat: left_spot.beat })
  board.lay(left, Spot { ..left_spot, beat: end - board.pieces[left].tile.beats })
}

// Lays a tile from the tray in the first gap that it fits, or else where it displaces the fewest.
// It carries on from the note before it, if there is one.
pub fn lay_down(edit board: Board, index: Int) {
  roomiest = useful_starts(board, index).min_by(start => in_the_way(board, index, start).size)
  beat = roomiest else panic("any tile can start the tune")
  first_pitch = board.pitch_at(beat * ticks_per_beat - 1) else 2
  floor = first_pitch - board.pieces[index].tile.step_at(0)
  board.lay(index, snap(board, index, F64(beat), floor))
}
