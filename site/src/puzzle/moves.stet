// What the player's gestures do to the board.
import ../music/scale { highest_pitch, lowest_pitch }
import ../music/tile { Tile, ticks_per_beat }
import ./board { Board, Piece, Spot, fits }

part proofs/moves

pub type Direction = earlier | later

// Only a flip may change a tile's notes, and nothing may add a tile or lose one.
spec fn has_same_tiles(board: Board, before: Board) -> Bool {
  board.pieces.size == before.pieces.size
    and every i, was in before.pieces { board.pieces[i].tile == was.tile }
}

// Apart from one, each tile that's on the board is at the height that it had before.
spec fn keeps_heights(board: Board, before: Board, moved: Int) -> Bool {
  every i, piece in board.pieces {
    i == moved or piece.spot is none or piece.spot?.floor == before.pieces.get(i)?.spot?.floor
  }
}

// The beats on which a tile could start in a full board, in order. They're the lengths that some of
// the other tiles add up to, so snapping to them never rules out a finished tune.
pub fn useful_starts(board: Board, index: Int) -> List<Int> {
  require 0 <= index < board.pieces.size

  // However these tiles are flipped and laid to fill the bars, this one starts on one of these
  // beats.
  claim every goal: Board {
    if goal.is_full() and has_same_lengths(goal, board) {
      goal.pieces[index].spot is some(spot) and result.has(spot.beat)
    }
  }

  claim every start in result { 0 <= start <= board.beats - board.pieces[index].tile.beats }

  var totals = Set.of([0])
  for other, piece in board.pieces {
    invariant every total in totals {
      0
        <= total
        <= board.pieces[..other].sum(laid => laid.tile.beats)
          - (if other > index { board.pieces[index].tile.beats } else { 0 })
    }

    invariant every goal: Board {
      if has_same_lengths(goal, board) and goal.pieces[index].spot is some(spot) {
        totals.has(goal.pieces[..other].sum(laid => length_before(laid, spot.beat)))
      }
    }

    if other == index { continue }
    spec known = totals.keys()
    for at, total in totals.keys() {
      invariant every sum in known { totals.has(sum) }
      invariant every sum in known[..at] { totals.has(sum + piece.tile.beats) }

      totals.add(total + piece.tile.beats)
    }
  }

  prove every goal: Board {
    if goal.is_full() and has_same_lengths(goal, board) {
      goal.pieces[index].spot is some(spot)
        and goal.pieces.sum(laid => length_before(laid, spot.beat)) == spot.beat
    }
  } by {
    earlier_tiles_add_up(goal, index)
  }

  totals.keys().sorted()
}

spec fn has_same_lengths(goal: Board, board: Board) -> Bool {
  goal.pieces.size == board.pieces.size
    and every i, piece in board.pieces { goal.pieces[i].tile.beats == piece.tile.beats }
}

// The spot that a tile snaps to, when it's held at a beat and a floor that may be off the board.
pub fn snap(board: Board, index: Int, beat: F64, floor: Int) -> Spot {
  require 0 <= index < board.pieces.size
  spec held = board.pieces[index].tile

  // A drop is never refused, and every height that fits can be had.
  claim fits(held, result, board.beats)
  claim if fits(held, Spot { ..result, floor }, board.beats) { result.floor == floor }

  nearest = useful_starts(board, index).min_by(start => (F64(start) - beat).abs())
  Spot {
    beat: nearest else panic("any tile can start the tune"),
    floor: floor.clamp(lowest_pitch, highest_pitch - board.pieces[index].tile.height),
  }
}

// The other pieces that a tile would land on, if it started on a beat.
fn in_the_way(board: Board, index: Int, beat: Int) -> List<Int> {
  require 0 <= index < board.pieces.size
  spec landing = Piece { tile: board.pieces[index].tile, spot: Spot { beat, floor: 0 } }
  claim every other in result { 0 <= other < board.pieces.size }
  claim every other, piece in board.pieces {
    result.has(other) == (other != index and piece.overlaps(landing))
  }

  landed = Piece { tile: board.pieces[index].tile, spot: Spot { beat, floor: 0 } }
  var found = List<Int>()
  for other, piece in board.pieces {
    if other != index and piece.overlaps(landed) { found.push(other) }
  }

  found
}

// Moves a tile to a spot. If it was already on the board, the tiles that it lands on take the room
// that it left, if they fit there. Otherwise they go to the tray.
pub fn move_to(edit board: Board, index: Int, spot: Spot) {
  require 0 <= index < board.pieces.size
  spec moved = Piece { tile: old board.pieces[index].tile, spot }
  claim has_same_tiles(board, old board)
  claim if fits(moved.tile, spot, board.beats) {
    board.pieces[index] == moved
  } else {
    board == old board
  }

  claim every i, was in old board.pieces {
    i == index or was.overlaps(moved) or board.pieces[i] == was
  }

  claim keeps_heights(board, old board, index)

  before = copy board
  if not board.lay(index, spot) { return }
  vacated = before.pieces[index].spot else return
  for other in in_the_way(before, index, spot.beat) {
    invariant has_same_tiles(board, before) and board.pieces[index] == moved
    invariant keeps_heights(board, before, index)
    invariant every i, was in before.pieces {
      i == index or was.overlaps(moved) or board.pieces[i] == was
    }

    last_start = board.beats - board.pieces[other].tile.beats
    room = List.filled_by(last_start + 1, beat => beat).filter(beat => {
      in_the_way(board, other, beat).is_empty() and in_the_way(before, other, beat).has(index)
    })

    beat = room.min_by(start => (start - vacated.beat).abs()) else continue
    board.lay(other, Spot { ..spot_of(before, other), beat })
  }
}

// Moves a laid tile up or down the scale. At the top or the bottom it stays where it is.
pub fn slide(edit board: Board, index: Int, steps: Int) {
  require 0 <= index < board.pieces.size
  claim has_same_tiles(board, old board)
  claim every i, was in old board.pieces {
    if i == index and was.spot is some(from) and -3 <= from.floor + steps <= 8 - was.tile.height {
      board.pieces[i].spot == Spot { ..from, floor: from.floor + steps }
    } else {
      board.pieces[i] == was
    }
  }

  spot = board.pieces[index].spot else return
  board.lay(index, Spot { ..spot, floor: spot.floor + steps })
}

// Why a laid tile has no room to turn about its first note. One that's too tall has none anywhere.
pub type Obstacle = too_low | too_high | too_tall

// A flip mirrors a tile inside its frame, so the frame has to move this far to put the first note
// back where it was.
fn rise_on_turning(tile: Tile) -> Int { 2 * tile.notes[0].step - tile.height }

// At this height each note is in the sky, and so is its mirror image about the first.
spec fn has_room(tile: Tile, floor: Int) -> Bool {
  every note in tile.notes {
    -3 <= floor + note.step <= 8 and -3 <= floor + 2 * tile.notes[0].step - note.step <= 8
  }
}

// Its notes touch the top and the bottom of its frame, as those of every puzzle's tiles do.
spec fn is_snug(tile: Tile) -> Bool {
  tile.notes.any(note => note.step == 0) and tile.notes.any(note => note.step == tile.height)
}

pub fn obstacle_to_turning(piece: Piece) -> Obstacle? {
  claim if piece.spot is none { result is none }

  // A turn is refused only if a note would leave the sky, and the obstacle says where there's room.
  claim if piece.spot is some(at)
      and -3 <= at.floor <= 8 - piece.tile.height
      and is_snug(piece.tile) {
    match result {
      none => has_room(piece.tile, at.floor)
      some(:too_low) => not has_room(piece.tile, at.floor)
        and any floor in at.floor..=8 { has_room(piece.tile, floor) }
      some(:too_high) => not has_room(piece.tile, at.floor)
        and any floor in -3..at.floor { has_room(piece.tile, floor) }
      some(:too_tall) => every floor: Int { not has_room(piece.tile, floor) }
    }
  }

  spot = piece.spot else return none
  rise = rise_on_turning(piece.tile)
  if piece.tile.height + rise.abs() > highest_pitch - lowest_pitch { return :too_tall }

  // Any other tile has room at the lowest height from which its turned frame stays in the sky.
  prove has_room(piece.tile, max(-3, -3 - rise))

  if spot.floor + rise < lowest_pitch { return :too_low }
  if spot.floor + rise + piece.tile.height > highest_pitch { return :too_high }
  none
}

// Turns a tile upside down, if it has room. One in the tray has no pitch to keep, and always has.
pub fn turn_about_first_note(edit board: Board, index: Int) {
  require 0 <= index < board.pieces.size
  spec was = old board.pieces[index]
  spec has_turned = obstacle_to_turning(was) is none
  claim if has_turned {
    board.pieces[index].tile == was.tile.flipped(:upside_down)
  } else {
    board == old board
  }

  // Each note ends up as far below the first as it was above, so the first stays where it is.
  claim if has_turned and was.spot is some(from) {
    board.pieces[index].spot is some(to) and every i, note in board.pieces[index].tile.notes {
      first = from.floor + was.tile.notes[0].step
      first - (to.floor + note.step) == from.floor + was.tile.notes[i].step - first
        and note.length == was.tile.notes[i].length
    }
  }

  // No other tile changes, and nor do the beats that this one covers.
  claim board.pieces.size == old board.pieces.size
  claim every i, other in old board.pieces { i == index or board.pieces[i] == other }
  claim every beat: Int { board.pieces[index].covers(beat) == was.covers(beat) }

  piece = copy board.pieces[index]
  if obstacle_to_turning(piece) is not none { return }
  board.flip_in_frame(index, :upside_down)
  slide(edit board, index, rise_on_turning(piece.tile))
}

spec fn turned_over(board: Board, index: Int) -> Board {
  require 0 <= index < board.pieces.size

  var after = board
  turn_about_first_note(edit after, index)
  after
}

// A second press always undoes the first, even at the edge of the sky.
pub proof fn turning_twice_restores_the_board(board: Board, index: Int) {
  require 0 <= index < board.pieces.size
  claim turned_over(turned_over(board, index), index) == board
}

// Moves a laid tile to its next useful start, or if that's taken, changes places with its neighbor.
pub fn shift(edit board: Board, index: Int, direction: Direction) {
  require 0 <= index < board.pieces.size
  claim has_same_tiles(board, old board)

  // No tile is knocked off the board, and each keeps its height.
  claim every i, was in old board.pieces { board.pieces[i].spot?.floor == was.spot?.floor }

  spot = board.pieces[index].spot else return
  starts = useful_starts(board, index)
  next = match direction {
    :earlier => starts.last_where(start => start < spot.beat)
    :later => starts.first_where(start => start > spot.beat)
  }

  beat = next else return
  if in_the_way(board, index, beat).is_empty() {
    board.lay(index, Spot { ..spot, beat })
    return
  }

  neighbor = nearest_laid(board, spot.beat, direction) else panic("a tile is in the way")
  match direction {
    :earlier => exchange(edit board, neighbor, index)
    :later => exchange(edit board, index, neighbor)
  }
}

// Of the tiles that start before a beat or after it, the one that starts nearest to it.
fn nearest_laid(board: Board, beat: Int, direction: Direction) -> Int? {
  toward = if direction == :later { 1 } else { -1 }
  indexes = List.filled_by(board.pieces.size, i => i)
  beyond =
    indexes.filter(i => board.pieces[i].spot is some(spot) and (spot.beat - beat) * toward > 0)
  beyond.min_by(i => (start_of(board, i) - beat).abs())
}

fn spot_of(board: Board, index: Int) -> Spot {
  board.pieces[index].spot else panic("only a laid tile has a spot")
}

fn start_of(board: Board, index: Int) -> Int { spot_of(board, index).beat }

// Two neighbors change places, within the stretch that they span.
fn exchange(edit board: Board, left: Int, right: Int) {
  proved require 0 <= left < board.pieces.size and 0 <= right < board.pieces.size
  proved require board.pieces[left].spot is some(first)
    and board.pieces[right].spot is some(second)
    and first.beat < second.beat
    and every piece in board.pieces {
      if piece.spot is some(spot) { not (first.beat < spot.beat < second.beat) }
    }

  claim has_same_tiles(board, old board)
  claim every i, was in old board.pieces { board.pieces[i].spot?.floor == was.spot?.floor }

  (left_spot, right_spot) = (spot_of(board, left), spot_of(board, right))
  end = right_spot.beat + board.pieces[right].tile.beats
  board.lay(right, Spot { ..right_spot, beat: left_spot.beat })
  board.lay(left, Spot { ..left_spot, beat: end - board.pieces[left].tile.beats })
}

// Lays a tile from the tray in the first gap that it fits, or else where it displaces the fewest.
// It carries on from the note before it, if there is one.
pub fn lay_down(edit board: Board, index: Int) {
  require 0 <= index < board.pieces.size
  claim has_same_tiles(board, old board) and board.pieces[index].spot is not none

  roomiest = useful_starts(board, index).min_by(start => in_the_way(board, index, start).size)
  beat = roomiest else panic("any tile can start the tune")
  first_pitch = board.pitch_at(beat * ticks_per_beat - 1) else 2
  floor = first_pitch - board.pieces[index].tile.step_at(0)
  board.lay(index, snap(board, index, F64(beat), floor))
}
