// The board holds a puzzle's tiles, and knows where each one is laid.
import ../music/scale { highest_pitch, lowest_pitch }
import ../music/tile { Flip, Pose, Tile, ticks_per_beat }

// The beat on which a tile starts, counted from 0, and the pitch of its lowest note.
pub data Spot { beat: Int, floor: Int }

// A piece with no spot is in the tray.
pub data Piece { tile: Tile, spot: Spot? = none }

pub fn Piece.covers(self, beat: Int) -> Bool {
  @spot is some(spot) and spot.beat <= beat < spot.beat + @tile.beats
}

pub fn Piece.overlaps(self, other: Piece) -> Bool {
  claim result == any beat: Int { @covers(beat) and other.covers(beat) }

  mine = @spot else return false
  theirs = other.spot else return false

  // If they share any beat, they share the one on which the later of them starts.
  spec later = max(mine.beat, theirs.beat)
  prove if mine.beat < theirs.beat + other.tile.beats and theirs.beat < mine.beat + @tile.beats {
    @covers(later) and other.covers(later)
  }

  mine.beat < theirs.beat + other.tile.beats and theirs.beat < mine.beat + @tile.beats
}

pub fn fits(tile: Tile, spot: Spot, beats: Int) -> Bool {
  0 <= spot.beat <= beats - tile.beats and lowest_pitch <= spot.floor <= highest_pitch - tile.height
}

pub type Board { pub readonly beats: Size, pub readonly pieces: List<Piece> }
  // No tile sticks out of the board.
  claim every piece in @pieces {
    if piece.spot is some(spot) { fits(piece.tile, spot, @beats) }
  }
  // It takes all of the tiles to fill it.
  claim @beats == @pieces.sum(piece => piece.tile.beats)
  // No two tiles sound at once.
  claim every i, a in @pieces {
    every j, b in @pieces { i == j or not a.overlaps(b) }
  }

// The tiles start in the tray, and it takes all of them to fill the board.
pub fn Board.new(tiles: [Tile]) -> Board {
  claim result.pieces == tiles.map(tile => Piece { tile })

  Board { beats: tiles.sum(tile => Int(tile.beats)), pieces: tiles.map(tile => Piece { tile }) }
}

// Lays a tile, and sends any that were in its way to the tray. Returns false, and changes nothing,
// if it would stick out.
pub fn Board.lay(edit self, index: Int, spot: Spot) -> ignorable Bool {
  require 0 <= index < @pieces.size
  spec laid_piece = Piece { tile: old @pieces[index].tile, spot }
  claim result == fits(laid_piece.tile, spot, @beats)
  claim @beats == old @beats and @pieces.size == old @pieces.size
  claim if result { @pieces[index] == laid_piece } else { identical(self, old self) }
  claim every i, was in old @pieces {
    if result and i != index {
      @pieces[i] == if was.overlaps(laid_piece) { Piece { tile: was.tile } } else { was }
    }
  }

  if not fits(@pieces[index].tile, spot, @beats) { return false }
  laid = Piece { tile: @pieces[index].tile, spot }
  @pieces =
    @pieces.map(piece => if piece.overlaps(laid) { Piece { tile: piece.tile } } else { piece })
  @pieces[index] = laid
  true
}

pub fn Board.take_back(edit self, index: Int) {
  require 0 <= index < @pieces.size
  claim every i, was in old @pieces {
    @pieces[i] == if i == index { Piece { tile: was.tile } } else { was }
  }

  @pieces[index].spot = none
}

// Flips a tile and leaves its frame where it is.
pub fn Board.flip_in_frame(edit self, index: Int, flip: Flip) {
  require 0 <= index < @pieces.size
  claim @pieces[index].tile == (old @pieces[index].tile).flipped(flip)
  claim every i, was in old @pieces {
    @pieces[i].spot == was.spot and (i == index or @pieces[i] == was)
  }

  @pieces[index].tile = @pieces[index].tile.flipped(flip)
}

pub fn Board.set_pose(edit self, index: Int, pose: Pose) {
  require 0 <= index < @pieces.size
  claim every i, was in old @pieces {
    @pieces[i] == if i == index { Piece { ..was, tile: was.tile.in_pose(pose) } } else { was }
  }

  @pieces[index].tile = @pieces[index].tile.in_pose(pose)
}

spec fn after_flip(board: Board, index: Int, flip: Flip) -> Board {
  require 0 <= index < board.pieces.size

  var after = board
  after.flip_in_frame(index, flip)
  after
}

// `moves.turn_about_first_note` has a proof like this of its own.
pub proof fn flipping_twice_restores_the_board(board: Board, index: Int, flip: Flip) {
  require 0 <= index < board.pieces.size
  claim after_flip(after_flip(board, index, flip), index, flip) == board
}

pub spec fn Board.is_full(self) -> Bool {
  every beat in 0..@beats {
    any piece in @pieces { piece.covers(beat) }
  }
}

// The index of the piece that's laid over a beat.
pub fn Board.piece_at(self, beat: Int) -> Int? {
  claim every i, piece in @pieces { piece.covers(beat) == (result == i) }

  @pieces.find_where(piece => piece.covers(beat))
}

// The pitch of the melody at a tick, or none where there's a gap.
pub fn Board.pitch_at(self, tick: Int) -> Int? {
  spec beat = tick.floor_div(ticks_per_beat)
  claim (result is none) == every piece in @pieces { not piece.covers(beat) }
  claim every piece in @pieces {
    if piece.covers(beat) and piece.spot is some(spot) {
      result == spot.floor + piece.tile.step_at(tick - spot.beat * ticks_per_beat)
    }
  }

  // Whatever sounds is within the bars and within the sky.
  claim if result is some(pitch) { 0 <= tick < 2 * @beats and -3 <= pitch <= 8 }

  piece = @pieces[try @piece_at(tick.floor_div(ticks_per_beat))]
  spot = try piece.spot
  spot.floor + piece.tile.step_at(tick - spot.beat * ticks_per_beat)
}

// A note of the melody, where it's heard.
pub data LaidNote { tick: Int, pitch: Int, length: Int }

pub spec fn LaidNote.is_sounding(self, tick: Int) -> Bool { @tick <= tick < @tick + @length }

pub fn Piece.melody(self) -> List<LaidNote> {
  // A laid tile is heard note for note, so a repeated note is never tied or a long one split.
  claim result.size == if @spot is none { 0 } else { @tile.notes.size }
  claim every i, heard in result {
    @spot is some(spot)
      and heard.tick == 2 * spot.beat + @tile.notes[..i].sum(earlier => earlier.length)
      and heard.pitch == spot.floor + @tile.notes[i].step
      and heard.length == @tile.notes[i].length
  }

  // Its notes stay inside its beats, and come one at a time.
  claim every heard in result {
    @spot is some(spot)
      and 2 * spot.beat <= heard.tick
      and heard.tick + heard.length <= 2 * (spot.beat + @tile.beats)
  }

  claim every later in 0..result.size {
    every earlier in 0..later {
      result[earlier].tick + result[earlier].length <= result[later].tick
    }
  }

  spot = @spot else return []
  var notes = List<LaidNote>(), tick = spot.beat * ticks_per_beat
  for note in @tile.notes {
    notes.push(LaidNote { tick, pitch: spot.floor + note.step, length: note.length })
    tick += note.length
  }

  notes
}

// The tune that's heard, collected and starred. The rules go by `pitch_at`, and these claims say
// that the two are the same tune.
pub fn Board.melody(self) -> List<LaidNote> {
  // For as long as a note is heard, its pitch is the one that's judged.
  claim every note in result {
    every tick: Int {
      if note.is_sounding(tick) { @pitch_at(tick) == note.pitch }
    }
  }

  // Nothing is judged that isn't heard.
  claim every tick: Int {
    if @pitch_at(tick) is not none {
      any note in result { note.is_sounding(tick) }
    }
  }

  // The notes are the tiles' own, and each has ended before the next begins.
  claim is_permutation(result, @pieces.flat_map(piece => piece.melody()))
  claim every note in result { note.length >= 1 }
  claim every later in 0..result.size {
    every earlier in 0..later {
      result[earlier].tick + result[earlier].length <= result[later].tick
    }
  }

  notes = @pieces.flat_map(piece => piece.melody())
  proof notes_are_apart(@pieces)
  prove every i, a in notes {
    every j, b in notes { i == j or a.is_apart_from(b) }
  }

  notes.sorted_by(note => note.tick)
}

spec fn LaidNote.is_apart_from(self, other: LaidNote) -> Bool {
  @tick + @length <= other.tick or other.tick + other.length <= @tick
}

// A tile's notes stay inside its beats, so tiles that don't overlap have notes that don't.
proof fn notes_are_apart(pieces: [Piece]) {
  require every piece in pieces { piece.melody() returns _ }
  require every i, a in pieces {
    every j, b in pieces { i == j or not a.overlaps(b) }
  }

  spec notes = pieces.flat_map(piece => piece.melody())
  claim every i, a in notes {
    every j, b in notes { i == j or a.is_apart_from(b) }
  }

  if pieces.last() is some(last) {
    rest = pieces[..pieces.size - 1]
    notes_are_apart(rest)

    prove every a in rest.flat_map(piece => piece.melody()) {
      every b in last.melody() { a.is_apart_from(b) }
    }
  }
}
