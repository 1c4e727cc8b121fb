// A tile is a short melody that can be flipped backward or upside down.

// Time is counted in ticks, and the shortest note lasts for one.
pub const ticks_per_beat = 2

// `step` counts steps of the scale, up from the tile's lowest note. `length` is in ticks.
pub data Note { step: Size, length: Size } where length >= 1

pub type Flip = backward | upside_down

// How a tile has been flipped since it was cut.
pub data Pose { is_backward: Bool = false, is_upside_down: Bool = false }

pub const every_pose: List<Pose> = [
  Pose {},
  Pose { is_backward: true },
  Pose { is_upside_down: true },
  Pose { is_backward: true, is_upside_down: true },
]

// The notes fill a frame that's `beats` wide and `height` steps high. A flip turns them over inside
// that frame, and keeps its size. On the board, Upside down moves the frame too, and so it may find
// no room.
pub type Tile {
  pub readonly notes: List<Note>,
  pub readonly beats: Size,
  pub readonly height: Size,
  pub readonly pose: Pose,
}
  claim @beats >= 1
  claim @notes.sum(note => note.length) == @beats * ticks_per_beat
  claim every note in @notes { note.step <= @height }

// Returns none unless the notes last for a whole number of beats.
pub fn Tile.of(notes: [Note]) -> Tile? {
  spec length = notes.sum(note => note.length)
  claim (result is none) == (length == 0 or length % 2 != 0)
  claim if result is some(tile) { tile.notes == notes and tile.pose == Pose {} }

  // A taller frame would keep the tile from the top of the sky, and lift it when it's flipped.
  claim if result is some(tile) { notes.any(note => note.step == tile.height) }

  ticks = notes.sum(note => Int(note.length))
  if ticks == 0 or ticks % ticks_per_beat != 0 { return none }
  height = try notes.map(note => note.step).max()
  Tile { notes, beats: ticks / ticks_per_beat, height, pose: Pose {} }
}

pub fn Tile.flipped(self, flip: Flip) -> Tile {
  spec last = @notes.size - 1
  claim result.beats == @beats and result.height == @height and result.notes.size == @notes.size
  claim every i, note in result.notes {
    match flip {
      :backward => note == @notes[last - i]
      :upside_down => note.step + @notes[i].step == @height and note.length == @notes[i].length
    }
  }

  match flip {
    :backward => Tile {
      ..self,
      notes: @notes.reversed(),
      pose: Pose { ..@pose, is_backward: not @pose.is_backward },
    }
    :upside_down => Tile {
      ..self,
      notes: @notes.map(note => Note { ..note, step: @height - note.step }),
      pose: Pose { ..@pose, is_upside_down: not @pose.is_upside_down },
    }
  }
}

pub proof fn flipping_twice_restores(tile: Tile, flip: Flip) {
  claim tile.flipped(flip).flipped(flip) == tile
}

pub proof fn flips_work_in_either_order(tile: Tile) {
  claim tile.flipped(:backward).flipped(:upside_down)
    == tile.flipped(:upside_down).flipped(:backward)
}

// A board is saved as its tiles' poses, so a pose has to say all that flipping has done.
pub proof fn a_pose_settles_the_notes(dealt: Tile, pose: Pose, flip: Flip) {
  spec posed = dealt.in_pose(pose)
  claim dealt.in_pose(dealt.pose) == dealt
  claim dealt.in_pose(posed.flipped(flip).pose) == posed.flipped(flip)
}

// Its notes are the other tile's, flipped in whichever ways their poses differ.
pub spec fn Tile.is_pose_of(self, other: Tile) -> Bool {
  is_backward = @pose.is_backward != other.pose.is_backward
  is_upside_down = @pose.is_upside_down != other.pose.is_upside_down
  @beats == other.beats
    and @height == other.height
    and @notes.size == other.notes.size
    and every i, note in @notes {
      was = other.notes[if is_backward { @notes.size - 1 - i } else { i }]
      note.length == was.length
        and note.step == if is_upside_down { @height - was.step } else { was.step }
    }
}

pub fn Tile.in_pose(self, pose: Pose) -> Tile {
  claim result.pose == pose and result.beats == @beats and result.height == @height
  claim result.is_pose_of(self)

  var tile = self
  if pose.is_backward != @pose.is_backward { tile = tile.flipped(:backward) }
  if pose.is_upside_down != @pose.is_upside_down { tile = tile.flipped(:upside_down) }
  tile
}

// The step of the note that's sounding at a tick, counted from the tile's start.
pub fn Tile.step_at(self, tick: Int) -> Size {
  require 0 <= tick < @beats * ticks_per_beat
  claim any i, note in @notes {
    note.step == result and 0 <= tick - @notes[..i].sum(earlier => earlier.length) < note.length
  }

  claim every i, note in @notes {
    if 0 <= tick - @notes[..i].sum(earlier => earlier.length) < note.length { result == note.step }
  }

  var end = 0
  for i, note in @notes {
    invariant end == @notes[..i].sum(earlier => earlier.length) and end <= tick

    end += note.length
    if tick < end { return note.step }
  }

  panic("a tile's notes fill its beats")
}
