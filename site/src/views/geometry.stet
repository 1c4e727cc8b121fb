// Where things are drawn. A drawing is one unit wide for each tick, and one high for each pitch.
import ../music/scale { highest_pitch, lowest_pitch }
import ../music/tile { Tile, ticks_per_beat }

pub const rows = highest_pitch - lowest_pitch + 1

// The middle of a tick's column.
pub fn x_of(tick: Int) -> F64 { F64(tick) + 0.5 }

// The middle of a pitch's row in the sky.
pub fn y_of(pitch: Int) -> F64 { F64(highest_pitch - pitch) + 0.5 }

pub fn percent(part: F64, whole: Int) -> F64 { part * 100.0 / F64(whole) }

// The level stretch of a ridge that stands for one note.
pub data Ledge { left: F64, right: F64, y: F64 }

// These are measured from the top left corner of the tile.
pub fn ledges(drawn: Tile) -> List<Ledge> {
  var found = List<Ledge>(), tick = 0
  for note in drawn.notes {
    y = F64(drawn.height - note.step) + 0.5
    found.push(Ledge { left: x_of(tick), right: x_of(tick + note.length - 1), y })
    tick += note.length
  }

  found
}

// An SVG path along a tile's notes, from one edge to the other.
pub fn crest(drawn: Tile) -> Text {
  all = ledges(drawn)
  stretches = all.map(ledge => "L{ledge.left} {ledge.y}H{ledge.right}").join("")
  "M0 {all[0].y}{stretches}H{drawn.beats * ticks_per_beat}"
}

// An SVG path round all that's under the crest.
pub fn slope(drawn: Tile) -> Text { "{crest(drawn)}V{drawn.height + 1}H0Z" }
