import ../music/notation
import ./board { Board, Spot }

// A board with these tiles in its tray.
pub fn tray_of(phrases: [Str]) -> Board {
  Board(phrases.map(written => (notation.read_phrase(written) else panic("bad phrase")).tile))
}

// A board with these tiles laid in order, at the pitches where they're written.
pub fn laid_out(phrases: [Str]) -> Board {
  var laid = tray_of(phrases), beat = 0
  for index, written in phrases {
    phrase = notation.read_phrase(written) else panic("bad phrase")
    laid.lay(index, Spot { beat, floor: phrase.floor })
    beat += phrase.tile.beats
  }

  laid
}

// The beat on which each tile starts, or -1 for one that's in the tray.
pub fn starts(laid: Board) -> List<Int> { laid.pieces.map(piece => piece.spot?.beat else -1) }
