import random
import ../music/notation
import ../music/tile { every_pose }
import ./board { Board, Spot }
import ./puzzle { Puzzle }

// A board with these tiles in its tray.
pub fn tray_of(phrases: [Str]) -> Board {
  Board(phrases.map(written => (notation.read_phrase(written) else panic("bad phrase")).tile))
}

// A board with these tiles laid in order, at the pitches where they're written.
pub fn laid_out(phrases: [Str]) -> Board {
  var laid = tray_of(phrases), beat = 0
  for index, written in phrases {
    phrase = notation.read_phrase(written) else panic("bad phrase")
    laid.lay(index, Spot { beat, floor: phrase.floor })
    beat += phrase.tile.beats
  }

  laid
}

// The beat on which each tile starts, or -1 for one that's in the tray.
pub fn starts(laid: Board) -> List<Int> { laid.pieces.map(piece => piece.spot?.beat else -1) }

// A puzzle's tiles in any order, pose and height. They fill the board, but for `gaps` of them,
// which are left in the tray.
pub fn jumbled(played: Puzzle, seed: u64, gaps: Int = 0) -> Board {
  var rng = random.new(seed), laid = played.empty_board(), beat = 0
  var order = List.filled_by(laid.pieces.size, i => i)
  rng.shuffle(edit order)
  for index in order {
    laid.set_pose(index, every_pose[rng.below(4)])
    laid.lay(index, Spot { beat, floor: rng.below(12 - laid.pieces[index].tile.height) - 3 })
    beat += laid.pieces[index].tile.beats
  }

  rng.shuffle(edit order)
  for index in order[..gaps] { laid.take_back(index) }
  laid
}
