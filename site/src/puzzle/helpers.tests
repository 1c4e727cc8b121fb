import random
import ../music/notation
import ../music/tile { every_pose }
import ../trails/atlas
import ../trails/trail { Trail }
import ./board { Board, Spot }
import ./notebook { Notebook }
import ./par
import ./puzzle { Puzzle }

// A board with these tiles in its tray.
pub fn tray_of(phrases: [Str]) -> Board {
  Board(phrases.map(written => (notation.read_phrase(written) else panic("bad phrase")).tile))
}

// A board with these tiles laid in order, at the pitches where they're written.
pub fn laid_out(phrases: [Str]) -> Board {
  var laid = tray_of(phrases), beat = 0
  for index, written in phrases {
    phrase = notation.read_phrase(written) else panic("bad phrase")
    laid.lay(index, Spot { beat, floor: phrase.floor })
    beat += phrase.tile.beats
  }

  laid
}

// The beat on which each tile starts, or -1 for one that's in the tray.
pub fn starts(laid: Board) -> List<Int> { laid.pieces.map(piece => piece.spot?.beat else -1) }

// A puzzle's tiles in any order, pose and height. They fill the board, but for `gaps` of them,
// which are left in the tray.
pub fn jumbled(played: Puzzle, seed: u64, gaps: Int = 0) -> Board {
  var rng = random.new(seed), laid = played.empty_board(), beat = 0
  var order = List.filled_by(laid.pieces.size, i => i)
  rng.shuffle(edit order)
  for index in order {
    laid.set_pose(index, every_pose[rng.below(4)])
    laid.lay(index, Spot { beat, floor: rng.below(12 - laid.pieces[index].tile.height) - 3 })
    beat += laid.pieces[index].tile.beats
  }

  rng.shuffle(edit order)
  for index in order[..gaps] { laid.take_back(index) }
  laid
}

// A tune of a trail puzzle that earns its star.
pub fn at_par(played: Puzzle) -> Board {
  :par(stated) = played.star_for else panic("only a trail puzzle has a par")
  par.tune_within(played.rulebook(), played.empty_board(), stated) else panic("par can be met")
}

// A notebook in which these numbers of a trail have been finished at par.
pub fn solved_on(walked: Trail, numbers: [Int]) -> Notebook {
  var notes = Notebook {}
  for number in numbers {
    played = atlas.puzzle_at(walked, number)
    notes.write_down(played, at_par(played))
  }

  notes
}
