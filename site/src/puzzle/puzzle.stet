// A puzzle is a set of tiles and a bass line. In the twelve, the tiles are a well-known tune that
// has been cut up, shuffled and flipped.
import ../music/notation { Phrase }
import ../music/scale { MusicalKey }
import ../music/tile { Pose }
import ./board { Board, Spot }
import ./flips
import ./rules { Meter, Rulebook }

pub table Chapter | title: Str  | widest_join: Int | ends_at_home: Bool {
  foothills       | "Foothills" | 2                | false
  ridges          | "Ridges"    | 2                | true
  summits         | "Summits"   | 1                | true
}

// A tile in the tray: which of the tune's phrases it is, and how it has been flipped.
pub data Dealt { phrase: Int, pose: Pose }

// A star is for rebuilding the tune that the tiles were cut from, whose name the player sees once
// they've made any tune. Where there's no such tune, it's for flipping as few tiles as can be.
pub type Feat = original(source: Text) | par(flips: Int)

// `bass` and `phrases` are in the shorthand of music/notation.stet, and `tempo` is in beats a
// minute. The first `head_start` phrases begin on the board, though they may have been flipped.
pub data Puzzle {
  key id: Text,
  name: Text,
  clue: Text = "",
  star_for: Feat,
  chapter: Chapter,
  musical_key: MusicalKey,
  tempo: Int,
  meter: Meter,
  bass: Text,
  phrases: List<Text>,
  deal: List<Dealt>,
  head_start: Int = 0,
}

pub fn Puzzle.rulebook(self) -> Rulebook {
  Rulebook {
    meter: @meter,
    bass: @bass.bytes.filter_map(notation.read_pitch),
    widest_join: @chapter.widest_join,
    ends_at_home: @chapter.ends_at_home,
  }
}

fn Puzzle.phrase(self, number: Int) -> Phrase {
  notation.read_phrase(@phrases[number]) else panic("a puzzle's phrase is miswritten")
}

// Where a phrase was before the tune was cut up.
fn Puzzle.original_spot(self, number: Int) -> Spot {
  var beat = 0
  for earlier in 0..number { beat += @phrase(earlier).tile.beats }
  Spot { beat, floor: @phrase(number).floor }
}

// Every tile is in the tray, as it was dealt.
pub fn Puzzle.empty_board(self) -> Board {
  Board(@deal.map(dealt => @phrase(dealt.phrase).tile.in_pose(dealt.pose)))
}

pub fn Puzzle.opening_board(self) -> Board {
  var opening = @empty_board()
  for index, dealt in @deal {
    if dealt.phrase < @head_start { opening.lay(index, @original_spot(dealt.phrase)) }
  }

  opening
}

// The tune that the tiles were cut from.
pub fn Puzzle.original_board(self) -> Board {
  var original = @empty_board()
  for index, dealt in @deal {
    original.set_pose(index, Pose {})
    original.lay(index, @original_spot(dealt.phrase))
  }

  original
}

// This goes by the sound, since tiles can look alike and some are the same both ways round.
pub fn Puzzle.is_original(self, made: Board) -> Bool {
  // No star goes to a tune that's judged to differ from the original, even for a tick.
  claim if result {
    every tick: Int { made.pitch_at(tick) == @original_board().pitch_at(tick) }
  }

  made.melody() == @original_board().melody()
}

// Whether an accepted tune earns the star.
pub fn Puzzle.earns_star(self, made: Board) -> Bool {
  claim if @star_for is :par(stated) { result == (flips.count(@empty_board(), made) == stated) }
  claim if @star_for is :original(_) { result == @is_original(made) }

  match @star_for {
    :original(_) => @is_original(made)
    :par(stated) => flips.count(@empty_board(), made) == stated
  }
}
