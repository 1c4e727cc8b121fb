import ../catalog/twelve { puzzles }
import ../model
import ../music/tile { every_pose }
import ./board { Spot }
import ./helpers { jumbled, tray_of }
import ./layout
import ./moves

// Follows hints until there are none, which must take no more than one for each tile.
fn follow_hints(rulebook: Rulebook, edit arranged: Board) {
  tile_count = arranged.pieces.size
  for _ in 0..tile_count {
    hint = next(rulebook, arranged) else return
    hint.apply(edit arranged)
  }

  expect next(rulebook, arranged) is none
}

test "hints finish every puzzle from its opening" {
  played = puzzles[each(0..puzzles.size)]
  var arranged = played.opening_board()
  follow_hints(played.rulebook(), edit arranged)
  expect rules.is_accepted(played.rulebook(), arranged)
}

// The small puzzles keep this quick, and have each meter and each chapter's rules between them.
test "hints finish a puzzle from any muddle" (which: u8, steps: List<(u8, u8, u8, u8)>) {
  played = puzzles[[0, 1, 2, 4, 8][Int(which) % 5]]
  var arranged = played.empty_board()
  for (tile, pose, beat, floor) in steps {
    index = Int(tile) % arranged.pieces.size
    arranged.set_pose(index, every_pose[Int(pose) % 4])
    arranged.lay(index, moves.snap(arranged, index, F64(beat % 18), Int(floor) % 12 - 3))
  }

  follow_hints(played.rulebook(), edit arranged)
  expect rules.is_accepted(played.rulebook(), arranged)
}

test "hints leave alone the tiles that could be part of a tune" {
  played = puzzles[each(0..puzzles.size)]
  original = played.original_board()
  var arranged = copy original
  arranged.take_back(0)
  arranged.take_back(2)
  follow_hints(played.rulebook(), edit arranged)
  expect arranged.pieces[1] == original.pieces[1] and arranged.pieces[3..] == original.pieces[3..]
}

test "in every puzzle, one hint finishes a tune that's one tile short" {
  set_time_limit(120s)
  index = each(0..puzzles.size)
  played = puzzles[index]
  var known = jumbled(played, u64(index))
  follow_hints(played.rulebook(), edit known)
  expect model.read_tune(played.id, layout.of(known)).is_finished()

  // One tile is spoiled, so one hint has to be enough, wherever it is.
  for spoiled in 0..known.pieces.size {
    var arranged = copy known
    arranged.flip_in_frame(spoiled, :backward)
    arranged.take_back(spoiled)
    hint = next(played.rulebook(), arranged) else panic("there's a gap to fill")
    hint.apply(edit arranged)
    expect hint.index == spoiled and model.read_tune(played.id, layout.of(arranged)).is_finished()
  }
}

// Every way to finish a board from a beat on, found by trying each tile, pose and height in turn.
fn every_tune(rulebook: Rulebook, begun: Board, beat: Int) -> List<Board> {
  if not rules.complaints(rulebook, begun).is_empty() { return [] }
  if beat == begun.beats { return [begun] }
  var found = List<Board>()
  for index, piece in begun.pieces {
    if piece.spot is not none { continue }
    for pose in every_pose {
      for floor in -3..=8 - piece.tile.height {
        var longer = copy begun
        longer.set_pose(index, pose)
        longer.lay(index, Spot { beat, floor })
        found += every_tune(rulebook, longer, beat + piece.tile.beats)
      }
    }
  }

  found
}

fn tiles_kept(before: Board, after: Board) -> Int {
  var kept = 0
  for i, was in before.pieces {
    if after.pieces[i].spot == was.spot and after.pieces[i].tile.notes == was.tile.notes {
      kept += 1
    }
  }

  kept
}

test "hints keep as many of the player's tiles as any finished tune could" {
  set_time_limit(120s)
  played = puzzles[each(0, 11)]
  tunes = every_tune(played.rulebook(), played.empty_board(), 0)
  for seed in 0..20 {
    before = jumbled(played, u64(seed), gaps: seed % 2)
    var arranged = copy before
    follow_hints(played.rulebook(), edit arranged)
    expect tiles_kept(before, arranged) == tunes.map(tune => tiles_kept(before, tune)).max()
  }
}

test "there's no hint if no tune can be made" {
  // No two notes of a chord are one step apart.
  drone = Rulebook { meter: :common, bass: [0, 0], widest_join: 2, ends_at_home: false }
  expect next(drone, tray_of(["c---d---"])) is none
}
