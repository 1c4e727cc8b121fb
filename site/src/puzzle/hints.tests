import ./catalog { puzzles }
import ./helpers { tray_of }
import ./moves

// Follows hints until there are none, which must take no more than one for each tile.
fn follow_hints(rulebook: Rulebook, edit arranged: Board) {
  tile_count = arranged.pieces.size
  for _ in 0..tile_count {
    hint = next(rulebook, arranged) else return
    hint.apply(edit arranged)
  }

  expect next(rulebook, arranged) is none
}

test "hints finish every puzzle from its opening" {
  played = puzzles[each(0..puzzles.size)]
  var arranged = played.opening_board()
  follow_hints(played.rulebook(), edit arranged)
  expect rules.is_accepted(played.rulebook(), arranged)
}

// The small puzzles keep this quick, and have each meter and each chapter's rules between them.
test "hints finish a puzzle from any muddle" (which: u8, steps: List<(u8, u8, u8, u8)>) {
  played = puzzles[[0, 1, 2, 4, 8][Int(which) % 5]]
  var arranged = played.empty_board()
  for (tile, pose, beat, floor) in steps {
    index = Int(tile) % arranged.pieces.size
    arranged.set_pose(index, every_pose[Int(pose) % 4])
    arranged.lay(index, moves.snap(arranged, index, F64(beat % 18), Int(floor) % 12 - 3))
  }

  follow_hints(played.rulebook(), edit arranged)
  expect rules.is_accepted(played.rulebook(), arranged)
}

test "hints leave alone the tiles that could be part of a tune" {
  played = puzzles[each(0..puzzles.size)]
  original = played.original_board()
  var arranged = copy original
  arranged.take_back(0)
  arranged.take_back(2)
  follow_hints(played.rulebook(), edit arranged)
  expect arranged.pieces[1] == original.pieces[1] and arranged.pieces[3..] == original.pieces[3..]
}

test "there's no hint if no tune can be made" {
  // No two notes of a chord are one step apart.
  drone = Rulebook { meter: :common, bass: [0, 0], widest_join: 2, ends_at_home: false }
  expect next(drone, tray_of(["c---d---"])) is none
}
