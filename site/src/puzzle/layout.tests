import ../catalog/twelve { puzzles }
import ./moves

test "the first puzzle's opening is written as expected" {
  expect of(puzzles[0].opening_board()) == "1ee-2-0af-1"
}

test "any arrangement reads back the same" (which: u8, steps: List<(u8, u8, u8, u8)>) {
  played = puzzles[Int(which) % puzzles.size]
  var arranged = played.original_board()
  for (tile, pose, beat, floor) in steps {
    index = Int(tile) % arranged.pieces.size
    arranged.set_pose(index, every_pose[Int(pose) % 4])
    arranged.lay(index, moves.snap(arranged, index, F64(beat % 24), Int(floor) % 12 - 3))
  }

  expect read_board(played, of(arranged)) == arranged
}

test "a damaged layout is refused" {
  too_few_or_many = ["", "0-0-0", "0-0-0-0-0", "0--0-0"]
  miswritten = ["4-0-0-0", "0a-0-0-0", "0aaa-0-0-0", "0é-0-0-0", "0A!-0-0-0"]
  sticking_out_or_overlapping = ["0na-0-0-0", "0aj-0-0-0", "0aa-0da-0-0"]
  for text in too_few_or_many.list() + miswritten + sticking_out_or_overlapping {
    expect read_board(puzzles[0], text) is none
  }
}
