test "each puzzle is found by its own id" {
  for index, listed in twelve.puzzles { expect find(listed.id) == Place.twelve(index) }
  expect find("nowhere") is none
}

test "each trail puzzle is found by its own id, and by no other spelling" {
  for walked in Trail.all {
    for number in 1..=999 {
      expect find(at(:trail(walked, number)).id) == Place.trail(walked, number)
    }
  }

  for id in ["hard-0", "hard-1000", "hard-037", "hard-+37", "hard--3", "Hard-37", "hard-", "hard"] {
    expect find(id) is none
  }
}

// The claim in puzzle/moves.stet about when a turn is refused takes this for granted.
test "in every puzzle, each tile's notes touch the top and the bottom of its frame" {
  walked = each(Trail.all)
  for played in twelve.puzzles + List.filled_by(999, i => atlas.puzzle_at(walked, i + 1)) {
    for piece in played.empty_board().pieces {
      steps = piece.tile.notes.map(note => note.step)
      expect steps.min() == 0 and steps.max() == piece.tile.height
    }
  }
}
