import ./board { Spot }
import ./catalog { puzzles }

fn with_solved(indexes: [Int]) -> Notebook {
  var notes = Notebook {}
  for index in indexes {
    notes.write_down(puzzles[index], puzzles[index].original_board())
  }

  notes
}

test "the next puzzle skips those that are solved, and goes round to the start" {
  expect with_solved([0, 1, 2]).next_unsolved(puzzles, 0) == 3
  expect with_solved([0, 11]).next_unsolved(puzzles, 11) == 1
  expect with_solved(List.filled_by(12, i => i)).next_unsolved(puzzles, 4) is none
}

test "a flip that changes nothing that's heard makes no new tune" {
  // One of this puzzle's tiles is two notes of equal length, so flipping it both ways undoes
  // itself.
  late_riser = puzzles[2]
  var notes = with_solved([2]), same_sound = late_riser.original_board()
  same_sound.flip(2, :backward)
  same_sound.flip(2, :upside_down)
  notes.write_down(late_riser, same_sound)
  expect notes.tunes(late_riser).size == 1 and notes.working_board(late_riser) == same_sound
}

test "another ending makes a new tune, and only the original's sound earns the star" {
  first = puzzles[0]
  var notes = Notebook {}, own = first.original_board()
  own.flip(1, :upside_down)
  own.lay(1, Spot { beat: 12, floor: 1 })
  notes.write_down(first, own)
  expect notes.tunes(first) == [own] and notes.standing(first) == :solved
  notes.write_down(first, first.original_board())
  expect notes.tunes(first) == [own, first.original_board()]
  expect notes.standing(first) == :original_found and notes.standing(puzzles[1]) == :unsolved
}
