import ../puzzle/notebook { Entry }
import ../trails/helpers { at_par, solved_on }

test "a trail opens at its lowest unsolved number, whatever has been done on the others" {
  notes = solved_on(:easy, [1, 2, 4])
  expect trailhead(notes, :easy) == :trail(:easy, 3) and trailhead(notes, :hard) == :trail(:hard, 1)
}

test "the next number skips those that are solved, and goes round from 999 to 1" {
  notes = solved_on(:medium, [2, 3, 4, 997, 999])
  expect next_place(notes, :trail(:medium, 2)) == Place.trail(:medium, 5)
  expect next_place(notes, :trail(:medium, 997)) == Place.trail(:medium, 998)
  expect next_place(notes, :trail(:medium, 999)) == Place.trail(:medium, 1)
}

test "a trail that's all solved opens at 1, and has no next puzzle" {
  set_time_limit(120s)
  notes = solved_on(:easy, List.filled_by(999, i => i + 1))
  expect trailhead(notes, :easy) == :trail(:easy, 1)
  expect next_place(notes, :trail(:easy, 500)) is none
  expect tally(notes, :easy) == Tally { solved: 999, stars: 999 }
}

fn with_solved(indexes: [Int]) -> Notebook {
  var notes = Notebook {}
  for index in indexes {
    notes.write_down(puzzles[index], puzzles[index].original_board())
  }

  notes
}

test "the next of the twelve skips those that are solved, and goes round to the start" {
  expect next_of_twelve(with_solved([0, 1, 2]), 0) == 3
  expect next_of_twelve(with_solved([0, 11]), 11) == 1
  expect next_of_twelve(with_solved(List.filled_by(12, i => i)), 4) is none
}

test "the twelve lead to the Easy trail, but only once they're all solved" {
  var notes = solved_on(:easy, [1])
  for played in puzzles[1..] { notes.write_down(played, played.original_board()) }
  expect next_place(notes, :twelve(11)) == Place.twelve(0)
  notes.write_down(puzzles[0], puzzles[0].original_board())
  expect next_place(notes, :twelve(each(0, 11))) == Place.trail(:easy, 2)
}

test "an unfinished board, a made-up tune and a misspelled id count for nothing" {
  var notes = solved_on(:hard, [37])
  notes.entries["hard-037"] = notes.entries.get("hard-37") else panic("that's solved")
  notes.entries["hard-1"] = Entry { tunes: ["1-1-1-0-0"] }
  second = atlas.puzzle_at(:hard, 2)
  var unfinished = at_par(second)
  unfinished.take_back(0)
  notes.write_down(second, unfinished)
  expect tally(notes, :hard) == Tally { solved: 1, stars: 1 }
}
