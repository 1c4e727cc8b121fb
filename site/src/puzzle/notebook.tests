import ../catalog/catalog
import ../catalog/twelve { puzzles }
import ./board { Spot }

test "a flip that changes nothing that's heard makes no new tune" {
  // One of this puzzle's tiles is two notes of equal length, so flipping it both ways undoes
  // itself.
  late_riser = puzzles[2]
  var notes = Notebook {}, same_sound = late_riser.original_board()
  notes.write_down(late_riser, same_sound)
  same_sound.flip_in_frame(2, :backward)
  same_sound.flip_in_frame(2, :upside_down)
  notes.write_down(late_riser, same_sound)
  expect notes.tunes(late_riser).size == 1 and notes.working_board(late_riser) == same_sound
}

test "another ending makes a new tune, and only the original's sound earns the star" {
  first = puzzles[0]
  var notes = Notebook {}, own = first.original_board()
  own.flip_in_frame(1, :upside_down)
  own.lay(1, Spot { beat: 12, floor: 1 })
  notes.write_down(first, own)
  expect notes.tunes(first) == [own] and notes.standing(first) == :solved
  notes.write_down(first, first.original_board())
  expect notes.tunes(first) == [own, first.original_board()]
  expect notes.standing(first) == :starred and notes.standing(puzzles[1]) == :unsolved
}

// Boards of Easy 12, whose par is 1. The first two have the same notes, cut up differently.
table Attempt           | tiles: Str {
  at_par                | "0aa-0oh-0ec-1if"
  same_over_par         | "0aa-0oh-3kg-1ec"
  other_over_par        | "0aa-0ec-2gb-1kc"
  one_flip_with_a_clash | "0ab-0oh-0ec-1if"
  one_flip_in_the_tray  | "0-0-0-1"
}

fn after(attempts: [Attempt]) -> Notebook {
  played = catalog.at(:trail(:easy, 12))
  var notes = Notebook {}
  for attempt in attempts {
    notes.write_down(played, layout.read_board(played, attempt.tiles) else panic("bad layout"))
  }

  notes
}

test "par earns the star though the same notes were collected before, and they keep their place" {
  played = catalog.at(:trail(:easy, 12))
  expect after([:same_over_par, :other_over_par]).standing(played) == :solved
  notes = after([:same_over_par, :other_over_par, :at_par])
  expect notes.standing(played) == :starred
  expect notes.collection(played).map(layout.of)
    == [Attempt.at_par.tiles, Attempt.other_over_par.tiles]
}

test "in any order of play, only par earns the star, and each tune is shown once" (
  attempts: List<Attempt>,
) {
  (played, notes) = (catalog.at(:trail(:easy, 12)), after(attempts))
  was_made = [attempts.has(:at_par) or attempts.has(:same_over_par), attempts.has(:other_over_par)]
  expect notes.collection(played).size == was_made.count(made => made)
  expect (notes.standing(played) == :unsolved) == not was_made.has(true)
  expect (notes.standing(played) == :starred) == attempts.has(:at_par)
  expect notes.collection(played).any(tune => played.earns_star(tune)) == attempts.has(:at_par)
}
