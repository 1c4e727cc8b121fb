import ../model
import ./catalog { puzzles }
import ./census { Census, take_census }
import ./helpers { tray_of }
import ./layout

fn census_of(index: Int) -> Census {
  terms = model.terms_of(index)
  take_census(puzzles[index], terms.join, terms.ends_at_home)
}

test "First Light, Night Sky and Evergreen have the pars and the tunes that the owner counted" {
  expect census_of(0) == Census { par: 1, tunes: 847 }
  expect census_of(3) == Census { par: 1, tunes: 504 }
  expect census_of(10) == Census { par: 0, tunes: 7002 }
}

// These are quick to count, and have each meter and each chapter's rules between them.
test "a tune is found at the census's par, and none below it" {
  set_time_limit(120s)
  index = each(0, 1, 2, 3, 4, 8, 11)
  (rulebook, dealt) = (puzzles[index].rulebook(), puzzles[index].empty_board())
  fewest = census_of(index).par else panic("every puzzle has a tune")
  found = tune_within(rulebook, dealt, fewest) else panic("no tune was found at par")
  expect model.read_tune(index, layout.of(found)).is_finished()
  expect flips.count(dealt, found) == fewest
  for too_few in 0..fewest { expect tune_within(rulebook, dealt, too_few) is none }
}

test "ten of the twelve can be solved without flipping a tile" {
  expect puzzles.count(it => tune_within(it.rulebook(), it.empty_board(), 0) is not none) == 10
}

test "no number of flips helps if no tune can be made" {
  drone = Rulebook { meter: :common, bass: [0, 0], widest_join: 2, ends_at_home: false }
  expect tune_within(drone, tray_of(["c---d---"]), 1) is none
}
