import ../catalog/twelve { puzzles }
import ../model
import ./census { Census, take_census }
import ./helpers { tray_of }
import ./layout

fn census_of(id: Str) -> Census {
  terms = model.terms_of(id)
  take_census(model.puzzle_of(id), terms.join, terms.ends_at_home)
}

test "First Light, Night Sky and Evergreen have the pars and the tunes that the owner counted" {
  expect census_of("first-light") == Census { par: 1, tunes: 847 }
  expect census_of("night-sky") == Census { par: 1, tunes: 504 }
  expect census_of("evergreen") == Census { par: 0, tunes: 7002 }
}

// These are quick to count, and have each meter and each chapter's rules between them.
test "a tune is found at the census's par, and none below it" {
  set_time_limit(120s)
  id = each(
    "first-light",
    "fjord-at-dawn",
    "late-riser",
    "night-sky",
    "pony-ride",
    "please-stand",
    "long-river",
  )
  played = model.puzzle_of(id)
  (rulebook, dealt) = (played.rulebook(), played.empty_board())
  fewest = census_of(id).par else panic("every puzzle has a tune")
  found = tune_within(rulebook, dealt, fewest) else panic("no tune was found at par")
  expect model.read_tune(id, layout.of(found)).is_finished()
  expect flips.count(dealt, found) == fewest
  for too_few in 0..fewest { expect tune_within(rulebook, dealt, too_few) is none }
}

test "ten of the twelve can be solved without flipping a tile" {
  expect puzzles.count(it => tune_within(it.rulebook(), it.empty_board(), 0) is not none) == 10
}

test "no number of flips helps if no tune can be made" {
  drone = Rulebook { meter: :common, bass: [0, 0], widest_join: 2, ends_at_home: false }
  expect tune_within(drone, tray_of(["c---d---"]), 1) is none
}
