// How far the player has got, and which puzzle comes next.
import ../puzzle/notebook { Notebook, Standing }
import ../trails/atlas
import ../trails/trail { Number, Trail, trail_length }
import ./catalog { Place }
import ./twelve { puzzles }

fn standing_at(notes: Notebook, walked: Trail, number: Number) -> Standing {
  claim if atlas.puzzle_at(walked, number) returns played {
    if notes.standing(played) returns standing { result == standing }
  }

  // Most puzzles have no tunes to judge, and needn't be composed.
  entry = notes.entries.get(walked.id_of(number)) else return :unsolved
  if entry.tunes.is_empty() { return :unsolved }
  notes.standing(atlas.puzzle_at(walked, number))
}

// A puzzle that has its star counts as solved too.
pub data Tally { solved: Int, stars: Int }

pub fn tally(notes: Notebook, walked: Trail) -> Tally {
  standings = List.filled_by(trail_length, i => standing_at(notes, walked, i + 1))
  Tally {
    solved: standings.count(standing => standing != :unsolved),
    stars: standings.count(standing => standing == :starred),
  }
}

spec fn are_solved(notes: Notebook, walked: Trail, low: Int, high: Int) -> Bool {
  every number: Number {
    if low <= number <= high { standing_at(notes, walked, number) != :unsolved }
  }
}

// The lowest unsolved number from `low` to `high`.
fn first_unsolved(notes: Notebook, walked: Trail, low: Int, high: Int) -> Number? {
  require low >= 1 and high <= trail_length
  claim if result is some(found) {
    low <= found <= high and standing_at(notes, walked, found) == :unsolved
  }

  claim are_solved(notes, walked, low, if result is some(found) { found - 1 } else { high })

  for number in low..high + 1 {
    if standing_at(notes, walked, number) == :unsolved { return number }
  }

  none
}

// The next of the twelve that has no tune yet, going round to the start if need be.
fn next_of_twelve(notes: Notebook, after: Int) -> Int? {
  others = List.filled_by(puzzles.size - 1, i => (after + 1 + i) % puzzles.size)
  others.first_where(index => notes.standing(puzzles[index]) == :unsolved)
}

// Where choosing a trail leads.
pub fn trailhead(notes: Notebook, walked: Trail) -> Place {
  claim result is :trail(same, opened)
    and same == walked
    and if are_solved(notes, walked, 1, 999) {
      opened == 1
    } else {
      standing_at(notes, walked, opened) == :unsolved and are_solved(notes, walked, 1, opened - 1)
    }

  :trail(walked, first_unsolved(notes, walked, 1, trail_length) else 1)
}

// Where to go from a puzzle that has just been finished.
pub fn next_place(notes: Notebook, finished: Place) -> Place? {
  // On a trail, it passes over only what's solved, going round from 999 to 1.
  claim if finished is :trail(walked, from) {
    match result {
      some(:trail(same, to)) => same == walked
        and to != from
        and standing_at(notes, walked, to) == :unsolved
        and if to > from {
          are_solved(notes, walked, from + 1, to - 1)
        } else {
          are_solved(notes, walked, from + 1, 999) and are_solved(notes, walked, 1, to - 1)
        }
      some(:twelve(_)) => false
      none => are_solved(notes, walked, from + 1, 999) and are_solved(notes, walked, 1, from - 1)
    }
  }

  match finished {
    :twelve(index) => {
      next = next_of_twelve(notes, index) else return trailhead(notes, :easy)
      Place.twelve(next)
    }
    :trail(walked, number) => {
      further = first_unsolved(notes, walked, number + 1, trail_length)
      Place.trail(walked, further else try first_unsolved(notes, walked, 1, number - 1))
    }
  }
}
