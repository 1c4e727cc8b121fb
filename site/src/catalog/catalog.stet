// Finds any puzzle, by its place or by its id.
import ../puzzle/puzzle { Puzzle }
import ../trails/atlas
import ../trails/trail { Number, Trail, read_number }
import ./twelve

// Where a puzzle is: among the twelve, or on a trail.
pub type Place = twelve(index: Int) | trail(Trail, Number)

pub fn at(place: Place) -> Puzzle {
  match place {
    :twelve(index) => twelve.puzzles[index]
    :trail(walked, number) => atlas.puzzle_at(walked, number)
  }
}

pub fn find(id: Str) -> Place? {
  claim if result is some(place) {
    if at(place) returns found { found.id == id }
  }

  if twelve.puzzles.find_where(candidate => candidate.id == id) is some(index) {
    return Place.twelve(index)
  }

  (name, some(digits)) = id.cut('-') else return none
  (walked, number) = (try Trail.from_name(name), try read_number(digits))

  // A puzzle has just one id, so "hard-037" is refused.
  if walked.id_of(number) != id { return none }
  Place.trail(walked, number)
}
