import ../puzzle/board { Board }
import ../puzzle/notebook { Notebook }
import ../puzzle/par
import ../puzzle/puzzle { Puzzle }
import ./atlas
import ./trail { Trail }

// A tune of a trail puzzle that earns its star.
pub fn at_par(played: Puzzle) -> Board {
  :par(stated) = played.star_for else panic("only a trail puzzle has a par")
  par.tune_within(played.rulebook(), played.empty_board(), stated) else panic("par can be met")
}

// A notebook in which these numbers of a trail have been finished at par.
pub fn solved_on(walked: Trail, numbers: [Int]) -> Notebook {
  var notes = Notebook {}
  for number in numbers {
    played = atlas.puzzle_at(walked, number)
    notes.write_down(played, at_par(played))
  }

  notes
}
