// What the player has done so far, in the form that's saved.
import json { Json }
import ./board { Board }
import ./layout
import ./puzzle { Puzzle }
import ./rules

// `working` is the layout that was left on the board, and `tunes` has each one that was accepted.
pub data Entry { working: Text = "", tunes: List<Text> = [] }
pub Entry is Json

// Puzzles are named by their ids. `was_damaged` says that a part of the save had to be left out as
// it was read, and lasts until a board is written down.
pub data Notebook {
  last_played: Text = "",
  entries: Map<Text, Entry> = Map(),
  was_damaged: Bool = false,
}

pub Notebook is Json {
  is_saved = true
  skip was_damaged
}

pub fn Notebook.working_board(self, played: Puzzle) -> Board {
  entry = @entries.get(played.id) else return played.opening_board()
  layout.read_board(played, entry.working) else played.opening_board()
}

// The finished tunes, oldest first. What's saved can be edited by hand, so each is judged again.
pub fn Notebook.tunes(self, played: Puzzle) -> List<Board> {
  claim every tune in result { rules.is_accepted(played.rulebook(), tune) }

  // None is made up.
  claim every tune in result {
    tune.beats == played.rulebook().beats() and any text in @written_tunes(played.id) {
      layout.read_board(played, text) is some(found) and identical(found, tune)
    }
  }

  // None that's written down is left out, however many there are.
  claim every text in @written_tunes(played.id) {
    if layout.read_board(played, text) is some(tune)
        and rules.is_accepted(played.rulebook(), tune) {
      result.has(tune)
    }
  }

  entry = @entries.get(played.id) else return []
  boards = entry.tunes.filter_map(text => layout.read_board(played, text))
  boards.filter(tune => rules.is_accepted(played.rulebook(), tune))
}

// The tunes as they're shown. One that was made again for the star keeps its place.
pub fn Notebook.collection(self, played: Puzzle) -> List<Board> {
  // Every tune that was made is there to hear, and so is the star.
  claim every tune in result { @tunes(played).has(tune) }
  claim every made in @tunes(played) {
    any tune in result { tune.melody() == made.melody() }
  }

  claim every made in @tunes(played) {
    if played.earns_star(made) { result.has(made) }
  }

  var shown = List<Board>()
  all = @tunes(played)
  for at, tune in all {
    invariant every made in all[..at] {
      if played.earns_star(made) { shown.has(made) }
    }

    first_try = if played.earns_star(tune) {
      shown.find_where(other => other.melody() == tune.melody() and not played.earns_star(other))
    } else {
      none
    }

    if first_try is some(place) { shown[place] = tune } else { shown.push(tune) }
  }

  shown
}

spec fn Notebook.written_tunes(self, id: Str) -> [Text] {
  entry = @entries.get(id) else return []
  entry.tunes
}

// Keeps a board to come back to, and adds it to the tunes if it's accepted and sounds new. The same
// notes can sometimes be made with fewer flips, so they're added again if that earns the star.
pub fn Notebook.write_down(edit self, played: Puzzle, arranged: Board) {
  spec earlier = old @written_tunes(played.id)
  spec was_made = any tune in old @tunes(played) {
    tune.melody() == arranged.melody()
      and if played.earns_star(arranged) { played.earns_star(tune) }
  }

  // No finished tune is ever lost, and no other puzzle is touched.
  claim every id, entry in old @entries {
    @entries.get(id) is some(kept)
      and if id == played.id {
        entry.tunes.all(text => kept.tunes.has(text))
      } else {
        kept == entry
      }
  }

  claim @last_played == played.id and @entries.get(played.id)?.working == layout.of(arranged)
  claim @written_tunes(played.id)
    == if rules.is_accepted(played.rulebook(), arranged) and not was_made {
      earlier + [layout.of(arranged)]
    } else {
      earlier
    }

  // Playing on never loses a star, in this puzzle or another, and never gives another its star.
  claim every other: Puzzle {
    if old @has_star(other) { @has_star(other) }
  }

  claim every other: Puzzle {
    if other.id != played.id and @has_star(other) { old @has_star(other) }
  }

  // Finishing with the star's feat earns it, whatever was collected before, and nothing else does.
  claim if layout.read_board(played, layout.of(arranged)) == arranged {
    @has_star(played)
      == (old @has_star(played)
        or (rules.is_accepted(played.rulebook(), arranged) and played.earns_star(arranged)))
  }

  is_new_tune = rules.is_accepted(played.rulebook(), arranged) and not @tunes(played).any(tune => {
    tune.melody() == arranged.melody()
      and (played.earns_star(tune) or not played.earns_star(arranged))
  })

  @last_played = played.id
  @was_damaged = false
  edit entry = @entries.get_or_insert(played.id, Entry {})
  entry.working = layout.of(arranged)
  if is_new_tune { entry.tunes.push(layout.of(arranged)) }
}

// A layout is written down that reads as an accepted tune, and that tune earns the star.
spec fn Notebook.has_star(self, played: Puzzle) -> Bool {
  entry = @entries.get(played.id) else return false
  any text in entry.tunes {
    layout.read_board(played, text) is some(tune)
      and tune.beats == played.rulebook().beats()
      and rules.is_accepted(played.rulebook(), tune)
      and played.earns_star(tune)
  }
}

pub type Standing = unsolved | solved | starred

pub fn Notebook.standing(self, played: Puzzle) -> Standing {
  claim (result == :unsolved) == @tunes(played).is_empty()
  claim (result == :starred) == @has_star(played)

  tunes = @tunes(played)
  if tunes.is_empty() { return :unsolved }
  if tunes.any(tune => played.earns_star(tune)) { :starred } else { :solved }
}
