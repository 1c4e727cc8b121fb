// Finds the finished tune that's nearest to what the player has, and suggests one tile of it.
import ../music/scale { highest_pitch, lowest_pitch }
import ./board { Board }
import ./placing { Frontier, Placing, placings_at }
import ./rules { Rulebook }

// The earliest tile that's out of place. There's none if the tune is finished, or can't be.
pub fn next(rulebook: Rulebook, arranged: Board) -> Placing? {
  choices = List.filled_by(arranged.beats, beat => middle_first(rulebook, arranged, beat))
  var search = Search { rulebook, arranged }, frontier = Frontier {}
  while frontier.beat < arranged.beats {
    hint = try search.best_from(choices, frontier)?.hint
    if not is_followed(hint, arranged) { return hint }
    frontier = frontier.after(hint)
  }

  none
}

// The first of equally good choices wins, so this order keeps hints toward the middle of the sky.
fn middle_first(rulebook: Rulebook, arranged: Board, beat: Int) -> List<Placing> {
  placings_at(rulebook, arranged, beat).sorted_by(hint => {
    height = arranged.pieces[hint.index].tile.height
    (2 * hint.spot.floor + height - lowest_pitch - highest_pitch).abs()
  })
}

fn is_followed(hint: Placing, arranged: Board) -> Bool {
  arranged.pieces[hint.index].spot == hint.spot and not hint.is_flipped
}

// The next tile to lay, and how much of the player's work is kept from there to the end.
data Best { hint: Placing, likeness: Int }

data Search { rulebook: Rulebook, arranged: Board, known: Map<Frontier, Best?> = Map() }

// `choices` has the placings for each beat.
fn Search.best_from(edit self, choices: [List<Placing>], from: Frontier) -> Best? {
  if @known.get(from) is some(answer) { return answer }
  var best: Best? = none
  for hint in choices[from.beat] {
    if not from.admits(@rulebook, hint) { continue }
    rest = @likeness_from(choices, from.after(hint)) else continue
    total = likeness(hint, @arranged) + rest
    if total > (best?.likeness else -1) { best = Best { hint, likeness: total } }
  }

  @known[from] = best
  best
}

// Returns none if no tune can be finished from this frontier.
fn Search.likeness_from(edit self, choices: [List<Placing>], from: Frontier) -> Int? {
  if from.beat < @arranged.beats { return @best_from(choices, from)?.likeness }
  if from.ends_well(@rulebook) { 0 } else { none }
}

// Leaving one tile untouched counts for more than all the lesser likenesses put together. So each
// hint adds to the tiles that are in place, and following them has to finish the tune.
fn likeness(hint: Placing, arranged: Board) -> Int {
  if is_followed(hint, arranged) { return 4 * arranged.pieces.size }
  piece = arranged.pieces[hint.index]
  same_beat = if piece.spot?.beat == hint.spot.beat { 2 } else { 0 }
  same_pose = if piece.tile.pose == hint.pose { 1 } else { 0 }
  same_beat + same_pose
}
