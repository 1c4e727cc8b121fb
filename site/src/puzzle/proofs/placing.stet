part of placing

pub spec fn Frontier.has_used(self, index: Int) -> Bool {
  0 <= index < 64 and (@used >> index) & 1 == 1
}

pub spec fn Frontier.joins(self, rulebook: Rulebook, next: Placing) -> Bool {
  if @last_pitch is some(last) { (next.first_pitch - last).abs() <= rulebook.widest_join }
}

// It's at the end of the placing, and has used no new tile but that one.
pub spec fn Frontier.follows(self, earlier: Frontier, next: Placing) -> Bool {
  @beat == next.end and @last_pitch == next.last_pitch and every index: Int {
    if @has_used(index) { index == next.index or earlier.has_used(index) }
  }
}

// An accepted arrangement of the tiles that were dealt, each in any of its poses.
pub spec fn is_tune_of(goal: Board, rulebook: Rulebook, dealt: Board) -> Bool {
  rules.keeps_every_rule(rulebook, goal)
    and goal.pieces.size == dealt.pieces.size
    and every i, piece in goal.pieces { piece.tile.is_pose_of(dealt.pieces[i].tile) }
}

// The placing says all that the search needs to know about one of the goal's tiles.
pub spec fn Placing.describes(self, dealt: Board, goal: Board) -> Bool {
  piece = goal.pieces.get(@index) else return false
  was = dealt.pieces.get(@index) else return false
  piece.spot == @spot
    and @end == @spot.beat + piece.tile.beats
    and @first_pitch == @spot.floor + piece.tile.step_at(0)
    and @last_pitch == @spot.floor + piece.tile.step_at(2 * piece.tile.beats - 1)
    and @is_flipped == (piece.tile.notes != was.tile.notes)
}

pub spec fn offers(placings: [Placing], dealt: Board, goal: Board, index: Int) -> Bool {
  any placing in placings { placing.index == index and placing.describes(dealt, goal) }
}

// One of the goal's tiles is a pose of the one that was dealt, and starts on a beat with no clash.
pub spec fn could_start(
  rulebook: Rulebook,
  dealt: Board,
  goal: Board,
  index: Int,
  beat: Int,
) -> Bool {
  piece = goal.pieces.get(index) else return false
  piece.spot is some(spot)
    and spot.beat == beat
    and goal.beats == dealt.beats
    and is_tune_of(goal, rulebook, dealt)
}
