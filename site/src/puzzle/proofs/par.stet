part of par

// The placing says all that the search needs to know about one of the goal's tiles.
spec fn Placing.describes(self, dealt: Board, goal: Board) -> Bool {
  piece = goal.pieces.get(@index) else return false
  was = dealt.pieces.get(@index) else return false
  piece.spot == @spot
    and @end == @spot.beat + piece.tile.beats
    and @first_pitch == @spot.floor + piece.tile.step_at(0)
    and @last_pitch == @spot.floor + piece.tile.step_at(2 * piece.tile.beats - 1)
    and @is_flipped == (piece.tile.notes != was.tile.notes)
}

spec fn offers(placings: [Placing], dealt: Board, goal: Board, index: Int) -> Bool {
  any placing in placings { placing.index == index and placing.describes(dealt, goal) }
}

// One of the goal's tiles is a pose of the one that was dealt, and starts on a beat with no clash.
spec fn could_start(rulebook: Rulebook, dealt: Board, goal: Board, index: Int, beat: Int) -> Bool {
  piece = goal.pieces.get(index) else return false
  piece.spot is some(spot)
    and spot.beat == beat
    and goal.beats == dealt.beats
    and is_tune_of(goal, rulebook, dealt)
}

spec fn is_flipped_from(dealt: Board, goal: Board, index: Int, beat: Int) -> Bool {
  piece = goal.pieces.get(index) else return false
  was = dealt.pieces.get(index) else return false
  piece.spot is some(spot) and spot.beat >= beat and piece.tile.notes != was.tile.notes
}

spec fn flips_from(dealt: Board, goal: Board, beat: Int) -> Int {
  range_list(0, dealt.pieces.size).count(index => is_flipped_from(dealt, goal, index, beat))
}

// The goal is a tune, and the search has a placing for each of its tiles.
spec fn Search.knows(self, goal: Board) -> Bool {
  goal.beats == @dealt.beats
    and @choices.size == goal.beats
    and rules.keeps_every_rule(@rulebook, goal)
    and every index, piece in goal.pieces {
      if piece.spot is some(spot) { offers(@choices[spot.beat], @dealt, goal, index) }
    }
}

// The search has laid the goal's tiles up to a beat, and has enough flips left for the rest.
spec fn Search.can_reach(
  self,
  goal: Board,
  used: [Int],
  beat: Int,
  last_pitch: Int?,
  spare: Int,
) -> Bool {
  opaque

  @knows(goal)
    and 0 <= beat <= goal.beats
    and rules.ends_before(goal, beat, last_pitch)
    and flips_from(@dealt, goal, beat) <= spare
    and every index in used {
      goal.pieces.get(index)?.spot is some(spot) and spot.beat < beat
    }
}

spec fn Search.leads_on(
  self,
  next: Placing,
  goal: Board,
  used: [Int],
  last_pitch: Int?,
  spare: Int,
) -> Bool {
  left = if next.is_flipped { spare - 1 } else { spare }
  left >= 0
    and not used.has(next.index)
    and (if last_pitch is some(last) { (next.first_pitch - last).abs() <= @rulebook.widest_join })
    and @can_reach(goal, used + [next.index], next.end, next.last_pitch, left)
}

proof fn ends_well(search: Search, goal: Board, used: [Int], last_pitch: Int?, spare: Int) {
  claim if search.can_reach(goal, used, search.dealt.beats, last_pitch, spare)
      and search.rulebook.ends_at_home
      and last_pitch is some(last) {
    last % 7 == 0
  }

  if search.can_reach(goal, used, search.dealt.beats, last_pitch, spare) {
    rules.a_tune_ends_at_home(search.rulebook, goal, last_pitch)
  }
}

proof fn some_choice_leads_on(
  search: Search,
  goal: Board,
  used: [Int],
  beat: Int,
  last_pitch: Int?,
  spare: Int,
) {
  require 0 <= beat < search.choices.size
  claim if search.can_reach(goal, used, beat, last_pitch, spare) {
    any next in search.choices[beat] { search.leads_on(next, goal, used, last_pitch, spare) }
  }

  if search.can_reach(goal, used, beat, last_pitch, spare) {
    rules.a_tune_goes_on(search.rulebook, goal, beat, last_pitch)
    prove any next in search.choices[beat] {
      next.describes(search.dealt, goal) and next.spot.beat == beat
    }

    prove every next in search.choices[beat] {
      if next.describes(search.dealt, goal) and next.spot.beat == beat {
        search.leads_on(next, goal, used, last_pitch, spare)
      }
    } by {
      the_next_tile_leads_on(search, next, goal, used, last_pitch, spare)
    }
  }
}

proof fn the_next_tile_leads_on(
  search: Search,
  next: Placing,
  goal: Board,
  used: [Int],
  last_pitch: Int?,
  spare: Int,
) {
  require search.can_reach(goal, used, next.spot.beat, last_pitch, spare)
  require next.describes(search.dealt, goal)
  claim search.leads_on(next, goal, used, last_pitch, spare)

  rules.a_tune_joins(search.rulebook, goal, next.index, next.spot, last_pitch)
  flips_add_up(next, search.dealt, goal, search.dealt.pieces.size)
  prove rules.ends_before(goal, next.end, next.last_pitch)
}

// Of the first `size` tiles, only this one starts between its first beat and its end.
proof fn flips_add_up(next: Placing, dealt: Board, goal: Board, size: Int) {
  require next.describes(dealt, goal) and 0 <= size <= dealt.pieces.size
  claim range_list(0, size).count(index => is_flipped_from(dealt, goal, index, next.spot.beat))
    == range_list(0, size).count(index => is_flipped_from(dealt, goal, index, next.end))
      + (if next.is_flipped and next.index < size { 1 } else { 0 })

  if size > 0 { flips_add_up(next, dealt, goal, size - 1) }
}

proof fn one_tile_to_a_pose(dealt: Tile, one: Tile, other: Tile) {
  require one.is_pose_of(dealt) and other.is_pose_of(dealt) and one.pose == other.pose
  claim identical(one, other)
}
