part of par

spec fn is_flipped_from(dealt: Board, goal: Board, index: Int, beat: Int) -> Bool {
  piece = goal.pieces.get(index) else return false
  was = dealt.pieces.get(index) else return false
  piece.spot is some(spot) and spot.beat >= beat and piece.tile.notes != was.tile.notes
}

spec fn flips_from(dealt: Board, goal: Board, beat: Int) -> Int {
  range_list(0, dealt.pieces.size).count(index => is_flipped_from(dealt, goal, index, beat))
}

// The goal is a tune, and the search has a placing for each of its tiles.
spec fn Search.knows(self, goal: Board) -> Bool {
  goal.beats == @dealt.beats
    and @choices.size == goal.beats
    and rules.keeps_every_rule(@rulebook, goal)
    and every index, piece in goal.pieces {
      if piece.spot is some(spot) { offers(@choices[spot.beat], @dealt, goal, index) }
    }
}

// The search has laid the goal's tiles up to a frontier, and has enough flips left for the rest.
spec fn Search.can_reach(self, goal: Board, from: Frontier, spare: Int) -> Bool {
  opaque

  @knows(goal)
    and 0 <= from.beat <= goal.beats
    and rules.ends_before(goal, from.beat, from.last_pitch)
    and flips_from(@dealt, goal, from.beat) <= spare
    and every index: Int {
      if from.has_used(index) {
        goal.pieces.get(index)?.spot is some(spot) and spot.beat < from.beat
      }
    }
}

spec fn Search.leads_on(self, next: Placing, goal: Board, from: Frontier, spare: Int) -> Bool {
  left = if next.is_flipped { spare - 1 } else { spare }
  left >= 0
    and not from.has_used(next.index)
    and from.joins(@rulebook, next)
    and every further: Frontier {
      if further.follows(from, next) { @can_reach(goal, further, left) }
    }
}

proof fn a_goal_ends_well(search: Search, goal: Board, from: Frontier, spare: Int) {
  require from.beat == search.dealt.beats
  claim if search.can_reach(goal, from, spare)
      and search.rulebook.ends_at_home
      and from.last_pitch is some(last) {
    last % 7 == 0
  }

  if search.can_reach(goal, from, spare) {
    rules.a_tune_ends_at_home(search.rulebook, goal, from.last_pitch)
  }
}

proof fn some_choice_leads_on(search: Search, goal: Board, from: Frontier, spare: Int) {
  require 0 <= from.beat < search.choices.size
  claim if search.can_reach(goal, from, spare) {
    any next in search.choices[from.beat] { search.leads_on(next, goal, from, spare) }
  }

  if search.can_reach(goal, from, spare) {
    rules.a_tune_goes_on(search.rulebook, goal, from.beat, from.last_pitch)
    prove any next in search.choices[from.beat] {
      next.describes(search.dealt, goal) and next.spot.beat == from.beat
    }

    prove every next in search.choices[from.beat] {
      if next.describes(search.dealt, goal) and next.spot.beat == from.beat {
        search.leads_on(next, goal, from, spare)
      }
    } by {
      the_next_tile_leads_on(search, next, goal, from, spare)
    }
  }
}

proof fn the_next_tile_leads_on(
  search: Search,
  next: Placing,
  goal: Board,
  from: Frontier,
  spare: Int,
) {
  require search.can_reach(goal, from, spare)
  require next.describes(search.dealt, goal) and next.spot.beat == from.beat
  claim search.leads_on(next, goal, from, spare)

  rules.a_tune_joins(search.rulebook, goal, next.index, next.spot, from.last_pitch)
  flips_add_up(next, search.dealt, goal, search.dealt.pieces.size)
  prove rules.ends_before(goal, next.end, next.last_pitch)
}

// Of the first `size` tiles, only this one starts between its first beat and its end.
proof fn flips_add_up(next: Placing, dealt: Board, goal: Board, size: Int) {
  require next.describes(dealt, goal) and 0 <= size <= dealt.pieces.size
  claim range_list(0, size).count(index => is_flipped_from(dealt, goal, index, next.spot.beat))
    == range_list(0, size).count(index => is_flipped_from(dealt, goal, index, next.end))
      + (if next.is_flipped and next.index < size { 1 } else { 0 })

  if size > 0 { flips_add_up(next, dealt, goal, size - 1) }
}
