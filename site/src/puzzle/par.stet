// Looks for a tune with few flipped tiles, by trying every way to lay them from left to right. A
// puzzle's par is the fewest with which one is found.
import ./board { Board }
import ./flips
import ./placing { Frontier, Placing, is_tune_of, offers, placings_at }
import ./rules { Rulebook }

part proofs/par

// `choices` has the placings for each beat.
data Search { rulebook: Rulebook, dealt: Board, choices: List<List<Placing>> }

// The tiles that finish a tune from a frontier on, with no more than `spare` of them flipped.
fn Search.find_ending(self, from: Frontier, spare: Int) -> List<Placing>? {
  claim every goal: Board {
    if @can_reach(goal, from, spare) { result is not none }
  }

  if from.beat == @dealt.beats {
    if from.ends_well(@rulebook) { return List<Placing>() }
    prove every goal: Board { not @can_reach(goal, from, spare) } by {
      a_goal_ends_well(self, goal, from, spare)
    }

    return none
  }

  for at, next in @choices[from.beat] {
    invariant every goal: Board {
      every tried in @choices[from.beat][..at] { not @leads_on(tried, goal, from, spare) }
    }

    left = if next.is_flipped { spare - 1 } else { spare }
    if left < 0 or not from.admits(@rulebook, next) { continue }
    rest = @find_ending(from.after(next), left) else continue
    return rest + [next]
  }

  prove every goal: Board { not @can_reach(goal, from, spare) } by {
    some_choice_leads_on(self, goal, from, spare)
  }

  none
}

// An accepted arrangement with no more than this many tiles flipped, if there is one.
pub fn tune_within(rulebook: Rulebook, dealt: Board, most_flips: Size) -> Board? {
  require dealt.beats == rulebook.beats()

  // It misses no tune.
  claim every goal: Board {
    if result is none and is_tune_of(goal, rulebook, dealt) {
      flips.count(dealt, goal) > most_flips
    }
  }

  claim if result is some(tune) {
    rules.is_accepted(rulebook, tune) and flips.count(dealt, tune) <= most_flips
  }

  choices = List.filled_by(dealt.beats, beat => placings_at(rulebook, dealt, beat))
  search = Search { rulebook, dealt, choices }
  prove every goal: Board {
    if is_tune_of(goal, rulebook, dealt) and flips_from(dealt, goal, 0) <= most_flips {
      search.can_reach(goal, Frontier {}, most_flips)
    }
  }

  prove every goal: Board {
    if is_tune_of(goal, rulebook, dealt) { flips_from(dealt, goal, 0) <= flips.count(dealt, goal) }
  }

  var tune = copy dealt
  for step in try search.find_ending(Frontier {}, most_flips) { step.apply(edit tune) }

  if not rules.is_accepted(rulebook, tune) or flips.count(dealt, tune) > most_flips {
    panic("the search keeps the rules")
  }

  tune
}
