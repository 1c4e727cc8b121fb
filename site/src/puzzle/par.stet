// Looks for a tune with few flipped tiles, by trying every way to lay them from left to right. A
// puzzle's par is the fewest with which one is found.
import ../music/scale { highest_pitch, lowest_pitch }
import ../music/tile { Pose, Tile, every_pose, ticks_per_beat }
import ./board { Board, Spot }
import ./flips
import ./hints { suits_bass }
import ./rules { Rulebook }

part proofs/par

// One way to lay one tile. `end` is the beat after its last.
pub data Placing {
  index: Int,
  pose: Pose,
  spot: Spot,
  end: Int,
  first_pitch: Int,
  last_pitch: Int,
  is_flipped: Bool,
}

pub fn Placing.joins(self, rulebook: Rulebook, last_pitch: Int?) -> Bool {
  last = last_pitch else return true
  (@first_pitch - last).abs() <= rulebook.widest_join
}

// Each way to start a tile on a beat, with no clash.
pub fn placings_at(rulebook: Rulebook, dealt: Board, beat: Int) -> List<Placing> {
  claim every goal: Board {
    every index in 0..goal.pieces.size {
      if could_start(rulebook, dealt, goal, index, beat) { offers(result, dealt, goal, index) }
    }
  }

  var found = List<Placing>()
  for index, piece in dealt.pieces {
    invariant every goal: Board {
      every done in 0..index {
        if could_start(rulebook, dealt, goal, done, beat) { offers(found, dealt, goal, done) }
      }
    }

    if beat + piece.tile.beats > dealt.beats { continue }
    found += in_any_pose(rulebook, dealt, index, beat)
  }

  found
}

fn in_any_pose(rulebook: Rulebook, dealt: Board, index: Int, beat: Int) -> List<Placing> {
  claim every goal: Board {
    if could_start(rulebook, dealt, goal, index, beat) { offers(result, dealt, goal, index) }
  }

  var found = List<Placing>()
  for at, pose in every_pose {
    invariant every goal: Board {
      if could_start(rulebook, dealt, goal, index, beat)
          and every_pose[..at].has(goal.pieces[index].tile.pose) {
        offers(found, dealt, goal, index)
      }
    }

    found += at_any_height(rulebook, dealt, index, pose, beat)
  }

  prove every pose: Pose { every_pose.has(pose) }
  found
}

fn at_any_height(
  rulebook: Rulebook,
  dealt: Board,
  index: Int,
  pose: Pose,
  beat: Int,
) -> List<Placing> {
  claim every goal: Board {
    if could_start(rulebook, dealt, goal, index, beat) and goal.pieces[index].tile.pose == pose {
      offers(result, dealt, goal, index)
    }
  }

  posed = dealt.pieces[index].tile.in_pose(pose)
  prove every goal: Board {
    if could_start(rulebook, dealt, goal, index, beat) and goal.pieces[index].tile.pose == pose {
      identical(goal.pieces[index].tile, posed)
    }
  } by {
    one_tile_to_a_pose(dealt.pieces[index].tile, goal.pieces[index].tile, posed)
  }

  var found = List<Placing>()
  for floor in lowest_pitch..highest_pitch - posed.height + 1 {
    invariant every goal: Board {
      if could_start(rulebook, dealt, goal, index, beat)
          and identical(goal.pieces[index].tile, posed)
          and goal.pieces[index].spot is some(laid)
          and laid.floor < floor {
        offers(found, dealt, goal, index)
      }
    }

    spot = Spot { beat, floor }
    if not suits_bass(rulebook, posed, spot) {
      prove every goal: Board {
        if could_start(rulebook, dealt, goal, index, beat)
            and identical(goal.pieces[index].tile, posed) {
          goal.pieces[index].spot != spot
        }
      } by {
        rules.a_tune_agrees(rulebook, goal, index, spot)
      }

      continue
    }

    found.push(Placing {
      index,
      pose,
      spot,
      end: beat + posed.beats,
      first_pitch: floor + posed.step_at(0),
      last_pitch: floor + posed.step_at(posed.beats * ticks_per_beat - 1),
      is_flipped: posed.notes != dealt.pieces[index].tile.notes,
    })
  }

  found
}

// `choices` has the placings for each beat.
data Search { rulebook: Rulebook, dealt: Board, choices: List<List<Placing>> }

// The tiles that finish a tune from a beat on, with no more than `spare` of them flipped. `used`
// has the tiles that lie before that beat.
fn Search.find_ending(
  self,
  used: [Int],
  beat: Int,
  last_pitch: Int?,
  spare: Int,
) -> List<Placing>? {
  claim every goal: Board {
    if @can_reach(goal, used, beat, last_pitch, spare) { result is not none }
  }

  if beat == @dealt.beats {
    if @rulebook.ends_at_home and last_pitch is some(last) and not scale.is_home(last) {
      prove every goal: Board { not @can_reach(goal, used, beat, last_pitch, spare) } by {
        ends_well(self, goal, used, last_pitch, spare)
      }

      return none
    }

    return List<Placing>()
  }

  for at, next in @choices[beat] {
    invariant every goal: Board {
      every tried in @choices[beat][..at] { not @leads_on(tried, goal, used, last_pitch, spare) }
    }

    left = if next.is_flipped { spare - 1 } else { spare }
    if left < 0 or used.has(next.index) or not next.joins(@rulebook, last_pitch) { continue }
    rest = @find_ending(used + [next.index], next.end, next.last_pitch, left) else continue
    return rest + [next]
  }

  prove every goal: Board { not @can_reach(goal, used, beat, last_pitch, spare) } by {
    some_choice_leads_on(self, goal, used, beat, last_pitch, spare)
  }

  none
}

// An accepted arrangement of the tiles that were dealt, each in any of its poses.
spec fn is_tune_of(goal: Board, rulebook: Rulebook, dealt: Board) -> Bool {
  rules.keeps_every_rule(rulebook, goal)
    and goal.pieces.size == dealt.pieces.size
    and every i, piece in goal.pieces { piece.tile.is_pose_of(dealt.pieces[i].tile) }
}

// An accepted arrangement with no more than this many tiles flipped, if there is one.
pub fn tune_within(rulebook: Rulebook, dealt: Board, most_flips: Size) -> Board? {
  require dealt.beats == rulebook.beats()

  // It misses no tune.
  claim every goal: Board {
    if result is none and is_tune_of(goal, rulebook, dealt) {
      flips.count(dealt, goal) > most_flips
    }
  }

  claim if result is some(tune) {
    rules.is_accepted(rulebook, tune) and flips.count(dealt, tune) <= most_flips
  }

  choices = List.filled_by(dealt.beats, beat => placings_at(rulebook, dealt, beat))
  search = Search { rulebook, dealt, choices }
  prove every goal: Board {
    if is_tune_of(goal, rulebook, dealt) and flips_from(dealt, goal, 0) <= most_flips {
      search.can_reach(goal, [], 0, none, most_flips)
    }
  }

  prove every goal: Board {
    if is_tune_of(goal, rulebook, dealt) { flips_from(dealt, goal, 0) <= flips.count(dealt, goal) }
  }

  var tune = copy dealt
  for placing in try search.find_ending([], 0, none, most_flips) {
    tune.set_pose(placing.index, placing.pose)
    tune.lay(placing.index, placing.spot)
  }

  if not rules.is_accepted(rulebook, tune) or flips.count(dealt, tune) > most_flips {
    panic("the search keeps the rules")
  }

  tune
}
