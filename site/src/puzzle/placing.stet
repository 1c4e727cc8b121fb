// The steps of a search that lays tiles from left to right. Hints, par and tools/scout each look
// for something different among the same steps.
import ../music/scale { highest_pitch, lowest_pitch }
import ../music/tile { Pose, Tile, every_pose, ticks_per_beat }
import ./board { Board, Spot, fits }
import ./rules { Rulebook }

part proofs/placing

// One way to lay one tile. `end` is the beat after its last. It's flipped if its notes differ from
// those that it has on the board that's being searched.
pub data Placing {
  index: Int,
  pose: Pose,
  spot: Spot,
  end: Int,
  first_pitch: Int,
  last_pitch: Int,
  is_flipped: Bool,
}

pub fn Placing.apply(self, edit arranged: Board) {
  arranged.set_pose(@index, @pose)
  arranged.lay(@index, @spot)
}

// How far a search has got. All that matters to the rest of the tune is which tiles have been used,
// as a bit for each, and where the melody is.
pub data Frontier { used: Int = 0, beat: Int = 0, last_pitch: Int? = none }

// Whether a placing on this beat is of a tile that's still free, and makes a smooth join.
pub fn Frontier.admits(self, rulebook: Rulebook, next: Placing) -> Bool {
  claim result == (not @has_used(next.index) and @joins(rulebook, next))

  if (@used >> next.index) & 1 == 1 { return false }
  last = @last_pitch else return true
  (next.first_pitch - last).abs() <= rulebook.widest_join
}

pub fn Frontier.after(self, next: Placing) -> Frontier {
  claim result.follows(self, next)

  Frontier { used: @used | (1 << next.index), beat: next.end, last_pitch: next.last_pitch }
}

// Whether a tune may end here, once the bars are full.
pub fn Frontier.ends_well(self, rulebook: Rulebook) -> Bool {
  last = @last_pitch else return true
  not rulebook.ends_at_home or scale.is_home(last)
}

// Each way to start a tile on a beat, with no clash.
pub fn placings_at(rulebook: Rulebook, dealt: Board, beat: Int) -> List<Placing> {
  claim every goal: Board {
    every index in 0..goal.pieces.size {
      if could_start(rulebook, dealt, goal, index, beat) { offers(result, dealt, goal, index) }
    }
  }

  var found = List<Placing>()
  for index, piece in dealt.pieces {
    invariant every goal: Board {
      every done in 0..index {
        if could_start(rulebook, dealt, goal, done, beat) { offers(found, dealt, goal, done) }
      }
    }

    if beat + piece.tile.beats > dealt.beats { continue }
    found += in_any_pose(rulebook, dealt, index, beat)
  }

  found
}

fn in_any_pose(rulebook: Rulebook, dealt: Board, index: Int, beat: Int) -> List<Placing> {
  claim every goal: Board {
    if could_start(rulebook, dealt, goal, index, beat) { offers(result, dealt, goal, index) }
  }

  var found = List<Placing>()
  for at, pose in every_pose {
    invariant every goal: Board {
      if could_start(rulebook, dealt, goal, index, beat)
          and every_pose[..at].has(goal.pieces[index].tile.pose) {
        offers(found, dealt, goal, index)
      }
    }

    found += at_any_height(rulebook, dealt, index, pose, beat)
  }

  found
}

fn at_any_height(
  rulebook: Rulebook,
  dealt: Board,
  index: Int,
  pose: Pose,
  beat: Int,
) -> List<Placing> {
  claim every goal: Board {
    if could_start(rulebook, dealt, goal, index, beat) and goal.pieces[index].tile.pose == pose {
      offers(result, dealt, goal, index)
    }
  }

  posed = dealt.pieces[index].tile.in_pose(pose)

  var found = List<Placing>()
  for floor in lowest_pitch..highest_pitch - posed.height + 1 {
    invariant every goal: Board {
      if could_start(rulebook, dealt, goal, index, beat)
          and identical(goal.pieces[index].tile, posed)
          and goal.pieces[index].spot is some(laid)
          and laid.floor < floor {
        offers(found, dealt, goal, index)
      }
    }

    spot = Spot { beat, floor }
    if not suits_bass(rulebook, posed, spot) {
      prove every goal: Board {
        if could_start(rulebook, dealt, goal, index, beat)
            and identical(goal.pieces[index].tile, posed) {
          goal.pieces[index].spot != spot
        }
      } by {
        rules.a_tune_agrees(rulebook, goal, index, spot)
      }

      continue
    }

    found.push(Placing {
      index,
      pose,
      spot,
      end: beat + posed.beats,
      first_pitch: floor + posed.step_at(0),
      last_pitch: floor + posed.step_at(posed.beats * ticks_per_beat - 1),
      is_flipped: posed.notes != dealt.pieces[index].tile.notes,
    })
  }

  found
}

fn suits_bass(rulebook: Rulebook, posed: Tile, spot: Spot) -> Bool {
  require fits(posed, spot, rulebook.beats())
  claim result == every beat in spot.beat..spot.beat + posed.beats {
    if rulebook.is_strong(beat) {
      scale.agrees(spot.floor + posed.step_at(2 * (beat - spot.beat)), rulebook.bass_at(beat))
    }
  }

  for beat in spot.beat..spot.beat + posed.beats {
    pitch = spot.floor + posed.step_at((beat - spot.beat) * ticks_per_beat)
    if rulebook.is_strong(beat) and not scale.agrees(pitch, rulebook.bass_at(beat)) { return false }
  }

  true
}
