// Looks for a tune with few flipped tiles, by trying every way to lay them from left to right. A
// puzzle's par is the fewest with which one is found.
import ../music/scale { highest_pitch, lowest_pitch }
import ../music/tile { Pose, every_pose, ticks_per_beat }
import ./board { Board, Spot }
import ./flips
import ./hints { suits_bass }
import ./rules { Rulebook }

// One way to lay one tile. `end` is the beat after its last.
pub data Placing {
  index: Int,
  pose: Pose,
  spot: Spot,
  end: Int,
  first_pitch: Int,
  last_pitch: Int,
  is_flipped: Bool,
}

pub fn Placing.joins(self, rulebook: Rulebook, last_pitch: Int?) -> Bool {
  last = last_pitch else return true
  (@first_pitch - last).abs() <= rulebook.widest_join
}

// Each way to start a tile on a beat, with no clash.
pub fn placings_at(rulebook: Rulebook, dealt: Board, beat: Int) -> List<Placing> {
  var found = List<Placing>()
  for index, piece in dealt.pieces {
    if beat + piece.tile.beats > dealt.beats { continue }
    for pose in every_pose {
      posed = piece.tile.in_pose(pose)
      for floor in lowest_pitch..highest_pitch - posed.height + 1 {
        spot = Spot { beat, floor }
        if not suits_bass(rulebook, posed, spot) { continue }
        found.push(Placing {
          index,
          pose,
          spot,
          end: beat + posed.beats,
          first_pitch: floor + posed.step_at(0),
          last_pitch: floor + posed.step_at(posed.beats * ticks_per_beat - 1),
          is_flipped: posed.notes != piece.tile.notes,
        })
      }
    }
  }

  found
}

// The tiles that finish a tune from a beat on, with no more than `spare` of them flipped. `choices`
// has the placings for each beat, and `is_used` says which tiles lie before this one.
fn find_ending(
  rulebook: Rulebook,
  choices: [List<Placing>],
  is_used: [Bool],
  beat: Int,
  last_pitch: Int?,
  spare: Int,
) -> List<Placing>? {
  if beat == choices.size {
    if rulebook.ends_at_home and last_pitch is some(last) and not scale.is_home(last) {
      return none
    }

    return List<Placing>()
  }

  for next in choices[beat] {
    left = if next.is_flipped { spare - 1 } else { spare }
    if left < 0 or is_used[next.index] or not next.joins(rulebook, last_pitch) { continue }
    var now_used = is_used.list()
    now_used[next.index] = true
    rest = find_ending(rulebook, choices, now_used, next.end, next.last_pitch, left) else continue
    return rest + [next]
  }

  none
}

// An accepted arrangement with no more than this many tiles flipped, if there is one.
pub fn tune_within(rulebook: Rulebook, dealt: Board, most_flips: Size) -> Board? {
  require dealt.beats == rulebook.beats()

  choices = List.filled_by(dealt.beats, beat => placings_at(rulebook, dealt, beat))
  is_used = List.filled(dealt.pieces.size, false)
  var tune = copy dealt
  for placing in try find_ending(rulebook, choices, is_used, 0, none, most_flips) {
    tune.set_pose(placing.index, placing.pose)
    tune.lay(placing.index, placing.spot)
  }

  if not rules.is_accepted(rulebook, tune) or flips.count(dealt, tune) > most_flips {
    panic("the search keeps the rules")
  }

  tune
}
