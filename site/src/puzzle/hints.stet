// Finds the finished tune that's nearest to what the player has, and suggests one tile of it.
import ../music/scale { highest_pitch, lowest_pitch }
import ../music/tile { Tile, every_pose, ticks_per_beat }
import ./board { Board, Spot, fits }
import ./rules { Rulebook }

// One tile, flipped and placed as it is in a finished tune.
pub data Hint { index: Int, tile: Tile, spot: Spot }

pub fn Hint.apply(self, edit arranged: Board) {
  arranged.set_pose(@index, @tile.pose)
  arranged.lay(@index, @spot)
}

fn Hint.is_followed(self, arranged: Board) -> Bool {
  piece = arranged.pieces[@index]
  piece.spot == @spot and piece.tile.notes == @tile.notes
}

// The earliest tile that's out of place. There's none if the tune is finished, or can't be.
pub fn next(rulebook: Rulebook, arranged: Board) -> Hint? {
  var search = Search { rulebook, arranged }
  var stage = Stage { used: 0, beat: 0, last_pitch: none }
  while stage.beat < arranged.beats {
    hint = try search.best_from(stage)?.hint
    if not hint.is_followed(arranged) { return hint }
    stage = stage.after(hint)
  }

  none
}

// The search lays tiles from left to right. All that matters to the rest of the tune is which have
// been used, as a bit for each, and where the melody has got to.
data Stage { used: Int, beat: Int, last_pitch: Int? }

fn Stage.after(self, hint: Hint) -> Stage {
  Stage {
    used: @used | (1 << hint.index),
    beat: @beat + hint.tile.beats,
    last_pitch: hint.spot.floor + hint.tile.step_at(hint.tile.beats * ticks_per_beat - 1),
  }
}

// The next tile to lay, and how much of the player's work is kept from there to the end.
data Choice { hint: Hint, likeness: Int }

data Search { rulebook: Rulebook, arranged: Board, known: Map<Stage, Choice?> = Map() }

fn Search.best_from(edit self, stage: Stage) -> Choice? {
  if @known.get(stage) is some(answer) { return answer }
  var best: Choice? = none
  for hint in candidates(@rulebook, @arranged, stage) {
    rest = @likeness_from(stage.after(hint)) else continue
    total = likeness(hint, @arranged) + rest
    if total > (best?.likeness else -1) { best = Choice { hint, likeness: total } }
  }

  @known[stage] = best
  best
}

// Returns none if no tune can be finished from this stage.
fn Search.likeness_from(edit self, stage: Stage) -> Int? {
  if stage.beat < @arranged.beats { return @best_from(stage)?.likeness }
  if @rulebook.ends_at_home and not scale.is_home(try stage.last_pitch) { return none }
  0
}

// Leaving one tile untouched counts for more than all the lesser likenesses put together. So each
// hint adds to the tiles that are in place, and following them has to finish the tune.
fn likeness(hint: Hint, arranged: Board) -> Int {
  if hint.is_followed(arranged) { return 4 * arranged.pieces.size }
  piece = arranged.pieces[hint.index]
  same_beat = if piece.spot?.beat == hint.spot.beat { 2 } else { 0 }
  same_pose = if piece.tile.pose == hint.tile.pose { 1 } else { 0 }
  same_beat + same_pose
}

// Each way to lay one more tile with a smooth join and no clash.
fn candidates(rulebook: Rulebook, arranged: Board, stage: Stage) -> List<Hint> {
  var found = List<Hint>()
  for index, piece in arranged.pieces {
    if (stage.used >> index) & 1 == 1 { continue }
    for pose in every_pose {
      posed = piece.tile.in_pose(pose)
      for floor in lowest_pitch..=highest_pitch - posed.height {
        first_pitch = floor + posed.step_at(0)
        leap = (first_pitch - (stage.last_pitch else first_pitch)).abs()
        spot = Spot { beat: stage.beat, floor }
        if leap <= rulebook.widest_join and suits_bass(rulebook, posed, spot) {
          found.push(Hint { index, tile: posed, spot })
        }
      }
    }
  }

  // The first of equally good choices wins, so this keeps hints toward the middle of the sky.
  found.sorted_by(
    hint => (2 * hint.spot.floor + hint.tile.height - lowest_pitch - highest_pitch).abs()
  )
}

pub fn suits_bass(rulebook: Rulebook, posed: Tile, spot: Spot) -> Bool {
  require fits(posed, spot, rulebook.beats())
  claim result == every beat in spot.beat..spot.beat + posed.beats {
    if rulebook.is_strong(beat) {
      scale.agrees(spot.floor + posed.step_at(2 * (beat - spot.beat)), rulebook.bass_at(beat))
    }
  }

  for beat in spot.beat..spot.beat + posed.beats {
    pitch = spot.floor + posed.step_at((beat - spot.beat) * ticks_per_beat)
    if rulebook.is_strong(beat) and not scale.agrees(pitch, rulebook.bass_at(beat)) { return false }
  }

  true
}
