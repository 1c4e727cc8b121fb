import ../catalog/twelve { puzzles }
import ../puzzle/helpers { jumbled }

// Each sound of one instrument in a puzzle's original tune, as its tick, pitch and length.
fn part(played: Puzzle, backing: Backing, instrument: Instrument) -> List<(Int, Int, Int)> {
  original = played.original_board()
  var heard = List<(Int, Int, Int)>()
  for tick in 0..original.beats * 2 {
    for sound in sounds_at(played.rulebook(), original.melody(), backing, tick) {
      if sound.instrument == instrument { heard.push((tick, sound.pitch, sound.length)) }
    }
  }

  heard
}

test "the lead plays exactly the notes that the rules judge, under any backing" {
  played = puzzles[each(0..puzzles.size)]
  original = played.original_board()
  for backing in Backing.all {
    var sounding = List<Int?>()
    for (tick, pitch, length) in part(played, backing, :lead) {
      expect tick == sounding.size
      sounding.grow_by(length, pitch)
    }

    expect sounding == List.filled_by(original.beats * 2, tick => original.pitch_at(tick))
  }
}

test "the lead plays what's judged when tiles are flipped, moved or missing" (
  seed: u64,
  backing: Backing,
) {
  for played in puzzles {
    arranged = jumbled(played, seed, gaps: Int(seed % 3))
    var sounding = List<Int?>.filled(arranged.beats * 2, none)
    for tick in 0..arranged.beats * 2 {
      for sound in sounds_at(played.rulebook(), arranged.melody(), backing, tick) {
        if sound.instrument == :lead { sounding[tick..tick + sound.length].fill(sound.pitch) }
      }
    }

    expect sounding == List.filled_by(arranged.beats * 2, tick => arranged.pitch_at(tick))
  }
}

test "the bass ticks on every beat, and changes on the strong ones" {
  bass = part(puzzles[0], :bass_line, :bass)
  expect bass.map(it => it.0) == List.filled_by(16, beat => beat * 2)
  expect bass.map(it => it.1) == [0, 0, 3, 3, -3, -3, 0, 0, -2, -2, 1, 1, -3, -3, 0, 0]
}

test "the band plays only notes that agree with the bass" {
  played = puzzles[each(0..puzzles.size)]
  for instrument in [Instrument.bass, Instrument.harp, Instrument.strings] {
    heard = part(played, :band, instrument)
    expect not heard.is_empty()
    expect heard.all(((tick, pitch, _)) => scale.agrees(pitch, played.rulebook().bass_at(tick / 2)))
  }
}

test "the bass is below the lowest note that a tile can reach" {
  played = puzzles[each(0..puzzles.size)]
  expect played.rulebook().bass
    .all(pitch => pitch + Instrument.bass.octave * 7 < scale.lowest_pitch)
}
