// Decides what's played on each tick. Making the sound is left to synth.stet.
import ../music/scale { steps_per_octave }
import ../music/tile { ticks_per_beat }
import ../puzzle/board { Board, LaidNote }
import ../puzzle/puzzle { Puzzle }
import ../puzzle/rules { Rulebook }

// Each instrument plays this many octaves above the pitch that it's given.
pub table Instrument | octave: Int {
  lead               | 0
  bass               | -2
  clock              | 2
  strings            | -1
  harp               | -1
  bell               | 1
  drum               | -3
}

// A tune that's being worked on has only the ticking bass. A finished one has the band, whose bells
// join in on every other time round.
pub type Backing = unaccompanied | bass_line | band | band_with_bells

pub fn band_for(round: Int) -> Backing {
  if round % 2 == 0 { :band } else { :band_with_bells }
}

// `length` is in ticks. A sound is louder if it's accented.
pub data Sound { instrument: Instrument, pitch: Int, length: Int, is_accented: Bool = false }

// The notes to play to someone who starts listening at a tick. One that's being held then is struck
// afresh, for what's left of it.
pub fn melody_from(board: Board, first: Int) -> List<LaidNote> {
  // They hear all that's judged from there on, since none of it began too early to be played.
  claim every tick: Int {
    if tick >= first and board.pitch_at(tick) is not none {
      any note in result { note.tick >= first and note.is_sounding(tick) }
    }
  }

  // They hear nothing else.
  claim every note in result {
    every tick: Int {
      if note.is_sounding(tick) { board.pitch_at(tick) == note.pitch }
    }
  }

  // The notes that begin later are heard whole, so none is tied or split.
  claim every note in board.melody() {
    if note.tick >= first { result.has(note) }
  }

  unfinished = board.melody().filter(note => note.tick + note.length > first)
  unfinished.map(note => {
    start = max(note.tick, first)
    LaidNote { ..note, tick: start, length: note.tick + note.length - start }
  })
}

// The sounds that begin on a tick.
pub fn sounds_at(
  rulebook: Rulebook,
  melody: [LaidNote],
  backing: Backing,
  tick: Int,
) -> List<Sound> {
  require 0 <= tick < rulebook.beats() * ticks_per_beat
  spec bass = rulebook.bass_at(tick / 2)

  // The lead plays a note if one begins here, and never two. The bells only double it.
  claim result.count(sound => sound.instrument == :lead)
    == if melody.any(note => note.tick == tick) { 1 } else { 0 }
  claim every sound in result {
    if sound.instrument is :lead | :bell {
      melody.has(LaidNote { tick, pitch: sound.pitch, length: sound.length })
    }
  }

  // The bass that's heard is the one that the rules go by, and it's there on each strong beat.
  claim every sound in result {
    if sound.instrument == :bass { sound.pitch == bass }
  }

  claim if backing != :unaccompanied and tick % 2 == 0 and rulebook.is_strong(tick / 2) {
    any sound in result { sound.instrument == :bass and sound.is_accented }
  }

  // The band plays only notes that agree with it.
  claim every sound in result {
    if sound.instrument is :harp | :strings { scale.agrees(sound.pitch, bass) }
  }

  var sounds = List<Sound>()
  if melody.first_where(note => note.tick == tick) is some(note) {
    sounds.push(Sound { instrument: :lead, pitch: note.pitch, length: note.length })
    if backing == :band_with_bells {
      sounds.push(Sound { instrument: :bell, pitch: note.pitch, length: note.length })
    }
  }

  match backing {
    :unaccompanied => sounds
    :bass_line => sounds + bass_line_at(rulebook, tick)
    :band | :band_with_bells => sounds + band_at(rulebook, tick)
  }
}

// This holds for any board, with its tiles flipped or not, and with or without gaps.
pub proof fn the_lead_plays_what_is_judged(
  rulebook: Rulebook,
  board: Board,
  backing: Backing,
  tick: Int,
) {
  require board.beats == rulebook.beats() and 0 <= tick < 2 * board.beats

  claim if board.melody() returns melody {
    if sounds_at(rulebook, melody, backing, tick) returns sounds {
      // Whatever it plays has the pitch that's judged, for as long as it lasts.
      (every sound in sounds {
        if sound.instrument == :lead {
          every held in tick..tick + sound.length { board.pitch_at(held) == sound.pitch }
        }
      })
        // It plays each of the tune's notes, at its time and for its length.
        and every note in melody {
          if note.tick == tick {
            sounds.has(Sound { instrument: :lead, pitch: note.pitch, length: note.length })
          }
        }
    }
  }
}

fn bass_line_at(rulebook: Rulebook, tick: Int) -> List<Sound> {
  if tick % ticks_per_beat != 0 { return [] }
  beat = tick / ticks_per_beat
  is_accented = rulebook.is_strong(beat)
  [
    Sound { instrument: :bass, pitch: rulebook.bass_at(beat), length: ticks_per_beat, is_accented },
    Sound { instrument: :clock, pitch: if is_accented { 4 } else { 0 }, length: 1, is_accented },
  ]
}

// The harp climbs the chord and comes back, in steps above the bass.
const harp_pattern: List<Int> = [0, 4, 7, 9, 7, 4]

fn band_at(rulebook: Rulebook, tick: Int) -> List<Sound> {
  root = rulebook.bass_at(tick / ticks_per_beat)
  chord_length = rulebook.meter.stride * ticks_per_beat
  place = tick % chord_length
  var sounds: List<Sound> = [
    Sound { instrument: :harp, pitch: root + harp_pattern[place], length: 2 },
  ]
  if place == 0 {
    sounds.push(Sound { instrument: :bass, pitch: root, length: chord_length, is_accented: true })
    sounds.push(Sound { instrument: :drum, pitch: 0, length: 1, is_accented: true })
    for above in [0, 2, 4] {
      // Folding the chord into one octave keeps the strings from jumping about.
      pitch = (root + above).floor_mod(steps_per_octave)
      sounds.push(Sound { instrument: :strings, pitch, length: chord_length })
    }
  } else if place % ticks_per_beat == 0 {
    sounds.push(Sound { instrument: :clock, pitch: 0, length: 1 })
  }

  sounds
}

// A sound in a puzzle's key and tempo. `start` and `length` are in seconds.
pub data Tone { instrument: Instrument, hertz: F64, start: F64, length: F64, is_accented: Bool }

pub fn tick_length(played: Puzzle) -> Duration { 1m / (played.tempo * ticks_per_beat) }

pub fn Sound.tone(self, played: Puzzle, start: Duration) -> Tone {
  Tone {
    instrument: @instrument,
    hertz: played.musical_key.hertz(@pitch + @instrument.octave * steps_per_octave),
    start: start.float_seconds(),
    length: (tick_length(played) * @length).float_seconds(),
    is_accented: @is_accented,
  }
}
