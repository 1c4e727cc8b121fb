// A pitch counts steps of the scale from the home note, so 0 is home and 7 is home an octave up.

pub const steps_per_octave = 7

// The melody stays between these two, and so does the bass line as it's written.
pub const lowest_pitch = -3
pub const highest_pitch = 8

pub type Pitch = Int where lowest_pitch <= it <= highest_pitch

pub fn is_home(pitch: Int) -> Bool { pitch % steps_per_octave == 0 }

// A note agrees with the bass if it's in the chord that's built on it, in any octave.
pub fn agrees(pitch: Int, bass: Int) -> Bool {
  (pitch - bass).floor_mod(steps_per_octave) is 0 | 2 | 4
}

pub type Mode = major | minor

// `home` is a MIDI note number, in which 60 is middle C and each semitone counts one.
pub data MusicalKey { home: Int, mode: Mode }

table semitones_above_home(mode: Mode, step: Int) -> Int {
  _      | 0 => 0
  _      | 1 => 2
  :major | 2 => 4
  :minor | 2 => 3
  _      | 3 => 5
  _      | 4 => 7
  :major | 5 => 9
  :minor | 5 => 8
  :major | _ => 11
  :minor | _ => 10
}

pub fn MusicalKey.midi_number(self, pitch: Int) -> Int {
  octaves = pitch.floor_div(steps_per_octave)
  @home + 12 * octaves + semitones_above_home(@mode, pitch.floor_mod(steps_per_octave))
}

// A key starts on its home note and climbs by whole tones, but for the two semitones that make it
// major or minor.
pub proof fn a_key_has_its_own_scale(musical_key: MusicalKey, pitch: Int) {
  require 0 <= musical_key.home <= 127 and -100 <= pitch <= 100

  spec step = pitch.floor_mod(7)
  spec is_semitone = if musical_key.mode == :major { step is 2 | 6 } else { step is 1 | 4 }
  claim musical_key.midi_number(0) == musical_key.home
  claim musical_key.midi_number(pitch + 1) - musical_key.midi_number(pitch)
    == if is_semitone { 1 } else { 2 }
}

// The A above middle C is number 69, and is tuned to 440 Hz.
pub fn MusicalKey.hertz(self, pitch: Int) -> F64 {
  440.0 * (F64(@midi_number(pitch) - 69) / 12.0).exp2()
}

test "the scales are the white keys from C and from A" {
  c_major = MusicalKey { home: 60, mode: :major }
  a_minor = MusicalKey { home: 69, mode: :minor }
  expect List.filled_by(9, i => c_major.midi_number(i - 1)) == [59, 60, 62, 64, 65, 67, 69, 71, 72]
  expect List.filled_by(9, i => a_minor.midi_number(i - 1)) == [67, 69, 71, 72, 74, 76, 77, 79, 81]
  expect a_minor.hertz(0) == 440.0 and a_minor.hertz(-7) == 220.0
}
