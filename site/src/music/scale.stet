// A pitch counts steps of the scale from the home note, so 0 is home and 7 is home an octave up.

pub const steps_per_octave = 7

// The melody stays between these two.
pub const lowest_pitch = -3
pub const highest_pitch = 8

pub fn is_home(pitch: Int) -> Bool { pitch % steps_per_octave == 0 }

// A note agrees with the bass if it's in the chord that's built on it, in any octave.
pub fn agrees(pitch: Int, bass: Int) -> Bool {
  (pitch - bass).floor_mod(steps_per_octave) is 0 | 2 | 4
}

pub type Mode = major | minor

// `home` is a MIDI note number, in which 60 is middle C and each semitone counts one.
pub data MusicalKey { home: Int, mode: Mode }
