// Reads the shorthand in which the puzzles' tunes are written. Each character is one tick. A letter
// starts a note, a dash holds it, and spaces are only for the eye. Every tune is written as if its
// home were c.
import ./scale { Pitch, lowest_pitch }
import ./tile { Note, Tile }

// From the lowest pitch to the highest. The capitals are outside the home octave.
const letters = "GABcdefgabCD"

// A tile, and the pitch of its lowest note where it was written.
pub data Phrase { tile: Tile, floor: Int }

pub fn read_pitch(letter: u8) -> Pitch? { (try letters.bytes.find(letter)) + lowest_pitch }

pub fn letter_of(pitch: Pitch) -> u8 { letters[pitch - lowest_pitch] }

pub fn read_phrase(written: Str) -> Phrase? {
  floor = try written.bytes.filter_map(read_pitch).min()
  var notes = List<Note>()
  for symbol in written.bytes {
    match symbol {
      ' ' => continue
      '-' => {
        held = try notes.pop()
        notes.push(Note { ..held, length: held.length + 1 })
      }
      else => notes.push(Note { step: (try read_pitch(symbol)) - floor, length: 1 })
    }
  }

  Phrase { tile: try Tile.of(notes), floor }
}

test "a phrase is measured from its lowest note" {
  phrase = read_phrase("e--B CC") else panic("that's three beats")
  expect phrase.floor == -1
  expect phrase.tile.notes.map(note => (note.step, note.length)) == [(3, 3), (0, 1), (8, 1), (8, 1)]
}

test "what isn't a whole number of beats of notes is refused" {
  expect read_phrase(each("", "-c", "c", "cx", "cde")) is none
}
