// Writes a trail puzzle's tiles and bass line from a seed.
//
// "Hard 37" has to mean the same puzzle for good, so nothing here may change what a seed gives.
// That includes the order of each list, and the order in which numbers are drawn.
import random { Rng }
import ../music/notation
import ../music/scale { Mode, MusicalKey }
import ../music/tile { Pose }
import ../puzzle/puzzle { Dealt, Puzzle }
import ../puzzle/rules { Meter }
import ./trail { Number, Trail, trail_length }

// A puzzle's meter, and how many beats each of its tiles has.
data Form { meter: Meter, lengths: List<Int> }

fn form(meter: Meter, lengths: List<Int>) -> Form { Form { meter, lengths } }

fn forms_of(walked: Trail) -> List<Form> {
  match walked {
    :easy => [
      form(:common, [4, 4, 4, 4]),
      form(:common, [2, 4, 4, 6]),
      form(:common, [3, 4, 4, 5]),
      form(:march, [4, 4, 4, 4]),
      form(:march, [2, 4, 4, 6]),
    ]
    :medium => [
      form(:common, [4, 4, 4, 4]),
      form(:common, [4, 5, 5, 6]),
      form(:common, [4, 4, 4, 4, 4]),
      form(:common, [4, 4, 4, 6, 6]),
      form(:march, [3, 4, 5, 6]),
      form(:march, [4, 4, 4, 4, 6]),
      form(:waltz, [3, 3, 6, 6]),
      form(:waltz, [4, 5, 6, 6]),
      form(:waltz, [6, 6, 6, 6]),
    ]
    :hard => [
      form(:common, [4, 4, 4, 6, 6]),
      form(:common, [3, 4, 5, 6, 6]),
      form(:common, [4, 4, 4, 4, 4, 4]),
      form(:march, [4, 4, 4, 6, 6]),
      form(:march, [4, 4, 5, 5, 6]),
      form(:march, [2, 4, 4, 4, 4, 6]),
      form(:march, [3, 3, 4, 4, 5, 5]),
      form(:waltz, [3, 3, 6, 6, 6]),
      form(:waltz, [4, 4, 5, 5, 6]),
    ]
  }
}

// In a rhythm, an x starts a note and a dash holds it. Each has three notes or more.
table rhythms_of(meter: Meter, beats: Int) -> Str {
  _      | 2 => "x-xx xxx- xxxx"
  _      | 3 => "x-x-x- x--xx- x-xxx- xxx-x- x-x-xx xxxxx- xxx---"
  _      | 4 => "x-x-x-x- x-x-x--- x---x-x- x--xx-x- x-xxx-x- x-x-xxx- xxx-x--- x--xx--- xxxxx-x-"
  _      | 5 => "x-x-x-x-x- x-x-x-x--- x--xx-x--- x-xxx-x--- xxx-x-x-x- x---x-xxx-"
  :waltz | _ => "x-x-x-x----- x---x-x---x- x-x-x-x---x- x--xx-x---x- x-xxx-x----- x--xx-x-x-x- x-xxxxx-x-x-"
  _      | _ => "x-x-x-x-x--- x--xx-x-x--- x-xxx-x-x--- x---x-x-x--- x-x-xxx-x-x- x--xx--xx--- x-xxx-xxx---"
}

// The bass notes that may follow one, the likelier ones more than once. None of them carries the
// mode's one sour chord, which is on B in a major key and on d in a minor one.
table chords_after(mode: Mode, bass: u8) -> Str {
  :major | 'c' => "cffGGAAde"
  :major | 'd' => "GGGf"
  :major | 'e' => "AAf"
  :major | 'f' => "GGccd"
  :major | 'G' => "cccAe"
  :major | _   => "ffddGe"
  :minor | 'c' => "cffGAABBe"
  :minor | 'e' => "AfB"
  :minor | 'f' => "GGccB"
  :minor | 'G' => "ccA"
  :minor | 'A' => "fGBBe"
  :minor | _   => "ecA"
}

// The bass notes that lead home at the end.
table cadences(mode: Mode) -> Str {
  :major => "GGGf"
  :minor => "GGBf"
}

fn pick<T: Copy>(edit rng: Rng, options: [T]) -> T { options[rng.below(options.size)] }

fn bass_line(edit rng: Rng, mode: Mode, notes: Int) -> Text {
  var line = "c", bass: u8 = 'c'
  for _ in 0..notes - 3 {
    bass = pick(edit rng, chords_after(mode, bass).bytes)
    line.push(bass)
  }

  line.push(pick(edit rng, cadences(mode).bytes))
  line + "c"
}

// How far a tile's melody moves from note to note. It's mostly by a step.
const move_sizes: List<Int> = [0, 1, 1, 1, 1, 1, 1, 1, 1, 1, 1, 2, 2, 2, 3, 4]

// A tile spans an octave at most.
const top_step = 7

fn phrase(edit rng: Rng, meter: Meter, beats: Int) -> Text {
  rhythm = pick(edit rng, rhythms_of(meter, beats).split(' ').list())
  var written = "", step = rng.below(top_step + 1), way = pick(edit rng, [-1, 1])
  for symbol in rhythm.bytes {
    if symbol == '-' {
      written.push('-')
      continue
    }

    written.push(notation.letter_of(step))
    size = pick(edit rng, move_sizes)
    if not (0 <= step + way * size <= top_step) { way = -way }
    step += way * size

    // A melody turns back after a leap, and otherwise tends to keep going.
    if size > 2 or rng.below(4) == 0 { way = -way }
  }

  written
}

// The number settles the form, the key and the tempo, and the seed settles the notes. Most seeds
// make a puzzle that's too easy, and `par` is taken on trust.
pub fn compose(walked: Trail, number: Number, seed: Int, par: Int) -> Puzzle {
  claim result.id == walked.id_of(number) and result.star_for == :par(par)

  serial = Int(walked) * trail_length + number
  var setting = random.new(serial)
  shape = pick(edit setting, forms_of(walked))
  musical_key = MusicalKey { home: 62 + setting.below(8), mode: pick(edit setting, Mode.all) }
  tempo = 88 + 4 * setting.below(15)

  var rng = random.stream(serial, seed), phrases = List<Text>()
  for beats in shape.lengths { phrases.push(phrase(edit rng, shape.meter, beats)) }
  rng.shuffle(edit phrases)
  Puzzle {
    id: walked.id_of(number),
    name: "{walked.title} {number}",
    star_for: :par(par),
    chapter: walked.chapter,
    musical_key,
    tempo,
    meter: shape.meter,
    bass: bass_line(edit rng, musical_key.mode, shape.lengths.sum() / shape.meter.stride),
    deal: List.filled_by(phrases.size, i => Dealt { phrase: i, pose: Pose {} }),
    phrases,
  }
}
