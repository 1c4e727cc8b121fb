// Counts a puzzle's tunes and finds its par, from README.md's words. Like model.tests, it shares no
// code with the game, and takes only the puzzle's written notes and deal.
import ../model
import ./puzzle { Puzzle }

// A tile's heights and lengths, measured from its lowest note.
pub type Shape = List<(Int, Int)>

// A phrase in each of its poses, in the order of a layout's digits.
pub fn shapes_of(phrase: Str) -> List<Shape> {
  "0123".bytes.map(digit => {
    notes = model.flipped_notes(phrase, digit)
    lowest = notes.map(note => note.0).min() else panic("a tile has notes")
    notes.map(((pitch, length)) => (pitch - lowest, length))
  })
}

// A tile in one pose at one height. `sound` has a letter for each note, and dashes to hold it.
data Choice { tile: Int, flips: Int, pitches: List<Int>, sound: Text }

fn choices_of(written: Puzzle) -> List<Choice> {
  var found = List<Choice>()
  for tile, dealt in written.deal {
    shapes = shapes_of(written.phrases[dealt.phrase])
    digit =
      (if dealt.pose.is_backward { 1 } else { 0 }) + (if dealt.pose.is_upside_down { 2 } else { 0 })
    for shape in Set.of(shapes) {
      for floor in -3..=8 {
        if shape.any(note => floor + note.0 > 8) { continue }
        var choice = Choice {
          tile,
          flips: if shape == shapes[digit] { 0 } else { 1 },
          pitches: [],
          sound: "",
        }

        for (height, length) in shape {
          for held in 0..length {
            choice.pitches.push(floor + height)
            choice.sound.push(if held == 0 { "GABcdefgabCD"[floor + height + 3] } else { '-' })
          }
        }

        found.push(choice)
      }
    }
  }

  found
}

// `tunes` has the fewest flips with which each tune has been made. `agreeable` has, for each tick,
// the choices that can start there without a clash.
data Search {
  join: Int,
  ends_at_home: Bool,
  agreeable: List<List<Choice>>,
  tunes: Map<Text, Int> = Map(),
}

fn Search.go_on(edit self, sound: Str, used: [Int], last: Int, flips: Int) {
  if sound.size == @agreeable.size {
    if @ends_at_home and last is not 0 | 7 { return }
    @tunes[sound] = min(@tunes.get(sound) else flips, flips)
    return
  }

  joining = @agreeable[sound.size].filter(next => {
    not used.has(next.tile) and (used.is_empty() or (next.pitches[0] - last).abs() <= @join)
  })

  for next in joining {
    @go_on(
      sound + next.sound,
      used + [next.tile],
      next.pitches[next.pitches.size - 1],
      flips + next.flips,
    )
  }
}

pub data Census { tunes: Int, par: Int? }

pub fn take_census(written: Puzzle, join: Int, ends_at_home: Bool) -> Census {
  ticks = written.phrases.join("").size
  chords = written.bass.replace(" ", "").bytes.map(letter => model.chord_on(model.pitch_of(letter)))
  chord_length = ticks / chords.size
  choices = choices_of(written)
  agreeable = List.filled_by(ticks, start => {
    choices.filter(choice => {
      if start % 2 == 1 or start + choice.pitches.size > ticks { return false }
      for i, pitch in choice.pitches {
        tick = start + i
        if tick % chord_length == 0 and not chords[tick / chord_length].has(pitch) { return false }
      }

      true
    })
  })

  var search = Search { join, ends_at_home, agreeable }
  search.go_on("", [], 0, 0)
  Census { tunes: search.tunes.size, par: search.tunes.values().min() }
}
