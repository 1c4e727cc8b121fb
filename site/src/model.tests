// A slow, plain version of the game, written from README.md. It shares no code with the real one,
// and takes only each puzzle's written notes from the catalog.
import ./catalog/catalog
import ./catalog/twelve { puzzles }
import ./puzzle/puzzle { Puzzle }

// How a puzzle is meant to be judged and played. `bar` is in beats, `join` is in steps, and `home`
// is a MIDI number.
pub data Terms {
  name: Text,
  bar: Int,
  join: Int,
  ends_at_home: Bool,
  home: Int,
  is_minor: Bool,
  tempo: Int,
}

const written_terms: List<(Str, Int, Int, Bool, Int, Bool, Int)> = [
  // Name, bar, join, ends at home, home, is minor, tempo.
  ("First Light", 4, 2, false, 67, false, 126),
  ("Fjord at Dawn", 3, 2, false, 64, false, 92),
  ("Late Riser", 4, 2, false, 65, false, 132),
  ("Night Sky", 4, 2, false, 65, false, 120),
  ("Pony Ride", 2, 2, true, 67, false, 112),
  ("Moonlit Water", 4, 2, true, 66, true, 88),
  ("Herb Garden", 3, 2, true, 62, true, 132),
  ("Falling Blocks", 4, 2, true, 69, true, 138),
  ("Please Stand", 3, 1, true, 67, false, 100),
  ("The Notebook", 3, 1, true, 67, false, 126),
  ("Evergreen", 4, 1, true, 65, false, 144),
  ("Long River", 4, 1, true, 62, true, 96),
  ("Easy 2", 4, 2, false, 67, false, 132),
  ("Medium 1", 3, 2, true, 62, true, 112),
  ("Hard 37", 2, 1, true, 68, true, 136),
]

// The twelve, and then one from each trail.
pub const modeled: List<Puzzle> = puzzles + ["easy-2", "medium-1", "hard-37"].map(id => {
  catalog.at(catalog.find(id) else panic("there's no such puzzle"))
})

fn row_of(id: Str) -> Int {
  modeled.find_where(written => written.id == id) else panic("that puzzle isn't modeled")
}

pub fn puzzle_of(id: Str) -> Puzzle { modeled[row_of(id)] }

pub fn terms_of(id: Str) -> Terms {
  (name, bar, join, ends_at_home, home, is_minor, tempo) = written_terms[row_of(id)]
  Terms { name, bar, join, ends_at_home, home, is_minor, tempo }
}

// What sounds on one tick, which tile it's from, and whether a note begins there.
pub data Cell { tile: Int, pitch: Int, is_struck: Bool }

// `cells` has two ticks for each beat, and `bass` has a pitch for each strong beat.
pub data Tune { terms: Terms, bass: List<Int>, cells: List<Cell?> }

pub fn pitch_of(letter: u8) -> Int {
  ("GABcdefgabCD".bytes.find(letter) else panic("not a note")) - 3
}

// A phrase's pitches and lengths, after the flips that a layout's digit stands for.
pub fn flipped_notes(phrase: Str, digit: u8) -> List<(Int, Int)> {
  var notes = List<(Int, Int)>()
  for letter in phrase.bytes {
    if letter == '-' { notes[notes.size - 1].1 += 1 } else { notes.push((pitch_of(letter), 1)) }
  }

  if digit is '1' | '3' { notes.reverse() }
  if digit is '2' | '3' { notes = notes.map(((pitch, length)) => (-pitch, length)) }
  notes
}

// Reads a layout, as it's found in a save or a link.
pub fn read_tune(id: Str, layout: Str) -> Tune {
  written = puzzle_of(id)
  var cells = List<Cell?>.filled(written.phrases.join("").size, none)
  for tile, part in layout.split('-').list() {
    [digit, beat, floor] = part.bytes else continue
    notes = flipped_notes(written.phrases[written.deal[tile].phrase], digit)
    lift = Int(floor) - 'd' - (notes.map(note => note.0).min() else panic("a tile has notes"))
    var tick = 2 * (Int(beat) - 'a')
    for (pitch, length) in notes {
      for held in 0..length {
        cells[tick] = Cell { tile, pitch: pitch + lift, is_struck: held == 0 }
        tick += 1
      }
    }
  }

  Tune { terms: terms_of(id), bass: written.bass.replace(" ", "").bytes.map(pitch_of), cells }
}

// The tune after Upside down on a laid tile, or none if that would take a note out of the sky.
pub fn Tune.turned(self, tile: Int) -> Tune? {
  first = @cells.filter_map(cell => cell).first_where(cell => cell.tile == tile)
    else panic("that tile isn't laid")
  var cells = @cells
  for tick, cell in @cells {
    if cell is some(sounding) and sounding.tile == tile {
      pitch = first.pitch - (sounding.pitch - first.pitch)
      if pitch < -3 or pitch > 8 { return none }
      cells[tick] = Cell { ..sounding, pitch }
    }
  }

  Tune { ..self, cells }
}

pub fn Tune.beats(self) -> Int { @cells.size / 2 }

pub fn Tune.strong_beats(self) -> List<Int> {
  List
    .filled_by(@cells.size / 2, beat => beat)
    .filter(beat => beat % @terms.bar == 0 or (@terms.bar == 4 and beat % 4 == 2))
}

// The pitches in the sky that are in the chord on a bass note, from the lowest up.
pub fn chord_on(bass: Int) -> List<Int> {
  [-14, -7, 0, 7, 14]
    .flat_map(octave => [0, 2, 4].map(above => bass + octave + above))
    .filter(pitch => -3 <= pitch <= 8)
}

// `ticks` and `pitch` say where its mark goes: how far from the left edge, and how high.
pub data Fault { beat: Int, rule: Int, heading: Text, detail: Text, ticks: F64, pitch: F64 }

pub fn Tune.faults(self) -> List<Fault> {
  var found = List<Fault>(), bar = 1, count = 1
  for beat in 0..@cells.size / 2 {
    place = "at bar {bar}, beat {count}"
    if count == @terms.bar { bar += 1 }
    count = count % @terms.bar + 1
    here = @cells[2 * beat] else continue

    if beat > 0 and @cells[2 * beat - 1] is some(before) and before.tile != here.tile {
      rise = here.pitch - before.pitch
      way = if rise > 0 { "climbs" } else { "drops" }
      if rise.abs() > @terms.join {
        found.push(Fault {
          beat,
          rule: 1,
          heading: "A leap {place}",
          detail: "The tune {way} {rise.abs()} steps, which breaks rule 1, “Smooth joins”.",
          ticks: F64(2 * beat),
          pitch: F64(before.pitch + here.pitch) / 2.0,
        })
      }
    }

    if @strong_beats().find(beat) is some(i) and not chord_on(@bass[i]).has(here.pitch) {
      found.push(Fault {
        beat,
        rule: 2,
        heading: "A clash {place}",
        detail: "The note misses the rings, which breaks rule 2, “Strong beats agree”.",
        ticks: F64(2 * beat) + 0.5,
        pitch: F64(here.pitch),
      })
    }

    is_last = 2 * beat + 2 == @cells.size
    if @terms.ends_at_home
        and is_last
        and @cells[2 * beat + 1] is some(last)
        and last.pitch is not 0 | 7 {
      found.push(Fault {
        beat,
        rule: 3,
        heading: "A loose end {place}",
        detail: "The last note misses the houses, which breaks rule 3, “End at home”.",
        ticks: F64(@cells.size) - 0.5,
        pitch: F64(last.pitch),
      })
    }
  }

  found
}

pub fn Tune.empty_beats(self) -> Int { @cells.count(cell => cell is none) / 2 }

pub fn Tune.is_finished(self) -> Bool { @empty_beats() == 0 and @faults().is_empty() }

// Walks up or down the scale from the home note, a step at a time.
pub fn Terms.midi_number(self, pitch: Int) -> Int {
  semitones = if @is_minor { [2, 1, 2, 2, 1, 2, 2] } else { [2, 2, 1, 2, 2, 2, 1] }
  var number = @home
  for step in 0..pitch { number += semitones[step % 7] }
  for step in pitch..0 { number -= semitones[step.floor_mod(7)] }
  number
}

// The melody's notes, each as its first tick, its MIDI number and its length in ticks.
pub fn Tune.notes(self) -> List<(Int, Int, Int)> {
  var notes = List<(Int, Int, Int)>()
  for tick, cell in @cells {
    sounding = cell else continue
    if sounding.is_struck { notes.push((tick, @terms.midi_number(sounding.pitch), 0)) }
    notes[notes.size - 1].2 += 1
  }

  notes
}

// The bass note of the latest strong beat.
pub fn Tune.bass_under(self, beat: Int) -> Int {
  @bass[@strong_beats().count(strong => strong <= beat) - 1]
}
