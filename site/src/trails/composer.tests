import ../puzzle/census { shapes_of }

test "whatever the seed, the tiles fill whole bars, over a bass that begins and ends at home" (
  walked: Trail,
  number: Number,
  seed: u16,
) {
  written = compose(walked, number, seed, 0)
  beats = written.empty_board().beats
  expect beats == written.rulebook().beats() and beats % written.meter.beats_per_bar == 0
  expect written.bass.starts_with("c") and written.bass.ends_with("c")
  expect not written.bass.has(if written.musical_key.mode == :major { 'B' } else { 'd' })
}

test "whatever the seed, each tile has three notes or more, and no move of over four steps" (
  walked: Trail,
  number: Number,
  seed: u16,
) {
  for written in compose(walked, number, seed, 0).phrases {
    notes = shapes_of(written)[0]
    expect notes.size >= 3

    // The tray has room for no taller tile.
    expect notes.all(note => note.0 <= 7)
    for i in 1..notes.size { expect (notes[i].0 - notes[i - 1].0).abs() <= 4 }
  }
}
