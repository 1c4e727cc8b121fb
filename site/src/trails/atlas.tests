// These go through all 2,997 puzzles.
import codec
import sha256
import ../catalog/twelve
import ../puzzle/census { Shape, shapes_of, take_census }
import ../puzzle/flips
import ../puzzle/par

fn puzzles_of(walked: Trail) -> List<Puzzle> { List.filled_by(999, i => puzzle_at(walked, i + 1)) }

// A ninth of a trail, which keeps each run of a slow test short.
fn stretch_of(walked: Trail, ninth: Int) -> List<Puzzle> {
  List.filled_by(111, i => puzzle_at(walked, 111 * ninth + i + 1))
}

fn stated_par(tried: Puzzle) -> Int {
  :par(stated) = tried.star_for else panic("a trail puzzle has a par")
  stated
}

test "every puzzle keeps its row of the table, and states the par that the census finds" {
  set_time_limit(120s)
  walked = each(Trail.all)
  (join, ends_at_home) = (if walked == :hard { 1 } else { 2 }, walked != :easy)
  for tried in stretch_of(walked, each(0..9)) {
    (rulebook, dealt) = (tried.rulebook(), tried.opening_board())
    expect rulebook.widest_join == join and rulebook.ends_at_home == ends_at_home
    expect rulebook.beats() == dealt.beats and dealt.beats % tried.meter.beats_per_bar == 0
    expect dealt.pieces.all(piece => piece.spot is none)

    counted = take_census(tried, join, ends_at_home)
    (tiles, beats, stated, tunes) =
      (dealt.pieces.size, dealt.beats, stated_par(tried), counted.tunes)
    expect counted.par == stated
    expect match walked {
      :easy => tiles == 4 and beats == 16 and stated >= 1 and tunes <= 2000
      :medium => 4 <= tiles <= 5 and 16 <= beats <= 24 and stated >= 2 and tunes <= 500
      :hard => 5 <= tiles <= 6 and beats == 24 and stated >= 3 and tunes <= 200
    }
  }
}

test "by the game's own rules, every puzzle has a tune at its par, and none with fewer flips" {
  set_time_limit(120s)
  for tried in stretch_of(each(Trail.all), each(0..9)) {
    (rulebook, dealt, stated) = (tried.rulebook(), tried.empty_board(), stated_par(tried))
    expect par.tune_within(rulebook, dealt, stated).map(tune => flips.count(dealt, tune)) == stated
    expect par.tune_within(rulebook, dealt, stated - 1) is none
  }
}

test "every puzzle's tiles move mostly by a step, over a bass that begins and ends at home" {
  for tried in puzzles_of(each(Trail.all)) {
    var moves = List<Int>()
    for phrase in tried.phrases {
      notes = shapes_of(phrase)[0]
      expect notes.size >= 3
      for i in 1..notes.size { moves.push((notes[i].0 - notes[i - 1].0).abs()) }
    }

    expect moves.all(steps => steps <= 4) and 2 * moves.count(steps => steps == 1) >= moves.size
    expect tried.rulebook().bass.first() == 0 and tried.rulebook().bass.last() == 0
  }
}

test "however they're flipped, no two tiles of a puzzle are alike, nor two puzzles' sets of them" {
  var seen = Set<List<Shape>>()
  for tried in twelve.puzzles + Trail.all.flat_map(puzzles_of) {
    tiles = tried.phrases.map(phrase => shapes_of(phrase).sorted()[0]).sorted()
    if tried.star_for is :par(_) { expect Set.of(tiles).size == tiles.size }
    seen.add(tiles)
  }

  expect seen.size == 12 + 2997
}

test "each trail varies its meter, key, mode and tempo, all along its length" {
  walked = each(Trail.all)
  stretch = stretch_of(walked, each(0..9))

  // Sixteen beats can't make a waltz.
  expect Set.of(stretch.map(it => it.meter)).size == if walked == :easy { 2 } else { 3 }
  expect Set.of(stretch.map(it => it.musical_key.home)).size == 8
  expect Set.of(stretch.map(it => it.musical_key.mode)).size == 2
  expect Set.of(stretch.map(it => it.tempo)).size >= 10
}

fn written_out(tried: Puzzle) -> Text {
  tiles = tried.empty_board().pieces.map(piece => {
    piece.tile.notes.map(note => "{note.step}" + "-".repeat(note.length - 1)).join("")
  })

  setting =
    "{tried.meter.name} {tried.musical_key.home} {tried.musical_key.mode.name} {tried.tempo}"
  "{tried.id}, {tried.name}, {setting}, {tried.bass}, {tiles.join(" ")}, par {stated_par(tried)}"
}

// If this fails, people's saves and links would open other puzzles. Undo the change that did it.
test "each name means the puzzle that it always has" {
  expect written_out(puzzle_at(:hard, 37))
    == "hard-37, Hard 37, march 68 minor 136, cAfGAfcBABGc, 0---1-0-3--- 4-321-0--- 1-0-3--- 321-0--- 0-1-2-3-2-, par 3"
  everything = Trail.all.flat_map(puzzles_of).map(written_out).join("\n")
  expect codec.hex(sha256.sha256(everything))
    == "6e9a2905cb582f37f25fcb7e28508aa838f7866277bfff583fefa395340d3c3d"
}
