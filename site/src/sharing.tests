import math { tau }
import test_tabs { becomes_true, css, open_tab }
import ./helpers { finish_first_puzzle, load_board, open_puzzle, tallies, untouched }
import ./model
import ./trails/atlas
import ./trails/helpers as trails

with test_tabs

test "a link shows a friend the tune, and leaves their own board and tunes alone" {
  tab = open_tab("/")
  finish_first_puzzle(tab)
  tab.click("Copy link")
  (_, query) = (tab.copied() else "").cut('?')
  expect query == "puzzle=first-light&tiles=0ee-0md-0af-0id"

  friend = open_tab("/", browser: "friend")
  friend.click("Take back")
  open_puzzle(friend, "Evergreen")
  friend.visit("/?{query else ""}")
  expect friend.is_visible("Someone made you a tune") and friend.count(css(".postcard path")) == 4
  friend.click("Make my own")
  friend.reload()
  expect not friend.is_visible("Someone made you a tune") and friend.is_visible("Puzzle 1 of 12")
  expect friend.count(css(".laid")) == 1 and friend.count(css(".tune")) == 0
}

test "a link's picture has each tile at its own tick and height" {
  tab = open_tab("/?puzzle=first-light&tiles=0ee-0md-0af-0id")
  corners =
    List.filled_by(4, color => tab.attribute(css(".postcard .color-{color}"), "transform") else "")
  expect corners == ["translate(8 4)", "translate(24 7)", "translate(0 4)", "translate(16 6)"]
}

test "a link that's cut short, made up or breaks a rule is turned away" {
  tab = open_tab(
    each(
      "/?puzzle=first-light&tiles=0ee-0md-0a",
      "/?puzzle=first-light",
      "/?puzzle=nowhere&tiles=0ee-0md-0af-0id",
      "/?puzzle=first-light&tiles=1ee-0md-0af-0id",
    )
  )
  expect tab.is_visible("That link doesn’t hold a whole tune. It may have been cut short.")
  expect tab.count(css("dialog")) == 0 and tab.count(css(".laid")) == 2
}

test "a trail's link offers a friend the tune, and earns them nothing" {
  tiles = layout.of(trails.at_par(atlas.puzzle_at(:hard, 37)))
  tab = open_tab("/")
  load_board(tab, "hard-37", tiles)
  tab.click("Copy link")
  expect (tab.copied() else "").ends_with("/?puzzle=hard-37&tiles={tiles}")

  friend = open_tab("/?puzzle=hard-37&tiles={tiles}", browser: "friend")
  expect friend.has_text(css("dialog"), "“Hard 37”") and friend.is_visible("Listen")
  friend.click("Make my own")
  expect friend.texts(css("h2")) == ["Hard 37"] and friend.count(css(".laid, .tune")) == 0
  expect tallies(friend) == [untouched, untouched, untouched]

  for id in ["hard-0", "hard-1000", "hard-037"] {
    friend.visit("/?puzzle={id}&tiles={tiles}")
    expect friend.is_visible("That link doesn’t hold a whole tune. It may have been cut short.")
    expect friend.count(css("dialog")) == 0
  }
}

fn samples_of(file: [u8]) -> List<F64> {
  file[44..].chunks(2).map(pair => F64(i16.wrap(pair.le16(0) else panic("two bytes"))) / 32768.0)
}

// How strongly a MIDI note sounds in a stretch of samples.
fn strength(samples: [F64], note: Int) -> F64 {
  turn = tau * 440.0 * (F64(note - 69) / 12.0).exp2() / 44100.0
  var across = 0.0, up = 0.0
  for i, sample in samples {
    across += sample * (turn * F64(i)).cos()
    up += sample * (turn * F64(i)).sin()
  }

  across * across + up * up
}

test "the saved sound has the tune standing out above the band, and doesn't distort" {
  set_time_limit(120s)
  tab = open_tab("/")
  finish_first_puzzle(tab)
  tab.click("Stop")
  tab.click("Save sound")
  expect becomes_true(60s, () => tab.downloads().size == 1)
  expect tab.downloads()[0].name == "first-light.wav"

  // It's twice through 16 beats at 126 to the minute, and then a second and a half.
  samples = samples_of(tab.downloads()[0].body)
  expect (F64(samples.size) / 44100.0 - 16.74).abs() < 0.01
  expect samples.all(sample => sample.abs() < 0.99) and samples.any(sample => sample > 0.3)

  // A beat is 21,000 samples. This listens to each for the loudest note from C4 to C6.
  notes = List.filled_by(25, i => 60 + i)
  loudest = List.filled_by(15, beat => {
    notes.max_by(note => strength(samples[beat * 21000 + 2000..beat * 21000 + 6000], note)) else 0
  })

  expect loudest == [71, 71, 72, 74, 74, 72, 71, 69, 67, 67, 69, 71, 69, 69, 67]
}

test "a waltz of flipped tiles is saved as it was made, in its own minor key and tempo, both times round" {
  set_time_limit(120s)
  tiles = "3ad-3tk-1kj-2pj-1hk-1dh"
  tune = model.read_tune("herb-garden", tiles)
  tab = open_tab("/")
  load_board(tab, "herb-garden", tiles)
  tab.click("Save sound")
  expect becomes_true(60s, () => tab.downloads().size == 1)
  expect tab.downloads()[0].name == "herb-garden.wav"

  // It's twice through 24 beats at 132 to the minute, and then a second and a half.
  samples = samples_of(tab.downloads()[0].body)
  expect (F64(samples.size) / 44100.0 - 23.32).abs() < 0.01

  // This listens to the start of each note for the loudest of those that the sky can hold.
  notes = List.filled_by(20, i => 57 + i)
  for round in 0..2 {
    loudest = tune.notes().map(((tick, _, _)) => {
      start = (48 * round + tick) * 44100 * 30 / 132
      notes.max_by(note => strength(samples[start + 2000..start + 6000], note)) else 0
    })

    expect loudest == tune.notes().map(note => note.1)
  }
}

test "a trail's tune is saved as a sound file, at its own tempo" {
  set_time_limit(120s)
  tab = open_tab("/")
  load_board(tab, "hard-37", layout.of(trails.at_par(atlas.puzzle_at(:hard, 37))))
  tab.click("Save sound")
  expect becomes_true(60s, () => tab.downloads().size == 1)
  expect tab.downloads()[0].name == "hard-37.wav"

  // It's twice through 24 beats at 136 to the minute, and then a second and a half.
  expect (F64(tab.downloads()[0].body.size - 44) / 88200.0 - 22.68).abs() < 0.01
}

// People keep links and saves like these. If a puzzle's tiles have to change, give it a new id.
const sent_links: List<(Str, Str, Str)> = [
  ("first-light", "3ac-1mh-0ee-0if", "e-d-c-B-d-d-e-f-e-e-f-g-g---ga--"),
  ("fjord-at-dawn", "3ad-1jd-3de-3gd", "g--fecdgdegeefgfecedcdeg"),
  ("late-riser", "2ae-0kf-3ef-3gg", "e-g-e-d-e-f-a-f-g-a-g---e-f-g---"),
  ("night-sky", "3md-0ad-3ef-3id", "c-c-g-g-f---e-e-d---c-c-d-d-c-c-"),
  ("pony-ride", "3ae-1od-3kg-2ef-1gd", "gfedefgge-f-agffcgaff-f-gabgedcc"),
  ("moonlit-water", "2ab-1nd-3kb-2fc-1id", "eAc-------B---fece--eceA--ce--dc"),
  ("herb-garden", "3ad-3tk-1kj-2pj-1hk-1dh", "c-g---g---b-C-C-D-D-b---C-C---b---C-D-C-----D-C-"),
  ("falling-blocks", "0ae-0md-3kd-0ea-1ib", "g-fed--ec-GAB-AGB-A-cee-e-c-c---"),
  ("please-stand", "2ag-0oj-3mj-2ei-1jk", "g-f-g--ab-b-a-C--bC-D-C-b-C-b-C-----"),
  (
    "the-notebook",
    "2ad-2hb-0sc-3pd-1kf-2mh-1ed",
    "g-d-cdefgfa-c-cBA-e-feb-a-gabCC-c-ded-edcBc-----",
  ),
  ("evergreen", "3gf-0nd-3jf-2di-1ag", "g-f-g-a-C-bagf--gee---f-e-e--dc-"),
  ("long-river", "1ah-0ld-1jg-2di-1gk", "g---Caa-aab-CDC-C-bagfe-dcdec---"),
]

test "a link that has already been sent still holds the same tune" {
  for index, sent in sent_links {
    (id, tiles, written) = sent
    (found, tune) = read_link(id, tiles) else panic("the link to {id} was turned away")
    heard = tune.melody().map(note => {
      "GABcdefgabCD"[note.pitch + 3..note.pitch + 4] + "-".repeat(note.length - 1)
    })

    expect found == :twelve(index) and heard.join("") == written
    expect model.read_tune(id, tiles).is_finished()
  }
}

test "a link to a later puzzle opens that puzzle, and is copied back the same" {
  (id, tiles, _) = sent_links[9]
  tab = open_tab("/?puzzle={id}&tiles={tiles}")
  expect tab.has_text(css("dialog"), "“The Notebook”") and tab.count(css(".postcard path")) == 7
  tab.click("Make my own")
  expect tab.is_visible("Puzzle 10 of 12") and tab.count(css(".laid")) == 0
  load_board(tab, id, tiles)
  tab.click("Copy link")
  expect (tab.copied() else "").ends_with("/?puzzle={id}&tiles={tiles}")
}
