// Reads the whole page back, in every puzzle, and compares it with the model. Places are measured
// in the browser's own layout, so the style sheets are checked too.
import test_tabs { BrowserTab, css, open_tab, wait }
import ../helpers { load_board, on_tick, positions, saved_layout, sky_of }
import ../model { Tune, modeled }
import ../puzzle/helpers as boards
import ../puzzle/layout

with test_tabs

fn expect_rules(tab: BrowserTab, tune: Tune) {
  steps = if tune.terms.join == 1 { "1 step" } else { "2 steps" }
  strong = if tune.terms.bar == 4 { "beats 1 and 3" } else { "beat 1" }
  var stated: List<Text> = [
    "Smooth joins",
    "Where two tiles meet, the tune moves {steps} at most.",
    "Strong beats agree",
    "On {strong} of each bar, the tune passes through a ring. Those are the notes that suit the bass.",
  ]
  if tune.terms.ends_at_home {
    stated += ["End at home", "The last note is level with a house."]
  }

  expect tab.texts(css(".rules strong, .rules small")) == stated
  expect tab.texts(css(".rules .number-badge")) == List.filled_by(stated.size / 2, i => "{i + 1}")
}

// These are what a player goes by to find the beat that a complaint names.
fn expect_bars(tab: BrowserTab, tune: Tune) {
  (bar, beats) = (tune.terms.bar, tune.beats())
  expect tab.texts(css(".bars li")) == List.filled_by(beats / bar, i => "Bar {i + 1}")
  expect positions(tab, ".bar-line", beats: tune.beats()).map(it => it.0)
    == List.filled_by(beats / bar - 1, i => F64(2 * bar * (i + 1)))
  expect tab.texts(css(".beat")) == List.filled_by(beats, beat => "{beat % bar + 1}")
  expect positions(tab, ".beat.strong", beats: tune.beats()).map(it => it.0)
    == tune.strong_beats().map(beat => F64(2 * beat + 1))
}

fn expect_notes(tab: BrowserTab, tune: Tune) {
  var notes = List<(F64, F64)>()
  for tick, cell in tune.cells {
    sounding = cell else continue

    // Each tick that a note is held for moves its middle along by a half.
    if sounding.is_struck {
      notes.push(on_tick(tick, sounding.pitch))
    } else {
      notes[notes.size - 1].0 += 0.5
    }
  }

  expect positions(tab, ".laid .note", beats: tune.beats())
      .sorted_by(it => it.0.floor().to_int_clamped(0, 99))
    == notes
}

fn expect_rings_and_houses(tab: BrowserTab, tune: Tune) {
  var rings = List<(F64, F64)>(), lit = List<(F64, F64)>()
  for i, beat in tune.strong_beats() {
    for pitch in model.chord_on(tune.bass[i]) {
      rings.push(on_tick(2 * beat, pitch))
      if tune.cells[2 * beat]?.pitch == pitch { lit.push(on_tick(2 * beat, pitch)) }
    }
  }

  expect positions(tab, ".ring", beats: tune.beats()) == rings
  expect positions(tab, ".ring.lit", beats: tune.beats()) == lit
  houses: List<Int> = if tune.terms.ends_at_home { [0, 7] } else { [] }
  last = tune.cells[tune.cells.size - 1]?.pitch
  expect positions(tab, ".house", beats: tune.beats()).map(it => it.1)
    == houses.map(pitch => F64(pitch))
  expect positions(tab, ".house.lit", beats: tune.beats()).map(it => it.1)
    == houses.filter(pitch => last == pitch).map(pitch => F64(pitch))
}

// The glow at a tile's open end covers the pitches that could join it, and no others.
fn expect_glows(tab: BrowserTab, tune: Tune) {
  var ends = List<(F64, F64)>()
  for tick in 1..tune.cells.size {
    match (tune.cells[tick - 1], tune.cells[tick]) {
      (some(before), none) => ends.push(on_tick(tick, before.pitch))
      (none, some(after)) => ends.push(on_tick(tick - 1, after.pitch))
      else => {}
    }
  }

  expect positions(tab, ".reach", beats: tune.beats()) == ends
  if ends.is_empty() { return }
  row = sky_of(tab).row_height()
  for glow in tab.bounding_boxes(css(".reach")) {
    expect (glow.height / row / 2.0).floor() == F64(tune.terms.join)
  }
}

fn expect_complaints(tab: BrowserTab, tune: Tune) {
  faults = tune.faults()
  numbers = faults.map(fault => "{fault.rule}")
  expect tab.texts(css(".complaint strong")) == faults.map(fault => fault.heading)
  expect tab.texts(css(".complaint small")) == faults.map(fault => fault.detail)
  expect tab.texts(css(".complaint .number-badge")) == numbers
  expect tab.texts(css(".rules .broken")) == Set.of(numbers).keys().sorted()
  expect tab.texts(css(".mark")) == numbers
  expect positions(tab, ".mark", beats: tune.beats())
    == faults.map(fault => (fault.ticks, fault.pitch))
  expect positions(tab, ".leap", beats: tune.beats())
    == faults.filter(fault => fault.rule == 1).map(fault => (fault.ticks, fault.pitch))
}

fn expect_verdict(tab: BrowserTab, tune: Tune) {
  (empty, faults) = (tune.empty_beats(), tune.faults().size)
  var parts = List<Text>()
  if empty > 0 { parts.push("{empty.with_noun("beat", "beats")} to fill") }
  if faults > 0 { parts.push("{faults.with_noun("thing", "things")} to mend") }
  if tune.is_finished() { parts.push("That’s a tune!") }
  expect tab.texts(css(".summary")) == [parts.join(", ")]
  expect (tab.count(css(".dawn")) == 1) == tune.is_finished()
  expect tab.is_visible("Copy link") == tune.is_finished()
}

fn expect_board(tab: BrowserTab, tune: Tune) {
  // Tiles take a moment to slide and turn over.
  wait(400ms)
  expect_notes(tab, tune)
  expect_rings_and_houses(tab, tune)
  expect_glows(tab, tune)
  expect_complaints(tab, tune)
  expect_verdict(tab, tune)
}

test "each puzzle states its rules, and shows every complaint about a jumble of its tiles" {
  set_time_limit(120s)
  index = each(0..modeled.size)
  id = modeled[index].id
  tab = open_tab("/")
  for seed in 0..3 {
    tiles = layout.of(boards.jumbled(modeled[index], u64(3 * index + seed), gaps: seed))
    load_board(tab, id, tiles)
    expect_board(tab, model.read_tune(id, tiles))
  }

  tune = model.read_tune(id, saved_layout(tab, id))
  expect tab.texts(css("h2")) == [tune.terms.name]
  expect_rules(tab, tune)
  expect_bars(tab, tune)
}

test "the page keeps up with each move, and with the hints that then finish the tune" {
  set_time_limit(120s)

  // The first three have bars of two, four and three.
  id = each("pony-ride", "moonlit-water", "please-stand", "hard-37")
  tab = open_tab("/")
  load_board(tab, id, layout.of(boards.jumbled(model.puzzle_of(id), 1)))
  tab.click("Mute")
  for key in [
    "b", "u", "up", "right", "left", "backspace", "l", "control+z", "h", "h", "h", "h", "h",
  ] {
    tab.press(key)
    expect_board(tab, model.read_tune(id, saved_layout(tab, id)))
  }

  expect tab.is_visible("That’s a tune!")
}
