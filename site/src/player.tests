import random
import test_tabs { css, open_tab, wait }
import ./catalog/twelve { puzzles }
import ./helpers {
  Device, QuietSpeaker, click_all, every_key, finish_first_puzzle, load_board, open_puzzle,
  percent_of, stroke,
}
import ./model { Tune, modeled }
import ./puzzle/helpers as boards
import ./puzzle/layout
import ./sound/score { Instrument, Tone }

with test_tabs, Speaker = QuietSpeaker {}

// The first puzzle has 126 beats to the minute, and 16 beats.
const beat = 476ms
const whole_tune = 7600ms

fn tones(instrument: Instrument, after: Int = 0) -> List<Tone> {
  Speaker.play.calls[after..]
    .map(call => call.args.tone)
    .filter(tone => tone.instrument == instrument)
}

// What an instrument has played, as MIDI numbers. The first puzzle's home is 67, which is a G.
fn notes(instrument: Instrument, after: Int = 0) -> List<Int> {
  tones(instrument, after: after)
    .map(tone => (69.0 + 12.0 * (tone.hertz / 440.0).log2()).round().to_int_clamped(0, 127))
}

test "an unfinished tune is played in time over the ticking bass, with its gaps left silent" {
  tab = open_tab("/")
  expect Speaker.play.calls.is_empty()
  tab.click("Play")
  wait(whole_tune)
  expect notes(:lead) == [71, 71, 72, 74, 69, 71, 72, 74]
  expect notes(:bass) == [43, 43, 48, 48, 38, 38, 43, 43, 40, 40, 45, 45, 38, 38, 43, 43]
  expect notes(:harp) == []
  for i, tone in tones(:clock) { expect (tone.start - F64(i) * 60.0 / 126.0).abs() < 0.001 }
}

test "the tune goes round until it's stopped, and a flip is heard without starting over" {
  tab = open_tab("/")
  tab.click("Play")
  wait(beat / 4)
  tab.click("Backward")
  wait(whole_tune)
  expect notes(:lead) == [71, 71, 72, 74, 74, 72, 71, 69, 71]
  tab.click("Stop")
  wait(whole_tune)
  expect notes(:lead).size == 9 and tab.count(css(".playhead")) == 0
}

test "the firefly and the count follow what's being heard" {
  tab = open_tab("/")
  tab.press("p")
  wait(beat * 6 + beat / 4)
  expect tab.texts(css(".beat.now")) == ["3"]
  expect (percent_of(tab, ".firefly", "left") - 39.06).abs() < 0.01
  expect (percent_of(tab, ".firefly", "top") - 45.83).abs() < 0.01
  wait(beat * 2)
  expect tab.texts(css(".beat.now")) == ["1"] and tab.count(css(".firefly")) == 0
}

test "a tile in the tray is heard by itself, and again when it's flipped" {
  tab = open_tab("/")
  tab.click("Lime tile")
  wait(whole_tune)
  tab.click("Upside down")
  wait(whole_tune)
  expect notes(:lead) == [71, 69, 67, 67, 67, 69, 71, 71] and notes(:bass) == []
}

test "a laid tile is heard as it's been turned, and so is the tune that this makes" {
  tab = open_tab("/")
  tab.click("Upside down")
  wait(whole_tune)
  expect notes(:lead) == [69, 67, 66, 64]

  load_board(tab, "first-light", "0ee-0md-0af-0id")
  tab.click("Teal tile")
  tab.press("u")
  tab.click("Stop")
  begun = Speaker.play.calls.size
  tab.click("Play")
  wait(whole_tune)
  expect notes(:lead, after: begun) == [71, 71, 72, 74, 74, 72, 71, 69, 67, 67, 69, 71, 69, 71, 71]
}

test "a turn that's refused plays nothing" {
  tab = open_tab("/")
  load_board(tab, "first-light", "1ec-2-0af-1")
  tab.click("Upside down")
  expect tab.has_text(css("body"), "no room")
  wait(whole_tune)
  expect Speaker.play.calls.is_empty()
}

test "letting go anywhere on a laid tile's outline selects the tile, and plays it once" {
  set_time_limit(120s)
  tab = open_tab("/")
  slip = each(0.0, 3.0, 6.0, 120.0)
  stroke(
    tab,
    each(Device.all),
    :on("Violet tile", 20.0, 10.0),
    :on("Violet tile", 20.0 + slip, 10.0),
  )
  wait(beat * 6)
  expect notes(:lead) == [71, 71, 72, 74]
  expect tab.texts(css(".chosen")) == ["Violet tile"] and tab.is_disabled("Undo")
}

test "a complaint plays the beats around it" {
  tab = open_tab("/")
  tab.click(css(".complaints li:first-child button"))
  wait(whole_tune)
  expect notes(:lead) == [74, 69, 71] and notes(:bass) == [48, 38, 38]
}

test "a complaint about a long note plays that note, though it began some beats before" {
  (id, tiles, heading, lead) = each(
    ("night-sky", "0ef-0-0-0ak", "A leap at bar 2, beat 1", [77, 70, 70].list()),
    ("moonlit-water", "0ae-0-0-0-0", "A clash at bar 2, beat 1", [71].list()),
    ("please-stand", "0-0oe-0-0-0", "A loose end at bar 6, beat 3", [71].list()),
  )
  tab = open_tab("/")
  load_board(tab, id, tiles)
  tab.click(css(".complaint strong", text: heading))
  wait(5s)
  expect notes(:lead) == lead
}

test "finishing a tune sets it going with the band, which leaves if the tune is broken" {
  tab = open_tab("/")
  finish_first_puzzle(tab)
  begun = Speaker.play.calls.size
  expect tab.is_visible("Stop")
  wait(whole_tune)

  // This is Ode to Joy, from its second note.
  expect notes(:lead, after: begun) == [71, 72, 74, 74, 72, 71, 69, 67, 67, 69, 71, 69, 67, 67]
  expect notes(:harp).size == 32 and notes(:bell) == []
  wait(beat)
  expect notes(:bell) == [83]
  tab.click("Take back")
  broken = Speaker.play.calls.size
  wait(whole_tune)
  expect notes(:harp, after: broken) == [] and notes(:bass, after: broken).size == 16
}

test "a muted page makes no sound, but still shows the beat" {
  tab = open_tab("/")
  click_all(tab, ["Mute", "Backward", "Play"])
  wait(beat + beat / 4)
  expect Speaker.play.calls.is_empty() and tab.texts(css(".beat.now")) == ["2"]
  tab.click("Mute")
  wait(beat)
  expect notes(:lead) == [72]
}

test "Mute cuts off what's sounding" {
  tab = open_tab("/")
  click_all(tab, ["Play", "Mute"])
  expect Speaker.hush.calls.size == 1
}

test "Mute lasts from one puzzle to the next, but not through a reload" {
  tab = open_tab("/")
  tab.click("Mute")
  open_puzzle(tab, "Night Sky")
  expect tab.attribute("Mute", "aria-pressed") == "true"
  tab.reload()
  expect tab.texts(css("h2")) == ["Night Sky"] and tab.attribute("Mute", "aria-pressed") == "false"
}

test "the original can be heard whatever is on the board, and the firefly doesn't mislead" {
  tab = open_tab("/")
  finish_first_puzzle(tab)
  click_all(tab, ["Stop", "Backward"])
  wait(whole_tune)
  begun = Speaker.play.calls.size
  tab.click("Hear the original")
  expect tab.count(css(".playhead")) == 1 and tab.count(css(".firefly")) == 0
  wait(whole_tune * 2)
  expect notes(:lead, after: begun) == [71, 71, 72, 74, 74, 72, 71, 69, 67, 67, 69, 71, 69, 67, 67]
  expect tab.is_visible("Hear the original")
}

test "a tune from a link is played as it was made, and falls silent when it's put away" {
  tab = open_tab("/?puzzle=first-light&tiles=0ee-2me-0af-0id")
  tab.click("Listen")
  wait(whole_tune)
  expect notes(:lead) == [71, 71, 72, 74, 74, 72, 71, 69, 67, 67, 69, 71, 69, 71, 71]
  wait(beat)
  click_all(tab, ["Listen", "Make my own"])
  wait(whole_tune)
  expect notes(:lead).size == 16
}

// What an instrument has played, each as its first tick, its MIDI number and its length in ticks.
fn part(tune: Tune, instrument: Instrument) -> List<(Int, Int, Int)> {
  played = tones(instrument)
  numbers = notes(instrument)
  List.filled_by(played.size, i => {
    (ticks_in(tune, played[i].start), numbers[i], ticks_in(tune, played[i].length))
  })
}

fn ticks_in(tune: Tune, seconds: F64) -> Int {
  ticks = seconds * F64(tune.terms.tempo) / 30.0
  expect (ticks - ticks.round()).abs() < 0.01
  ticks.round().to_int_clamped(0, 999)
}

// This stops half a tick short of the end, before the tune can go round again.
fn listen_to(tune: Tune) { wait(15s * (2 * tune.cells.size - 1) / tune.terms.tempo) }

test "each puzzle plays what's on the board in its own key and tempo, over its own bass line" {
  set_time_limit(120s)
  index = each(0..modeled.size)
  id = modeled[index].id
  tiles = layout.of(boards.jumbled(modeled[index], u64(index), gaps: 1))
  tune = model.read_tune(id, tiles)
  tab = open_tab("/")
  load_board(tab, id, tiles)
  tab.click("Play")
  listen_to(tune)
  expect part(tune, :lead) == tune.notes()
  expect part(tune, :bass) == List.filled_by(tune.cells.size / 2, at => {
    (2 * at, tune.terms.midi_number(tune.bass_under(at)) - 24, 2)
  })

  // The beats that are stressed are the ones that rule 2 is about.
  stressed = tones(:bass).filter(tone => tone.is_accented)
  expect stressed.map(tone => ticks_in(tune, tone.start) / 2) == tune.strong_beats()
  expect notes(:harp) == []
}

test "each puzzle's band plays the chords of its own key" {
  set_time_limit(120s)
  played = puzzles[each(0..puzzles.size)]
  (id, tiles) = (played.id, layout.of(played.original_board()))
  tune = model.read_tune(id, tiles)
  tab = open_tab("/")
  load_board(tab, id, tiles)
  tab.click("Play")
  listen_to(tune)
  expect part(tune, :lead) == tune.notes()
  for instrument in [Instrument.bass, Instrument.harp, Instrument.strings] {
    expect not notes(instrument).is_empty()
    for (tick, number, _) in part(tune, instrument) {
      chord = model.chord_on(tune.bass_under(tick / 2))
      expect chord.any(pitch => (tune.terms.midi_number(pitch) - number) % 12 == 0)
    }
  }
}

test "Scarborough Fair is heard in D minor" {
  tab = open_tab("/")
  load_board(tab, "herb-garden", layout.of(model.puzzle_of("herb-garden").original_board()))
  tab.click("Play")
  wait(10s)
  expect notes(:lead) == [74, 74, 72, 69, 69, 67, 65, 64, 60, 62, 69, 67, 65, 64, 62, 60, 62]
}

test "the count and the bass note that are lit keep time in a waltz" {
  tab = open_tab("/")
  load_board(tab, "please-stand", "0-0-0-0-0")
  tab.click("Play")

  // A beat lasts 600 ms, so this is the second beat of the third bar.
  wait(600ms * 7 + 100ms)
  expect tab.texts(css(".beat.now")) == ["2"] and tab.count(css(".beat.now:nth-child(8)")) == 1
  expect tab.count(css(".bass-note.now")) == 1
    and tab.count(css(".bass-note.now:nth-child(3)")) == 1
  expect (percent_of(tab, ".playhead", "left") - 38.89).abs() < 0.01
}

test "whatever is pressed during play, each tone is timed for the moment that the playhead is at" {
  set_time_limit(120s)
  tab = open_tab("/")
  if each(true, false) { tab.press("m") }
  var rng = random.new(each(1, 2))
  var keys = every_key + List.filled(5, "m")
  rng.shuffle(edit keys)

  // A speaker counts a tone's start in seconds from when it was last told to start over.
  var seconds = 0.0, heard = 0
  for key in ["p"] + keys {
    starts = Speaker.start_over.calls.size
    tab.press(key)
    if Speaker.start_over.calls.size > starts { seconds = 0.0 }
    for _ in 0..12 {
      wait(50ms)
      for call in Speaker.play.calls[heard..] {
        expect seconds - 0.01 <= call.args.tone.start <= seconds + 0.06
      }

      heard = Speaker.play.calls.size
      seconds += 0.05
    }
  }

  expect heard >= 5
}
