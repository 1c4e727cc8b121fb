import test_tabs { css, open_tab }
import ../helpers {
  click_all, note_pitches, on_tick, open_puzzle, pitches, positions, sky_of, violet,
}

with test_tabs

test "the first puzzle opens with its bars counted out and two tiles laid" {
  tab = open_tab("/")
  expect tab.texts(css("h2")) == ["First Light"]
  expect tab.texts(css(".bars li")) == ["Bar 1", "Bar 2", "Bar 3", "Bar 4"]
  expect tab.texts(css(".beat")).join("") == "1234123412341234"
  expect tab.texts(css(".beat.strong")).join("") == "13131313"
  expect tab.count(css(".laid")) == 2
  expect tab.is_visible("Violet tile at bar 1, beat 1")
  expect tab.is_visible("Amber tile at bar 2, beat 1")
}

test "a ridge is drawn from its tile's notes" {
  tab = open_tab("/")

  // The violet tile is e e f g, with two ticks to each note.
  expect tab.attribute(css(".laid.color-2 .crest"), "d")
    == "M0 2.5L0.5 2.5H1.5L2.5 2.5H3.5L4.5 1.5H5.5L6.5 0.5H7.5H8"
}

test "the rings are on the notes of each chord, and the notes are drawn at their pitches" {
  tab = open_tab("/")
  rings = positions(tab, ".ring")
  expect Set.of(rings.map(it => it.0.floor().to_int_clamped(-99, 99))).keys()
    == [0, 4, 8, 12, 16, 20, 24, 28]

  // The first two chords are c e g and f a c.
  expect rings.filter(it => it.0 == 0.5).map(it => it.1) == [-3.0, 0.0, 2.0, 4.0, 7.0]
  expect rings.filter(it => it.0 == 4.5).map(it => it.1) == [-2.0, 0.0, 3.0, 5.0, 7.0]
  expect positions(tab, ".ring.lit") == [on_tick(0, 2), on_tick(4, 3), on_tick(8, 1)]
  expect note_pitches(tab, violet) == [2, 2, 3, 4]

  // The amber tile was dealt backward, and has to be drawn that way round.
  expect positions(tab, ".laid.color-0 .note")
    == [(9.0, 1.0), (11.0, 2.0), (13.0, 3.0), (15.0, 4.0)]
}

test "the houses are level with the home notes" {
  tab = open_tab("/")
  open_puzzle(tab, "Pony Ride")
  expect pitches(tab, ".house") == [0, 7]
}

test "the bass line rises and falls with its notes" {
  tab = open_tab("/")
  heights = tab.bounding_boxes(css(".bass-note")).map(box => box.y)
  expect heights.map(y => ((heights[0] - y) / 4.0).round())
    == [0.0, 3.0, -3.0, 0.0, -2.0, 1.0, -3.0, 0.0]
}

test "the glow at an open end covers just the steps that could join it" {
  tab = open_tab("/")
  expect positions(tab, ".reach") == [on_tick(16, 4)]
  row = sky_of(tab).row_height()
  expect 4.0 * row < tab.bounding_box(css(".reach")).height < 5.0 * row
  click_all(tab, ["Later", "Later"])
  expect positions(tab, ".reach") == [on_tick(8, 4), on_tick(23, 1)]
}
