// Plays the trails in the page.
import test_tabs { becomes_true, css, open_tab }
import ./helpers { QuietSpeaker, finish_by_hints, load_board, load_notes, tallies, untouched }
import ./puzzle/catalog { puzzles }
import ./puzzle/helpers as boards
import ./puzzle/layout
import ./puzzle/notebook { Notebook }
import ./sound/speaker { Speaker }
import ./trails/atlas

with test_tabs, Speaker = QuietSpeaker {}

test "Next puzzle goes round from 999, and skips what's solved" {
  tab = open_tab("/")
  load_notes(tab, Notebook { ..boards.solved_on(:easy, [1, 2, 4]), last_played: "easy-999" })
  for name in ["Easy 3", "Easy 5"] {
    finish_by_hints(tab)
    tab.click("Next puzzle")
    expect tab.texts(css("h2")) == [name]
  }
}

test "the last puzzle of a trail offers no next one" {
  set_time_limit(120s)
  tab = open_tab("/")
  load_notes(tab, boards.solved_on(:easy, List.filled_by(999, i => i + 1)))
  expect tab.is_visible("That’s a tune!") and not tab.is_visible("Next puzzle")
}

test "once the twelve are all solved, Next puzzle leads to the Easy trail" {
  var notes = Notebook {}
  for played in puzzles { notes.write_down(played, played.original_board()) }
  tab = open_tab("/")
  load_notes(tab, notes)
  tab.click("Next puzzle")
  expect tab.texts(css("h2")) == ["Easy 1"]
}

test "a trail's link offers a friend the tune, and earns them nothing" {
  tiles = layout.of(boards.at_par(atlas.puzzle_at(:hard, 37)))
  tab = open_tab("/")
  load_board(tab, "hard-37", tiles)
  tab.click("Copy link")
  expect (tab.copied() else "").ends_with("/?puzzle=hard-37&tiles={tiles}")

  friend = open_tab("/?puzzle=hard-37&tiles={tiles}", browser: "friend")
  expect friend.has_text(css("dialog"), "“Hard 37”") and friend.is_visible("Listen")
  friend.click("Make my own")
  expect friend.texts(css("h2")) == ["Hard 37"] and friend.count(css(".laid, .tune")) == 0
  expect tallies(friend) == [untouched, untouched, untouched]

  for id in ["hard-0", "hard-1000", "hard-037"] {
    friend.visit("/?puzzle={id}&tiles={tiles}")
    expect friend.is_visible("That link doesn’t hold a whole tune. It may have been cut short.")
    expect friend.count(css("dialog")) == 0
  }
}

test "a trail's tune is saved as a sound file, at its own tempo" {
  set_time_limit(120s)
  tab = open_tab("/")
  load_board(tab, "hard-37", layout.of(boards.at_par(atlas.puzzle_at(:hard, 37))))
  tab.click("Save sound")
  expect becomes_true(60s, () => tab.downloads().size == 1)
  expect tab.downloads()[0].name == "hard-37.wav"

  // It's twice through 24 beats at 136 to the minute, and then a second and a half.
  expect (F64(tab.downloads()[0].body.size - 44) / 88200.0 - 22.68).abs() < 0.01
}
