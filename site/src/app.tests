import test_tabs { css, open_tab }
import ./helpers { click_all, open_puzzle }

with test_tabs

test "the first puzzle opens with its bars counted out and two tiles laid" {
  tab = open_tab("/")
  expect tab.texts(css("h2")) == ["First Light"]
  expect tab.texts(css(".bars li")) == ["Bar 1", "Bar 2", "Bar 3", "Bar 4"]
  expect tab.texts(css(".beat")).join("") == "1234123412341234"
  expect tab.texts(css(".beat.strong")).join("") == "13131313"
  expect tab.count(css(".laid")) == 2
  expect tab.is_visible("Violet tile at bar 1, beat 1")
  expect tab.is_visible("Amber tile at bar 2, beat 1")
}

test "a ridge is drawn from its tile's notes" {
  tab = open_tab("/")

  // The violet tile is e e f g, with two ticks to each note.
  expect tab.attribute(css(".laid.color-2 .crest"), "d")
    == "M0 2.5L0.5 2.5H1.5L2.5 2.5H3.5L4.5 1.5H5.5L6.5 0.5H7.5H8"
}

test "the coach's advice follows the first puzzle, and ends when that's solved" {
  tab = open_tab("/")
  expect tab.has_text(css(".coach"), "try Backward")
  tab.click("Backward")
  expect tab.has_text(css(".coach"), "Drag the other tiles")
  click_all(tab, ["Lime tile", "Backward", "Lay down", "Lower", "Teal tile", "Lay down"])
  expect tab.has_text(css(".coach"), "Red marks")
  click_all(tab, ["Lower", "Clear"])
  expect tab.count(css(".coach")) == 0
}

test "keys don't reach the board from behind the help" {
  tab = open_tab("/")
  tab.click("How to play")
  expect tab.has_text(css("dialog"), "Upside down")
  tab.press("b")
  tab.press("escape")
  expect tab.count(css("dialog")) == 0 and tab.is_disabled("Undo")
  tab.press("b")
  expect tab.is_enabled("Undo")
}

test "the biggest puzzle fits a small phone" {
  tab = open_tab("/")
  tab.resize(340, 700)
  open_puzzle(tab, "The Notebook")
  click_all(tab, ["Lay down", "Sand tile", "Lay down"])
  expect not tab.overflows_horizontally(css("html"))
    and not tab.overflows_horizontally(css(".tools"))
}

test "clicking about at random breaks nothing" {
  set_time_limit(120s)
  tab = open_tab("/")
  tab.run_random_steps(120)
}
