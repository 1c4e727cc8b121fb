import test_tabs { css, open_tab }

with test_tabs

test "the first puzzle opens with its bars counted out and two tiles laid" {
  tab = open_tab("/")
  expect tab.texts(css("h2")) == ["First Light"]
  expect tab.texts(css(".bars li")) == ["Bar 1", "Bar 2", "Bar 3", "Bar 4"]
  expect tab.texts(css(".beat")).join("") == "1234123412341234"
  expect tab.texts(css(".beat.strong")).join("") == "13131313"
  expect tab.count(css(".laid")) == 2
  expect tab.is_visible("Violet tile at bar 1, beat 1")
  expect tab.is_visible("Amber tile at bar 2, beat 1")
}

test "a ridge is drawn from its tile's notes" {
  tab = open_tab("/")

  // The violet tile is e e f g, with two ticks to each note.
  expect tab.attribute(css(".laid.color-2 .crest"), "d")
    == "M0 2.5L0.5 2.5H1.5L2.5 2.5H3.5L4.5 1.5H5.5L6.5 0.5H7.5H8"
}
