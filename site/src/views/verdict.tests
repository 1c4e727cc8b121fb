import test_tabs { BrowserTab, css, open_tab, wait }
import ../helpers { click_all, load_board, open_puzzle, percent_of }

with test_tabs

fn summary(tab: BrowserTab) -> Text { tab.texts(css(".summary")).join("") }

test "each complaint names its beat and a rule that's stated beside it" {
  tab = open_tab("/")
  expect summary(tab) == "8 beats to fill, 2 things to mend"
  expect tab.texts(css(".complaint strong"))
    == ["A leap at bar 2, beat 1", "A clash at bar 2, beat 3"]
  expect tab.texts(css(".complaint small")) == [
    "The tune drops 3 steps, which breaks rule 1, “Smooth joins”.",
    "The note misses the rings, which breaks rule 2, “Strong beats agree”.",
  ]
  expect tab.texts(css(".rules strong")) == ["Smooth joins", "Strong beats agree"]
  expect tab.is_visible("Where two tiles meet, the tune moves 2 steps at most.")
  expect tab.has_text(
    css(".rules"),
    "On beats 1 and 3 of each bar, the tune passes through a ring.",
  )
}

test "a complaint is marked on the board, where it happens" {
  tab = open_tab("/")
  expect tab.texts(css(".mark")) == ["1", "2"]

  // The leap is from g down to d, which are the fifth and the eighth rows of twelve.
  expect (
    percent_of(tab, ".mark:not(.mark + .mark)", "left"),
    percent_of(tab, ".mark:not(.mark + .mark)", "top"),
  ) == (25.0, 50.0)
  expect tab.attribute(css(".leap"), "y1") == "4.5" and tab.attribute(css(".leap"), "y2") == "7.5"

  // The clash is an f, in the thirteenth tick of 32.
  expect (percent_of(tab, ".mark + .mark", "left") - 39.06).abs() < 0.01
  expect (percent_of(tab, ".mark + .mark", "top") - 45.83).abs() < 0.01
}

test "one flip mends both complaints, and lights every ring that's been reached" {
  tab = open_tab("/")
  expect tab.count(css(".ring.lit")) == 3
  tab.click("Backward")
  expect summary(tab) == "8 beats to fill"
  expect tab.count(css(".mark")) == 0 and tab.count(css(".complaint")) == 0
  expect tab.count(css(".ring.lit")) == 4 and tab.count(css(".smooth")) == 1
}

test "an upward leap is called one" {
  tab = open_tab("/")
  click_all(tab, ["Backward", "Higher", "Higher", "Higher"])
  expect tab.is_visible("The tune climbs 3 steps, which breaks rule 1, “Smooth joins”.")
}

test "a complaint selects the tile that it's about" {
  tab = open_tab("/")
  tab.click("Lime tile")
  tab.click(css(".complaints li:last-child button"))
  expect tab.texts(css(".chosen")) == ["Amber tile"]
}

test "an empty board has only beats to fill" {
  tab = open_tab("/")
  tab.click("Clear")
  expect summary(tab) == "16 beats to fill" and tab.count(css(".ring.lit")) == 0
}

test "a waltz that ends away from home is told so, at its last beat" {
  tab = open_tab("/")
  open_puzzle(tab, "Please Stand")

  // The teal tile is laid as e d. Its d is held over the last bar's strong beat, above a bass of c.
  click_all(tab, ["Teal tile", "Lay down"])
  for _ in 0..20 { tab.press("right") }
  expect tab.texts(css(".complaint strong"))
    == ["A clash at bar 6, beat 1", "A loose end at bar 6, beat 3"]
  expect tab.is_visible("The last note misses the houses, which breaks rule 3, “End at home”.")
  expect tab.texts(css(".mark")) == ["2", "3"] and tab.count(css(".house.lit")) == 0

  // The mark for rule 3 is on that d, in the last tick of 36 and the eighth row of twelve.
  expect (percent_of(tab, ".mark + .mark", "left") - 98.61).abs() < 0.01
  expect percent_of(tab, ".mark + .mark", "top") == 62.5
  tab.click("Lower")
  expect summary(tab) == "14 beats to fill" and tab.count(css(".house.lit")) == 1
}

test "a board that's wrong everywhere has every complaint named, and the last can be scrolled to" {
  // This is Pony Ride as bagg DCbb fCDb ffgg AAAA BcdB fgab agff, above a bass of c A c A c f G c.
  tab = open_tab("/")
  load_board(tab, "pony-ride", "1mg-1ah-3ib-1gg-1cg")
  expect summary(tab) == "13 things to mend"
  expect tab.texts(css(".complaint strong")) == [
    "A clash at bar 1, beat 1", "A leap at bar 2, beat 1", "A clash at bar 2, beat 1",
    "A clash at bar 3, beat 1", "A leap at bar 4, beat 1", "A clash at bar 4, beat 1",
    "A leap at bar 5, beat 1", "A clash at bar 5, beat 1", "A clash at bar 6, beat 1",
    "A leap at bar 7, beat 1", "A clash at bar 7, beat 1", "A clash at bar 8, beat 1",
    "A loose end at bar 8, beat 2",
  ]

  tab.scroll_by(css(".side-panels"), 0.0, 5000.0)
  wait(1s)
  list = tab.bounding_box(css(".side-panels"))
  last = tab.bounding_box(css(".complaints li:last-child"))
  expect list.y <= last.y and last.y + last.height <= list.y + list.height + 1.0
}
