import test_tabs { css, open_tab }
import ./helpers {
  amber, click_all, crest, drawn_at, lime, load_board, open_number, saved_layout, teal, violet,
}

with test_tabs

test "each flip redraws the ridge, and a second one restores it" {
  tab = open_tab("/")
  tab.click("Violet tile at bar 1, beat 1")
  as_cut = crest(tab, violet)
  tab.click("Backward")
  expect crest(tab, violet) == "M0 0.5L0.5 0.5H1.5L2.5 1.5H3.5L4.5 2.5H5.5L6.5 2.5H7.5H8"
  tab.click("Backward")
  expect crest(tab, violet) == as_cut
  tab.click("Upside down")
  expect crest(tab, violet) == "M0 0.5L0.5 0.5H1.5L2.5 0.5H3.5L4.5 1.5H5.5L6.5 2.5H7.5H8"
  tab.click("Upside down")
  expect crest(tab, violet) == as_cut and drawn_at(tab, violet) == (0, 4)
}

test "a tile slides a step at a time, and stops at the top and the bottom" {
  tab = open_tab("/")
  tab.click("Higher")
  expect drawn_at(tab, amber) == (4, 5)
  for _ in 0..9 { tab.press("up") }
  expect drawn_at(tab, amber) == (4, 8) and tab.is_disabled("Higher")
  for _ in 0..15 { tab.press("down") }
  expect drawn_at(tab, amber) == (4, 0) and tab.is_disabled("Lower")
}

test "a tile changes places with its neighbor, and stops at each end" {
  tab = open_tab("/")
  tab.click("Earlier")
  expect drawn_at(tab, amber).0 == 0 and drawn_at(tab, violet).0 == 4 and tab.is_disabled("Earlier")
  for _ in 0..5 { tab.press("right") }
  expect drawn_at(tab, amber).0 == 12 and drawn_at(tab, violet).0 == 0 and tab.is_disabled("Later")
}

test "a tile in the tray can't be slid, and is laid in the first gap" {
  tab = open_tab("/")
  tab.click("Lime tile")
  expect tab.is_disabled("Higher") and tab.is_disabled("Later")
  tab.press("up")
  expect tab.is_disabled("Undo")
  tab.click("Lay down")
  expect drawn_at(tab, lime).0 == 8 and tab.count(css(".slot.is-laid")) == 3
  expect tab.is_focused("Take back")
  tab.click("Take back")
  expect tab.count(css(".laid")) == 2 and tab.count(css(".slot.is-laid")) == 2
}

test "a tile that no gap holds is laid over another, which goes to the tray in the same step" {
  tab = open_tab("/")
  load_board(tab, "late-riser", "0cd-0-0kd-0")
  click_all(tab, ["Teal tile", "Lay down"])
  expect saved_layout(tab, "late-riser") == "0-0ad-0kd-0"
  tab.click("Undo")
  expect saved_layout(tab, "late-riser") == "0cd-0-0kd-0"
}

test "clearing the board is one step, which can be undone and redone" {
  tab = open_tab("/")
  click_all(tab, ["Teal tile", "Lay down", "Clear"])
  expect tab.count(css(".laid")) == 0 and tab.is_disabled("Clear")
  tab.click("Undo")
  expect drawn_at(tab, teal).0 == 8 and tab.count(css(".laid")) == 3
  tab.press("control+shift+z")
  expect tab.count(css(".laid")) == 0 and tab.is_disabled("Redo")
}

test "a hint mends one tile and says which, and hints can finish the tune" {
  tab = open_tab("/")
  click_all(tab, ["Lime tile", "Hint"])
  expect tab.is_visible("The Amber tile fits like this at bar 2, beat 1.")
  expect tab.texts(css(".chosen")) == ["Amber tile"] and tab.is_visible("8 beats to fill")
  expect drawn_at(tab, violet) == (0, 4)
  click_all(tab, ["Hint", "Hint"])
  expect tab.is_visible("That’s a tune!") and tab.is_disabled("Hint")
  tab.click("Undo")
  expect tab.is_visible("4 beats to fill")
}

test "four hints finish Medium 37 at par" {
  tab = open_tab("/")
  open_number(tab, "Medium", "37")
  for tiles in ["0-0ah-0-0", "0-0ah-0-2ed", "1ke-0ah-0-2ed", "1ke-0ah-0pg-2ed"] {
    tab.click("Hint")
    expect saved_layout(tab, "medium-37") == tiles
  }

  expect tab.is_visible("That’s a tune!") and tab.is_visible("Flipped 2, par 2")
}

test "five hints mend a muddled Hard 37, from left to right" {
  tab = open_tab("/")
  load_board(tab, "hard-37", "1ab-0gg-0qa-0ug-1la")
  expect tab.is_visible("10 things to mend")
  for tiles in [
    "0aa-0gg-0qa-0ug-1la", "0aa-1gc-0qa-0ug-1la", "0aa-1gc-0qa-0ug-0lg", "0aa-1gc-2qg-0ug-0lg",
    "0aa-1gc-2qg-2uh-0lg",
  ] {
    tab.click("Hint")
    expect saved_layout(tab, "hard-37") == tiles
  }

  expect tab.is_visible("That’s a tune!") and tab.is_visible("Flipped 3, par 3")
}

test "hints alone can finish the biggest puzzle" {
  tab = open_tab("/")
  helpers.open_puzzle(tab, "The Notebook")
  for _ in 0..7 { tab.click("Hint") }
  expect tab.is_visible("That’s a tune!")
}

test "a tile in the tray is drawn just as it will be laid" {
  tab = open_tab("/")
  click_all(tab, ["Teal tile", "Backward"])
  in_tray = tab.attribute(css(".slot.color-1 .crest"), "d")
  expect in_tray == "M0 0.5L0.5 0.5H3.5L4.5 0.5H4.5L5.5 1.5H7.5H8"
  tab.click("Lay down")
  expect in_tray == crest(tab, teal)
}
