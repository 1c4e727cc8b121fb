// Opening a puzzle.
import test_tabs { css, open_tab, wait }
import ./helpers { click_all, open_puzzle, saved_layout }

with test_tabs

test "choosing the puzzle that's open stops the playing, but keeps the selection and Undo" {
  tab = open_tab("/")
  click_all(tab, ["Lime tile", "Lay down", "Play"])
  expect saved_layout(tab, "first-light") == "1ee-2-0af-1if" and tab.is_visible("Stop")
  open_puzzle(tab, "First Light")
  expect tab.is_visible("Play") and tab.texts(css(".chosen")) == ["Lime tile"]
  tab.click("Undo")
  expect saved_layout(tab, "first-light") == "1ee-2-0af-1"
}

test "a puzzle with fewer tiles can be opened while the last tile of a big one is sounding" {
  tab = open_tab("/")
  open_puzzle(tab, "The Notebook")
  tab.click("Sand tile")
  open_puzzle(tab, "Night Sky")
  wait(5s)
  expect tab.texts(css(".chosen")) == ["Amber tile"] and tab.count(css(".slot")) == 4
}

test "a later puzzle states its own rules, and counts its own bars" {
  tab = open_tab("/")
  open_puzzle(tab, "Please Stand")
  expect tab.texts(css(".rules strong")) == ["Smooth joins", "Strong beats agree", "End at home"]
  expect tab.is_visible("Where two tiles meet, the tune moves 1 step at most.")
  expect tab.has_text(css(".rules"), "On beat 1 of each bar, the tune passes through a ring.")
  expect tab.texts(css(".beat")).join("") == "123123123123123123"
  expect tab.count(css(".beat.strong")) == 6 and tab.count(css(".house")) == 2
}
