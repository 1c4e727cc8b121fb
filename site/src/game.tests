import test_tabs { TabStorageArea, css, open_blank_tab, open_tab, wait }
import ./helpers {
  amber, click_all, crest, drawn_at, finish_first_puzzle, open_puzzle, save_key, saved_layout,
}

with test_tabs

test "a reload brings back the puzzle, and each puzzle keeps its own board" {
  tab = open_tab("/")
  click_all(tab, ["Backward", "Higher", "Higher", "Undo"])
  flipped = crest(tab, amber)
  open_puzzle(tab, "Pony Ride")
  expect tab.is_disabled("Undo") and tab.count(css(".laid")) == 0
  tab.click("Lay down")
  tab.reload()
  expect tab.is_visible("Puzzle 5 of 12") and tab.count(css(".laid")) == 1
  open_puzzle(tab, "First Light")
  expect crest(tab, amber) == flipped and drawn_at(tab, amber) == (4, 5)
}

test "choosing the puzzle that's open stops the playing, but keeps the selection and Undo" {
  tab = open_tab("/")
  click_all(tab, ["Lime tile", "Lay down", "Play"])
  expect saved_layout(tab, "first-light") == "1ee-2-0af-1if" and tab.is_visible("Stop")
  open_puzzle(tab, "First Light")
  expect tab.is_visible("Play") and tab.texts(css(".chosen")) == ["Lime tile"]
  tab.click("Undo")
  expect saved_layout(tab, "first-light") == "1ee-2-0af-1"
}

test "a puzzle with fewer tiles can be opened while the last tile of a big one is sounding" {
  tab = open_tab("/")
  open_puzzle(tab, "The Notebook")
  tab.click("Sand tile")
  open_puzzle(tab, "Night Sky")
  wait(5s)
  expect tab.texts(css(".chosen")) == ["Amber tile"] and tab.count(css(".slot")) == 4
}

test "a later puzzle states its own rules, and counts its own bars" {
  tab = open_tab("/")
  open_puzzle(tab, "Please Stand")
  expect tab.texts(css(".rules strong")) == ["Smooth joins", "Strong beats agree", "End at home"]
  expect tab.is_visible("Where two tiles meet, the tune moves 1 step at most.")
  expect tab.has_text(css(".rules"), "On beat 1 of each bar, the tune passes through a ring.")
  expect tab.texts(css(".beat")).join("") == "123123123123123123"
  expect tab.count(css(".beat.strong")) == 6 and tab.count(css(".house")) == 2
}

test "a tune stays found after the board is cleared, and another tab's play doesn't erase it" {
  (tab, other) = (open_tab("/"), open_tab("/"))
  finish_first_puzzle(tab)
  tab.click("Clear")
  other.click("Higher")
  expect other.count(css(".laid")) == 2
  tab.reload()
  tab.click("Puzzle 1 of 12")
  expect tab.is_visible("First Light, original found")
  expect tab.is_visible("Night Sky, not yet solved")
}

test "damaged saves give a fresh start, and a made-up tune earns nothing" {
  tab = open_tab("/")
  made_up = `{"last_played":"gone","entries":{"first-light":{"working":"9","tunes":["0-0-0-0"]}}}`
  tab.store(each(TabStorageArea.unsent, TabStorageArea.local), save_key, each("not JSON", made_up))
  tab.reload()
  expect tab.count(css(".laid")) == 2
  tab.click("Puzzle 1 of 12")
  expect tab.is_visible("First Light, not yet solved")
}

test "a save in the default area is carried on from, and is left as it was" {
  older = `{"last_played":"night-sky","entries":{"night-sky":{"working":"0ad-0-0-0","tunes":[]},"first-light":{"working":"0-0-0-0","tunes":["0ee-0md-0af-0id"]}}}`
  tab = open_blank_tab()
  tab.store(:local, save_key, older)
  tab.visit("/")
  tab.click("Higher")
  tab.reload()
  expect saved_layout(tab, "night-sky") == "0ae-0-0-0" and tab.stored(:local, save_key) == older
  tab.click("Puzzle 4 of 12")
  expect tab.is_visible("First Light, original found")
}

test "the game goes on when nothing can be saved" {
  tab = open_blank_tab()
  tab.set_storage_full(true)
  tab.visit("/")
  finish_first_puzzle(tab)
  expect tab.is_visible("That’s a tune!")
}

test "two tabs that are played by turns pool their tunes, and the board changed last is kept" {
  set_time_limit(120s)
  (tab, other) = (open_tab("/"), open_tab("/"))
  for label in ["Backward", "Lime tile", "Backward", "Lay down", "Lower", "Teal tile"] {
    tab.click(label)
    other.click(label)
  }

  tab.click("Upside down")
  for label in ["Lay down", "Lower"] {
    tab.click(label)
    other.click(label)
  }

  for each_tab in [tab, other] {
    expect each_tab.is_visible("You’ve made 2 tunes from these tiles")
  }

  expect tab.has_text(css(".accepted"), "rebuilt the original")
  expect other.has_text(css(".accepted"), "it’s your own")
  tab.reload()
  expect tab.has_text(css(".accepted"), "it’s your own")
}

test "a board that's reached by Undo or Redo is the one that's saved" {
  tab = open_tab("/")
  click_all(tab, ["Higher", "Higher", "Undo", "Undo"])
  expect saved_layout(tab, "first-light") == "1ee-2-0af-1"
  tab.click("Redo")
  expect saved_layout(tab, "first-light") == "1ef-2-0af-1"
}
