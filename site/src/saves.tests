// What the page makes of a save that has been damaged.
import test_tabs { BrowserTab, TabStorageArea, css, open_tab }

with test_tabs

const key = "turn-the-tune-over"
const warning = "Some of your saved progress couldn't be read."

// A save in `:local` is an older one, which is carried over.
const areas = [TabStorageArea.unsent, TabStorageArea.local]

fn open_with(area: TabStorageArea, save: Str?, address: Str = "/") -> BrowserTab {
  tab = open_tab("/")
  tab.store(area, key, save)
  tab.visit(address)
  tab
}

test "one damaged entry loses nothing else, and the next move mends the save" {
  tab = open_with(
    each(areas),
    `{"last_played":"night-sky","entries":{"first-light":{"working":"0ee-0md-0af-0id","tunes":["0ee-0md-0af-0id"]},"night-sky":{"working":"0ad-0-0-0","tunes":7}}}`,
  )
  expect tab.texts(css("h2")) == ["Night Sky"] and tab.is_visible("Amber tile at bar 1, beat 1")
  expect tab.is_visible(warning)
  tab.click("Puzzle 4 of 12")
  expect tab.is_visible("First Light, original found")
  expect tab.is_visible("Night Sky, not yet solved")
  tab.click("Close")
  tab.click("Higher")
  tab.reload()
  expect not tab.is_visible(warning)
  tab.click("Puzzle 4 of 12")
  expect tab.is_visible("First Light, original found")
}

test "a board that can't be read opens afresh, and the sound tunes in a bad list are kept" {
  tab = open_with(
    each(areas),
    `{"last_played":"first-light","entries":{"first-light":{"working":12,"tunes":[7,"0-0-0-0","0ee-0md-0af-0id"]}}}`,
  )
  expect tab.count(css(".laid")) == 2 and tab.is_visible("8 beats to fill, 2 things to mend")
  expect tab.count(css(".tune")) == 1 and tab.is_visible("Tune 1, the original")
  expect tab.is_visible(warning)
}

test "a save that isn't JSON is reported, but a first visit and text that means nothing aren't" {
  made_up = `{"last_played":"gone","entries":{"first-light":{"working":"9","tunes":["0-0-0-0"]}}}`
  save = each(some("not JSON"), none, some(made_up))
  tab = open_with(each(areas), save)
  expect tab.is_visible(warning) == (save == "not JSON")
  expect tab.texts(css("h2")) == ["First Light"]
  expect tab.count(css(".laid")) == 2 and tab.count(css(".tune")) == 0
  tab.click("Higher")
  tab.reload()
  expect not tab.is_visible(warning)
}
