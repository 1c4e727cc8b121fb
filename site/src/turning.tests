// Upside down, as it's pressed in the page.
import test_tabs { BrowserTab, css, open_tab }
import ./helpers {
  QuietSpeaker, amber, click_all, let_go, lime, load_board, move_to, note_pitches, press_at,
  saved_layout, tallies, teal, untouched,
}
import ./sound/speaker { Speaker }

with test_tabs, Speaker = QuietSpeaker {}

fn complaints(tab: BrowserTab) -> List<Text> { tab.texts(css(".complaint strong")) }

test "a laid tile turns about its first note, by button or by key, as one step that's saved" {
  tab = open_tab("/")
  expect note_pitches(tab, amber) == [1, 2, 3, 4]
  if each(true, false) { tab.click("Upside down") } else { tab.press("u") }
  expect note_pitches(tab, amber) == [1, 0, -1, -2]
    and saved_layout(tab, "first-light") == "3eb-2-0af-1"
  expect complaints(tab) == ["A leap at bar 2, beat 1", "A clash at bar 2, beat 3"]
  tab.click("Undo")
  expect saved_layout(tab, "first-light") == "1ee-2-0af-1" and tab.is_disabled("Undo")
  tab.click("Redo")
  tab.reload()
  expect note_pitches(tab, amber) == [1, 0, -1, -2]
    and saved_layout(tab, "first-light") == "3eb-2-0af-1"
}

test "turning the original's last tile makes another tune, which is collected and played" {
  tab = open_tab("/")
  load_board(tab, "first-light", "0ee-0md-0af-0id")
  tab.click("Teal tile")
  expect note_pitches(tab, teal) == [1, 0, 0] and tab.count(css(".tune")) == 0
  tab.press("u")
  expect note_pitches(tab, teal) == [1, 2, 2]
    and saved_layout(tab, "first-light") == "0ee-2me-0af-0id"
  expect complaints(tab) == [] and tab.is_visible("Tune 1") and tab.is_visible("Stop")
}

test "on a trail, a tile that's turned counts as flipped, and its first note's clash stays" {
  tab = open_tab("/")
  load_board(tab, "easy-1", "0-0ad-0-0")
  tab.click("Teal tile")
  expect note_pitches(tab, teal) == [3, 2, 0] and complaints(tab) == ["A clash at bar 1, beat 1"]
  tab.click("Upside down")
  expect note_pitches(tab, teal) == [3, 4, 6] and complaints(tab) == ["A clash at bar 1, beat 1"]
  expect saved_layout(tab, "easy-1") == "0-2ag-0-0" and tab.is_visible("Flipped 1, par 1")
}

test "a tile whose first note is halfway up it turns over where it lies" {
  tab = open_tab("/")
  load_board(tab, "easy-1", "0af-0-0-0")
  expect note_pitches(tab, amber) == [3, 4, 3, 2]
  tab.click("Upside down")
  expect note_pitches(tab, amber) == [3, 2, 3, 4] and saved_layout(tab, "easy-1") == "2af-0-0-0"
}

test "a turn that finishes a trail puzzle at par earns its star" {
  tab = open_tab("/")
  load_board(tab, "hard-37", "0aa-1gc-2qg-0ue-0lg")
  tab.click("Lime tile")
  expect tab.is_visible("2 things to mend") and tab.is_visible("Flipped 2, par 3")
  expect note_pitches(tab, lime) == [4, 3, 2, 1]
  tab.click("Upside down")
  expect note_pitches(tab, lime) == [4, 5, 6, 7]
    and saved_layout(tab, "hard-37") == "0aa-1gc-2qg-2uh-0lg"
  expect tab.is_visible("That’s a tune!")
  expect tallies(tab) == [untouched, untouched, "1 solved, 1 star"]
}

test "Backward keeps a tile in its frame, and so does Upside down in the tray" {
  (labels, tiles) =
    each((["Backward"].list(), "0ee-2-0af-1"), (["Lime tile", "Upside down"].list(), "1ee-2-0af-3"))
  tab = open_tab("/")
  click_all(tab, labels)
  expect saved_layout(tab, "first-light") == tiles
}

test "a tile in midair turns over inside its frame, even where it would have no room if laid" {
  (before, after) = each(("1ee-2-0af-1", "3ee-2-0af-1"), ("1ea-2-0af-1", "3ea-2-0af-1"))
  tab = open_tab("/")
  load_board(tab, "first-light", before)
  press_at(tab, :mouse, :on("Amber tile at bar 2, beat 1", 40.0, 40.0))
  move_to(tab, :mouse, :on("Amber tile at bar 2, beat 1", 48.0, 40.0))
  tab.press("u")
  let_go(tab, :mouse)
  expect saved_layout(tab, "first-light") == after and not tab.has_text(css("body"), "no room")
}

test "a tile with no room stays as it is, and turns once the notice's advice is followed" {
  set_time_limit(120s)
  (id, before, name, advice, remedy, after) = each(
    ("first-light", "1ec-2-0af-1", "Amber tile", "Slide it higher first.", "Higher", "3ea-2-0af-1"),
    ("first-light", "0eg-2-0af-1", "Amber tile", "Slide it lower first.", "Lower", "2ei-2-0af-1"),
    (
      "the-notebook",
      "0-0-0-1ac-0-0-0",
      "Lime tile",
      "Take it back, and flip it in the tray.",
      "Take back",
      "0-0-0-3-0-0-0",
    ),
  )
  tab = open_tab("/")
  load_board(tab, id, before)
  tab.click(name)
  if each(true, false) { tab.click("Upside down") } else { tab.press("u") }
  expect tab.is_visible("The {name} has no room to turn. {advice}")
  expect saved_layout(tab, id) == before and tab.is_disabled("Undo")
  click_all(tab, [remedy, "Upside down"])
  expect saved_layout(tab, id) == after
}
