// The notices about hints and turns.
import test_tabs { BrowserTab, css, open_tab, wait }
import ./helpers {
  Device, QuietSpeaker, choose_easy, click_all, first_visit, load_board, open_number, saved_layout,
  scroll_page, scrolled, stroke, tap_all,
}
import ./sound/speaker { Speaker }

with test_tabs, Speaker = QuietSpeaker {}

const notice = ".notice"

fn showing(tab: BrowserTab) -> List<Text> { tab.texts(css("{notice} > span")) }

test "on a narrow phone, Higher can be tapped while a notice says to slide the tile higher" {
  tab = first_visit(:finger, 360, 700)
  tap_all(tab, ["Lower", "Lower", "Lower", "Upside down"])
  expect saved_layout(tab, "first-light") == "1eb-2-0af-1"
  expect showing(tab) == ["The Amber tile has no room to turn. Slide it higher first."]
  tap_all(tab, ["Higher"])
  expect saved_layout(tab, "first-light") == "1ec-2-0af-1"
}

test "a notice goes when another puzzle opens" {
  tab = first_visit(:finger, 360, 700)
  tap_all(tab, ["Lower", "Lower", each("Upside down", "Hint")])
  expect showing(tab).size == 1
  tap_all(tab, ["Puzzle 1 of 12"])
  tab.tap(css(".trail-easy .puzzle-card"))
  expect tab.texts(css("h2")) == ["Easy 1"] and showing(tab) == []
}

test "on a narrow phone, the next tile can be dragged from the tray while a hint's notice shows" {
  tab = first_visit(:finger, 360, 700)
  choose_easy(tab)
  wait(1s)
  tap_all(tab, ["Hint"])
  expect saved_layout(tab, "easy-1") == "0ae-0-0-0"
  expect showing(tab) == ["The Amber tile fits like this at bar 1, beat 1."]
  (slot, sky) = (tab.bounding_box("Teal tile"), tab.bounding_box(css("#sky")))
  x = slot.x + slot.width / 2.0
  stroke(
    tab,
    :finger,
    :on_screen(x, slot.y + slot.height / 2.0),
    :on_screen(x, sky.y + sky.height / 2.0),
  )
  expect saved_layout(tab, "easy-1") == "0ae-0ee-0-0" and scrolled(tab) == 0.0
}

test "pressing again doesn't pile notices over a phone's tools, and the next move clears the last" {
  tab = first_visit(:mouse, 360, 700)
  load_board(tab, "first-light", "1ec-2-0af-1")
  click_all(tab, ["Upside down", "Upside down", "Upside down"])
  expect tab.count(css(notice)) == 1
  tab.click("Higher")
  expect tab.count(css(notice)) == 0 and saved_layout(tab, "first-light") == "1ed-2-0af-1"
}

test "three quick hints leave only the newest notice" {
  tab = first_visit(:finger, 360, 700)
  open_number(tab, "Hard", "37")
  wait(1s)
  tap_all(tab, ["Hint", "Hint", "Hint"])
  expect showing(tab) == ["The Amber tile fits like this at bar 5, beat 2."]
}

test "whatever a notice says, it's alone and in sight, and covers nothing that's needed" {
  set_time_limit(120s)
  (device, width, height) = each(
    (Device.finger, 360, 700),
    (Device.finger, 568, 320),
    (Device.finger, 667, 375),
    (Device.finger, 800, 380),
    (Device.mouse, 800, 380),
    (Device.mouse, 1280, 800),
  )

  // Each of these tiles has no room to turn, and the last is given the longest notice.
  (id, tiles, name) = each(
    ("first-light", "1eb-2-0af-1", "Amber tile"),
    ("hard-37", "0-0-0-0ui-0", "Lime tile"),
    ("the-notebook", "0-0-0-1ac-0-0-0", "Lime tile"),
  )
  tab = first_visit(device, width, height)
  load_board(tab, id, tiles)
  tab.press_in(name, "enter")
  for (key, said) in [
    ("u", "no room"), ("u", "no room"), ("h", "fits like this"), ("h", "fits like this"),
    ("h", "fits like this"),
  ] {
    scroll_page(tab, -5000.0)
    tab.press(key)
    for pixels in [0.0, 200.0, 5000.0] {
      scroll_page(tab, pixels)
      expect showing(tab).size == 1 and showing(tab)[0].contains(said)
      expect tab.count(css("{notice} button")) <= 1
      box = tab.bounding_box(css(notice))
      expect box.x >= 0.0 and box.x + box.width <= F64(width)
      expect box.y >= 0.0 and box.y + box.height <= F64(height)
      needed = tab.bounding_boxes(css("#sky, .tray, .tools, .puzzle-bar button, .masthead button"))
      expect not needed.any(other => other.overlaps(box))
    }
  }
}

test "a notice goes by itself, or when it's dismissed, and a newer one has its full time" {
  tab = open_tab("/")
  click_all(tab, ["Lower", "Lower", "Upside down"])
  wait(4500ms)
  expect showing(tab).size == 1
  wait(1s)
  expect showing(tab) == []
  tab.click("Hint")
  wait(2s)
  click_all(tab, ["Hint", "Play"])
  wait(2500ms)
  expect showing(tab).size == 1
  wait(1s)
  expect showing(tab) == []
  click_all(tab, ["Undo", "Hint", "Dismiss"])
  expect showing(tab) == []
}

test "a refusal outlasts selecting a tile and a key that does nothing, but not Mute" {
  tab = open_tab("/")
  click_all(tab, ["Lower", "Lower", "Lower", "Upside down", "Teal tile"])
  tab.press("s")
  expect showing(tab) == ["The Amber tile has no room to turn. Slide it higher first."]
  tab.click("Mute")
  expect showing(tab) == []
}
