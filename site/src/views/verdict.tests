import test_tabs { BrowserTab, css, open_tab, wait }
import ../helpers {
  Screen, click_all, is_within, load_board, nine_faults, open_on, open_puzzle, percent_of,
}

with test_tabs

fn summary(tab: BrowserTab) -> Text { tab.texts(css(".summary")).join("") }

test "each complaint names its beat and a rule that's stated beside it" {
  tab = open_tab("/")
  expect summary(tab) == "8 beats to fill, 2 things to mend"
  expect tab.texts(css(".complaint strong"))
    == ["A leap at bar 2, beat 1", "A clash at bar 2, beat 3"]
  expect tab.texts(css(".complaint small")) == [
    "The tune drops 3 steps, which breaks rule 1, “Smooth joins”.",
    "The note misses the rings, which breaks rule 2, “Strong beats agree”.",
  ]
  expect tab.texts(css(".rules strong")) == ["Smooth joins", "Strong beats agree"]
  expect tab.is_visible("Where two tiles meet, the tune moves 2 steps at most.")
  expect tab.has_text(
    css(".rules"),
    "On beats 1 and 3 of each bar, the tune passes through a ring.",
  )
}

test "one flip mends both complaints, and lights every ring that's been reached" {
  tab = open_tab("/")
  expect tab.count(css(".ring.lit")) == 3
  tab.click("Backward")
  expect summary(tab) == "8 beats to fill"
  expect tab.count(css(".mark")) == 0 and tab.count(css(".complaint")) == 0
  expect tab.count(css(".ring.lit")) == 4 and tab.count(css(".smooth")) == 1
}

test "an upward leap is called one" {
  tab = open_tab("/")
  click_all(tab, ["Backward", "Higher", "Higher", "Higher"])
  expect tab.is_visible("The tune climbs 3 steps, which breaks rule 1, “Smooth joins”.")
}

test "a complaint selects the tile that it's about" {
  tab = open_tab("/")
  tab.click("Lime tile")
  tab.click(css(".complaints li:last-child button"))
  expect tab.texts(css(".chosen")) == ["Amber tile"]
}

test "an empty board has only beats to fill" {
  tab = open_tab("/")
  tab.click("Clear")
  expect summary(tab) == "16 beats to fill" and tab.count(css(".ring.lit")) == 0
}

test "a waltz that ends away from home is told so, at its last beat" {
  tab = open_tab("/")
  open_puzzle(tab, "Please Stand")

  // The teal tile is laid as e d. Its d is held over the last bar's strong beat, above a bass of c.
  click_all(tab, ["Teal tile", "Lay down"])
  for _ in 0..20 { tab.press("right") }
  expect tab.texts(css(".complaint strong"))
    == ["A clash at bar 6, beat 1", "A loose end at bar 6, beat 3"]
  expect tab.is_visible("The last note misses the houses, which breaks rule 3, “End at home”.")
  expect tab.texts(css(".mark")) == ["2", "3"] and tab.count(css(".house.lit")) == 0

  // The mark for rule 3 is on that d, in the last tick of 36 and the eighth row of twelve.
  expect (percent_of(tab, ".mark + .mark", "left") - 98.61).abs() < 0.01
  expect percent_of(tab, ".mark + .mark", "top") == 62.5
  tab.click("Lower")
  expect summary(tab) == "14 beats to fill" and tab.count(css(".house.lit")) == 1
}

test "a board that's wrong everywhere has every complaint named, and the last can be scrolled to" {
  // This is Pony Ride as bagg DCbb fCDb ffgg AAAA BcdB fgab agff, above a bass of c A c A c f G c.
  tab = open_tab("/")
  load_board(tab, "pony-ride", "1mg-1ah-3ib-1gg-1cg")
  expect summary(tab) == "13 things to mend"
  expect tab.texts(css(".complaint strong")) == [
    "A clash at bar 1, beat 1", "A leap at bar 2, beat 1", "A clash at bar 2, beat 1",
    "A clash at bar 3, beat 1", "A leap at bar 4, beat 1", "A clash at bar 4, beat 1",
    "A leap at bar 5, beat 1", "A clash at bar 5, beat 1", "A clash at bar 6, beat 1",
    "A leap at bar 7, beat 1", "A clash at bar 7, beat 1", "A clash at bar 8, beat 1",
    "A loose end at bar 8, beat 2",
  ]

  tab.scroll_by(css(".side-panels"), 0.0, 5000.0)
  wait(1s)
  list = tab.bounding_box(css(".side-panels"))
  last = tab.bounding_box(css(".complaints li:last-child"))
  expect list.y <= last.y and last.y + last.height <= list.y + list.height + 1.0
}

test "all nine complaints are laid out in full" {
  tab = open_on(each(Screen.all), "the-notebook", nine_faults)
  expect tab.is_visible("9 things to mend")
  expect tab.texts(css(".complaint strong")).last() == "A loose end at bar 8, beat 3"
  list = tab.bounding_box(css(".complaints"))
  expect tab.bounding_boxes(css(".complaint")).count(box => is_within(box, list)) == 9
}

test "scrolling shows each complaint whole, and a sign says so while there are more below" {
  set_time_limit(120s)
  screen = each(Screen.all)
  (id, tiles) = each(
    ("the-notebook", nine_faults),
    ("pony-ride", "1mg-1ah-3ib-1gg-1cg"),
    ("first-light", "1ee-2-0af-1"),
  )
  tab = open_on(screen, id, tiles)
  var was_read = List.filled(tab.count(css(".complaint")), false)
  for _ in 0..12 {
    complaints = tab.bounding_boxes(css(".complaint"))
    (last, sign) = (complaints[complaints.size - 1], tab.bounding_box(css(".more-below")))
    panels = tab.bounding_box(css(".side-panels"))
    in_sight = complaints.map(box => is_within(box, screen.box()) and is_within(box, panels))

    // The last complaint hides the sign, and any other is hidden by it.
    shows_sign =
      is_within(sign, screen.box()) and is_within(sign, panels) and not is_within(sign, last)
    if in_sight[complaints.size - 1] { expect not shows_sign }
    if in_sight.has(true) and last.y > sign.y { expect shows_sign }
    for i, box in complaints {
      if in_sight[i] and not (shows_sign and sign.overlaps(box)) { was_read[i] = true }
    }

    if not was_read.has(false) { break }
    tab.scroll_by(
      css(if screen == :desk { ".side-panels" } else { "html" }),
      0.0,
      F64(screen.height) / 2.0,
    )
    wait(1s)
  }

  expect not was_read.has(false)
}

test "on a desk's screen, the complaints reach its foot, and scroll without moving the board" {
  tab = open_on(:desk, "the-notebook", nine_faults)
  (sky, panels) = (tab.bounding_box(css("#sky")), tab.bounding_box(css(".side-panels")))
  expect 780.0 <= panels.y + panels.height <= 800.0
  tab.scroll_by(css(".side-panels"), 0.0, 5000.0)
  wait(1s)
  expect is_within(tab.bounding_box(css(".complaints li:last-child")), panels)
  expect tab.bounding_box(css("#sky")) == sky
}
