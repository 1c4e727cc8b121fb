// Playing while the page is scrolled.
import random
import test_tabs { BoundingBox, BrowserTab, css, wait }
import ./helpers {
  Device, QuietSpeaker, every_key, finish_by_hints, first_visit, let_go, load_board, middle_of,
  move_to, on_screen, press_at, saved_layout, scroll_page, scroll_to_foot, scrolled, sky_of, tap_at,
}
import ./sound/speaker { Speaker }

with test_tabs, Speaker = QuietSpeaker {}

test "at the foot of the page, a tile that's dragged up one step lands one step up" {
  set_time_limit(120s)
  (device, width, height) =
    each((Device.finger, 820, 1180), (Device.finger, 768, 1024), (Device.mouse, 900, 1000))
  tab = first_visit(device, width, height)
  scroll_to_foot(tab)
  expect scrolled(tab) > 0.0
  sky = sky_of(tab)

  // This is in the amber tile's third row.
  (x, y) = sky.to_pixels(12.0, 2.0)
  press_at(tab, device, :on_screen(x, y))
  for part in [0.25, 0.5, 0.75, 1.0] {
    move_to(tab, device, :on_screen(x, y - part * sky.row_height()))
    expect sky_of(tab) == sky
  }

  let_go(tab, device)
  expect saved_layout(tab, "first-light") == "1ef-2-0af-1" and sky_of(tab) == sky
}

test "at the foot of the page, two taps on the same point both press Backward" {
  tab = first_visit(:finger, 390, 844)
  scroll_to_foot(tab)
  backward = on_screen(tab, middle_of(tab, "Backward"))
  for tiles in ["0ee-2-0af-1", "1ee-2-0af-1"] {
    tap_at(tab, backward)
    expect saved_layout(tab, "first-light") == tiles
  }
}

// Where the sky, the tray's tiles and the buttons round them are on the screen.
fn control_boxes(tab: BrowserTab) -> List<BoundingBox> {
  tab.bounding_boxes(css("#sky, .puzzle-bar button, .tools button, .slot"))
}

test "however far the page is scrolled, no command moves the sky or a button" {
  set_time_limit(120s)
  (device, width, height) = each(
    (Device.finger, 360, 700),
    (Device.finger, 667, 375),
    (Device.finger, 820, 1180),
    (Device.mouse, 900, 1000),
    (Device.mouse, 1280, 800),
    (Device.mouse, 1000, 560),
  )
  (id, tiles) = each(("first-light", "1ee-2-0af-1"), ("hard-37", "1ab-0gg-0qa-0ug-1la"))
  tab = first_visit(device, width, height)
  load_board(tab, id, tiles)

  // Each command is given once, hints then finish the tune, and it's broken up again.
  var rng = random.new(u64(width))
  var keys = every_key
  rng.shuffle(edit keys)
  keys += List.filled(tab.count(css(".slot")), "h") + ["up", "c"]
  for key in keys {
    scroll_page(tab, [5000.0, 5000.0, -150.0, -5000.0][rng.below(4)])
    before = control_boxes(tab)
    tab.press(key)
    wait(100ms)
    for i, box in control_boxes(tab) { expect (key, box) == (key, before[i]) }
  }

  expect tab.count(css(".tune")) > 0
}

test "the room that's kept at the foot is given back on scrolling up, or in another puzzle" {
  tab = first_visit(:finger, 390, 844)
  tab.press("b")
  plain_height = tab.bounding_box(css("html")).height
  tab.press("b")
  scroll_to_foot(tab)
  rules = tab.bounding_box(css(".rules"))
  tab.press("b")
  expect tab.bounding_box(css(".rules")) == rules
  expect tab.bounding_box(css("html")).height > plain_height + 100.0
  if each(true, false) {
    scroll_page(tab, -300.0)
    expect tab.bounding_box(css("html")).height == plain_height
  } else {
    finish_by_hints(tab)
    tab.press_in("Next puzzle", "enter")
    wait(100ms)
    [rule_list, verdict] = tab.bounding_boxes(css(".panel")) else panic("there are two panels")
    expect rule_list.y - verdict.y - verdict.height < 13.0
  }
}
