import json
import test_tabs { BoundingBox, BrowserTab, css, open_blank_tab, wait }
import ./commands { Command }
import ./puzzle/notebook { Notebook }
import ./sound/score { Tone }
import ./sound/speaker { Speaker }

pub data QuietSpeaker {}

pub QuietSpeaker is Speaker {
  fn start_over(self) {}
  fn hush(self) {}
  fn play(self, _tone: Tone) {}
}

// The number of percent in one property of an element's style, such as its `left`.
pub fn percent_of(tab: BrowserTab, selector: Str, property: Str) -> F64 {
  style = tab.attribute(css(selector), "style") else panic("it has no style")
  for declaration in style.split(';') {
    (name, some(value)) = declaration.cut(':') else continue
    if name.trim() == property {
      return value.trim().replace("%", "").to_float() else panic("it isn't a percentage")
    }
  }

  panic("it has no such property")
}

// Where a laid tile is drawn on a board of 16 beats: its first beat, and the pitch of its top row.
pub fn drawn_at(tab: BrowserTab, color: Int) -> (Int, Int) {
  beat = percent_of(tab, ".laid.color-{color}", "left") * 16.0 / 100.0
  row = percent_of(tab, ".laid.color-{color}", "top") * 12.0 / 100.0
  (beat.round().to_int_clamped(-99, 99), 8 - row.round().to_int_clamped(-99, 99))
}

pub fn crest(tab: BrowserTab, color: Int) -> Text {
  tab.attribute(css(".laid.color-{color} .crest"), "d") else panic("it has no path")
}

pub fn click_all(tab: BrowserTab, labels: [Str]) {
  for label in labels { tab.click(label) }
}

pub const every_key: List<Text> = Command.all.map(command => command.keys.replace("mod", "control"))

// The colors of the first puzzle's tiles.
pub const amber = 0
pub const teal = 1
pub const violet = 2
pub const lime = 3

// A layout of The Notebook, which has the most beats and the most tiles, with nine things to mend.
pub const nine_faults = "2uf-1og-1de-0ra-1je-1lf-0ae"

// Makes the tune that the first puzzle was cut from.
pub fn finish_first_puzzle(tab: BrowserTab) {
  click_all(tab, ["Backward", "Lime tile", "Backward", "Lay down", "Lower"])
  click_all(tab, ["Teal tile", "Upside down", "Lay down", "Lower"])
}

// No puzzle needs more hints than it has tiles.
pub fn finish_by_hints(tab: BrowserTab) {
  for _ in 0..tab.count(css(".slot")) { tab.press("h") }
}

pub fn open_list(tab: BrowserTab) { tab.click(css(".masthead button:first-of-type")) }

pub fn choose_easy(tab: BrowserTab) {
  open_list(tab)
  tab.click(css(".trail-easy .puzzle-card"))
}

pub fn open_number(tab: BrowserTab, trail: Str, typed: Str) {
  open_list(tab)
  tab.type("{trail} number", typed)
  tab.click("Open {trail} number")
}

// What the list of puzzles says about Easy, Medium and Hard.
pub fn tallies(tab: BrowserTab) -> List<Text> {
  open_list(tab)
  listed = tab.texts(css(".trail small"))
  tab.click("Close")
  listed
}

pub const untouched = "0 solved, 0 stars"

pub fn open_puzzle(tab: BrowserTab, name: Str) {
  open_list(tab)
  tab.click(css(".puzzle-card strong", text: name))
}

pub const save_key = "turn-the-tune-over"

// Opens a puzzle with its tiles in a layout, as if they had been left that way on an earlier visit.
pub fn load_board(tab: BrowserTab, id: Str, tiles: Str) {
  saved = `{"last_played":"ID","entries":{"ID":{"working":"TILES","tunes":[]}}}`
  tab.store(:unsent, save_key, saved.replace("ID", id).replace("TILES", tiles))
  tab.reload()
}

pub fn load_notes(tab: BrowserTab, notes: Notebook) {
  tab.store(:unsent, save_key, json.encode(notes))
  tab.reload()
}

pub fn saved_layout(tab: BrowserTab, id: Str) -> Text {
  saved = json.try_decode<Notebook>(tab.stored(:unsent, save_key) else "")
  saved?.entries.get(id)?.working else panic("that puzzle has no saved board")
}

pub type Device = mouse | finger

// A first visit, on a screen of this size. A touch screen makes the buttons bigger.
pub fn first_visit(device: Device, width: Int = 1280, height: Int = 800) -> BrowserTab {
  tab = open_blank_tab()
  if device == :finger { tab.add_touch_screen() }
  tab.resize(width, height)
  tab.visit("/")
  tab
}

// A desk's screen, and a phone's held either way.
pub table Screen | width: Int | height: Int {
  desk           | 1280       | 800
  upright        | 360        | 700
  sideways       | 800        | 380
}

pub fn Screen.box(self) -> BoundingBox {
  BoundingBox { x: 0.0, y: 0.0, width: F64(@width), height: F64(@height) }
}

pub fn open_on(screen: Screen, id: Str, tiles: Str) -> BrowserTab {
  tab = first_visit(:mouse, screen.width, screen.height)
  load_board(tab, id, tiles)

  // Marks take a moment to grow.
  wait(400ms)
  tab
}

// Half a pixel is allowed for rounding.
pub fn is_within(inner: BoundingBox, outer: BoundingBox) -> Bool {
  inner.x >= outer.x - 0.5
    and inner.y >= outer.y - 0.5
    and inner.x + inner.width <= outer.x + outer.width + 0.5
    and inner.y + inner.height <= outer.y + outer.height + 0.5
}

pub fn expect_dialog_fits(tab: BrowserTab) {
  wait(1s)
  frame = tab.bounding_box(css("dialog"))
  expect tab.bounding_boxes(css("dialog :is(button, .keys)")).all(box => is_within(box, frame))
}

// A point to press, in pixels from a top left corner. One that's on an element follows it, is
// scrolled into sight, and can't be pressed if it's covered. One that's on the screen stays where
// it is, whatever is there.
pub type Aim = on(target: Text, x: F64, y: F64) | on_screen(x: F64, y: F64)

pub fn middle_of(tab: BrowserTab, target: Str) -> Aim {
  box = tab.bounding_box(target)
  :on(target, box.width / 2.0, box.height / 2.0)
}

// Where a point is on the screen now.
pub fn on_screen(tab: BrowserTab, point: Aim) -> Aim {
  :on(target, x, y) = point else return point
  box = tab.bounding_box(target)
  :on_screen(box.x + x, box.y + y)
}

// A tab's own steps always name an element.
fn step_target(tab: BrowserTab, point: Aim) -> (Text, F64, F64) {
  match point {
    :on(target, x, y) => (target, x, y)
    :on_screen(x, y) => (css("html"), x, y + scrolled(tab))
  }
}

pub fn press_at(tab: BrowserTab, device: Device, point: Aim) {
  if device == :finger {
    (target, x, y) = step_target(tab, point)
    tab.finger_down(target, x, y)
  } else {
    move_to(tab, device, point)
    tab.pointer_down()
  }
}

pub fn move_to(tab: BrowserTab, device: Device, point: Aim) {
  (target, x, y) = step_target(tab, point)
  if device == :finger { tab.finger_move(target, x, y) } else { tab.point_at(target, x, y) }
}

pub fn let_go(tab: BrowserTab, device: Device) {
  if device == :finger { tab.finger_up() } else { tab.pointer_up() }
}

pub fn stroke(tab: BrowserTab, device: Device, from: Aim, to: Aim) {
  press_at(tab, device, from)
  move_to(tab, device, to)
  let_go(tab, device)
}

pub fn tap_at(tab: BrowserTab, point: Aim) {
  press_at(tab, :finger, point)
  let_go(tab, :finger)
}

// Taps the screen where each of these buttons is, without scrolling to it.
pub fn tap_all(tab: BrowserTab, labels: [Str]) {
  for label in labels {
    tap_at(tab, on_screen(tab, middle_of(tab, label)))
    wait(500ms)
  }
}

// How far the page has been scrolled, in pixels.
pub fn scrolled(tab: BrowserTab) -> F64 { -tab.bounding_box(css("html")).y }

pub fn scroll_page(tab: BrowserTab, pixels: F64) {
  tab.scroll_by(css("html"), 0.0, pixels)
  wait(500ms)
}

pub fn scroll_to_foot(tab: BrowserTab) { scroll_page(tab, 5000.0) }

// The sky as the browser has laid it out. It's `ticks` wide, and has a row for each pitch from 8
// down to -3.
pub data Sky { box: BoundingBox, ticks: F64 }

// The first puzzle has 16 beats.
pub fn sky_of(tab: BrowserTab, beats: Int = 16) -> Sky {
  Sky { box: tab.bounding_box(css("#sky")), ticks: F64(2 * beats) }
}

pub fn Sky.tick_width(self) -> F64 { @box.width / @ticks }

pub fn Sky.row_height(self) -> F64 { @box.height / 12.0 }

// Where a moment and a pitch are on the screen.
pub fn Sky.to_pixels(self, ticks: F64, pitch: F64) -> (F64, F64) {
  (@box.x + ticks * @tick_width(), @box.y + (8.5 - pitch) * @row_height())
}

fn Sky.from_pixels(self, x: F64, y: F64) -> (F64, F64) {
  ((x - @box.x) / @tick_width(), 8.5 - (y - @box.y) / @row_height())
}

pub fn in_sky(tab: BrowserTab, beat: F64, pitch: F64, beats: Int = 16) -> Aim {
  sky = sky_of(tab, beats: beats)
  (x, y) = sky.to_pixels(2.0 * beat, pitch)
  :on(css("#sky"), x - sky.box.x, y - sky.box.y)
}

// The middle of each match, in ticks from the sky's left edge and as a pitch, to the nearest half.
pub fn positions(tab: BrowserTab, selector: Str, beats: Int = 16) -> List<(F64, F64)> {
  if tab.count(css(selector)) == 0 { return [] }
  sky = sky_of(tab, beats: beats)
  tab.bounding_boxes(css(selector)).map(box => {
    (ticks, pitch) = sky.from_pixels(box.x + box.width / 2.0, box.y + box.height / 2.0)
    ((ticks * 2.0).round() / 2.0, (pitch * 2.0).round() / 2.0)
  })
}

// The position of something that's drawn on one tick, at one pitch.
pub fn on_tick(tick: Int, pitch: Int) -> (F64, F64) { (F64(tick) + 0.5, F64(pitch)) }

// The pitch at which each match is drawn, once any tile has come to rest.
pub fn pitches(tab: BrowserTab, selector: Str) -> List<Int> {
  wait(400ms)
  positions(tab, selector).map(((_, pitch)) => {
    expect pitch == pitch.round()
    pitch.to_int_clamped(-99, 99)
  })
}

pub fn note_pitches(tab: BrowserTab, color: Int) -> List<Int> {
  pitches(tab, ".laid.color-{color} .note")
}
