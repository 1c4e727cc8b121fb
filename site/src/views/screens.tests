// What can be seen on a desk's screen, and on a phone's held either way.
import test_tabs { BoundingBox, BrowserTab, css, open_blank_tab, open_tab, wait }
import ../helpers {
  Device, choose_easy, first_visit, load_board, open_number, saved_layout, sky_of, stroke, tap_all,
}
import ../model { modeled }
import ../puzzle/helpers as boards
import ../puzzle/layout
import ../trails/atlas
import ../trails/trail { Trail }

with test_tabs

table Screen | width: Int | height: Int {
  desk       | 1280       | 800
  upright    | 360        | 700
  sideways   | 800        | 380
}

// The Notebook, which has the most beats and the most tiles, with nine things to mend.
const notebook = "the-notebook"
const nine_faults = "2uf-1og-1de-0ra-1je-1lf-0ae"

fn Screen.box(self) -> BoundingBox {
  BoundingBox { x: 0.0, y: 0.0, width: F64(@width), height: F64(@height) }
}

fn open_on(screen: Screen, id: Str, tiles: Str) -> BrowserTab {
  tab = first_visit(:mouse, screen.width, screen.height)
  load_board(tab, id, tiles)

  // Marks take a moment to grow.
  wait(400ms)
  tab
}

// Half a pixel is allowed for rounding.
fn is_within(inner: BoundingBox, outer: BoundingBox) -> Bool {
  inner.x >= outer.x - 0.5
    and inner.y >= outer.y - 0.5
    and inner.x + inner.width <= outer.x + outer.width + 0.5
    and inner.y + inner.height <= outer.y + outer.height + 0.5
}

test "all nine complaints are laid out in full" {
  tab = open_on(each(Screen.all), notebook, nine_faults)
  expect tab.is_visible("9 things to mend")
  expect tab.texts(css(".complaint strong")).last() == "A loose end at bar 8, beat 3"
  list = tab.bounding_box(css(".complaints"))
  expect tab.bounding_boxes(css(".complaint")).count(box => is_within(box, list)) == 9
}

test "scrolling shows each complaint whole, and a sign says so while there are more below" {
  set_time_limit(120s)
  screen = each(Screen.all)
  (id, tiles) = each(
    (notebook, nine_faults),
    ("pony-ride", "1mg-1ah-3ib-1gg-1cg"),
    ("first-light", "1ee-2-0af-1"),
  )
  tab = open_on(screen, id, tiles)
  var was_read = List.filled(tab.count(css(".complaint")), false)
  for _ in 0..12 {
    complaints = tab.bounding_boxes(css(".complaint"))
    (last, sign) = (complaints[complaints.size - 1], tab.bounding_box(css(".more-below")))
    panels = tab.bounding_box(css(".side-panels"))
    in_sight = complaints.map(box => is_within(box, screen.box()) and is_within(box, panels))

    // The last complaint hides the sign, and any other is hidden by it.
    shows_sign =
      is_within(sign, screen.box()) and is_within(sign, panels) and not is_within(sign, last)
    if in_sight[complaints.size - 1] { expect not shows_sign }
    if in_sight.has(true) and last.y > sign.y { expect shows_sign }
    for i, box in complaints {
      if in_sight[i] and not (shows_sign and sign.overlaps(box)) { was_read[i] = true }
    }

    if not was_read.has(false) { break }
    tab.scroll_by(
      css(if screen == :desk { ".side-panels" } else { "html" }),
      0.0,
      F64(screen.height) / 2.0,
    )
    wait(1s)
  }

  expect not was_read.has(false)
}

test "on a desk's screen, the complaints reach its foot, and scroll without moving the board" {
  tab = open_on(:desk, notebook, nine_faults)
  (sky, panels) = (tab.bounding_box(css("#sky")), tab.bounding_box(css(".side-panels")))
  expect 780.0 <= panels.y + panels.height <= 800.0
  tab.scroll_by(css(".side-panels"), 0.0, 5000.0)
  wait(1s)
  expect is_within(tab.bounding_box(css(".complaints li:last-child")), panels)
  expect tab.bounding_box(css("#sky")) == sky
}

// Each of the things that are needed to move a tile is wholly on the screen, and none covers
// another.
fn expect_all_in_sight(tab: BrowserTab, screen: Screen, tile_count: Int) {
  place = if tab.is_visible("Take back") { "Take back" } else { "Lay down" }
  needed: List<Text> = [
    css("#sky"),
    "Backward",
    "Upside down",
    "Higher",
    "Lower",
    "Earlier",
    "Later",
    place,
    "Play",
  ]
  boxes = needed.map(target => tab.bounding_box(target)) + tab.bounding_boxes(css(".slot"))
  expect boxes.size == 9 + tile_count
  expect screen == :desk or is_within(tab.bounding_box(css(".tray")), screen.box())
  for i, box in boxes {
    expect is_within(box, screen.box()) and box.width >= 24.0 and box.height >= 24.0
    expect not boxes[..i].any(other => other.overlaps(box))
  }
}

test "on a phone that's held sideways, the sky, the tools, the tray and Play are all in sight" {
  expect_all_in_sight(open_on(:sideways, notebook, nine_faults), :sideways, 7)
}

test "on a narrow phone, a new player sees the sky, the tools, the tray and Play" {
  tab = first_visit(:finger, Screen.upright.width, Screen.upright.height)
  expect_all_in_sight(tab, :upright, 4)
  tab.tap("Backward")
  expect tab.has_text(css(".coach"), "Drag the other tiles")
  expect_all_in_sight(tab, :upright, 4)
  load_board(tab, notebook, "0-0-0-0-0-0-0")
  expect_all_in_sight(tab, :upright, 7)
}

test "every puzzle fits a phone that's held either way, as it opens and when it's full" {
  set_time_limit(120s)
  screen = each(Screen.upright, Screen.sideways)
  tab = first_visit(each(Device.all), screen.width, screen.height)
  for played in modeled {
    for laid in [played.opening_board(), boards.jumbled(played, 0)] {
      load_board(tab, played.id, layout.of(laid))
      expect_all_in_sight(tab, screen, played.deal.size)
      expect screen == :upright or is_within(tab.bounding_box(css(".summary")), screen.box())
      expect not tab.overflows_horizontally(css("html, .tools button, .board-tools"))
    }
  }
}

test "on a sideways phone, a tile is dragged down to the tray and up again" {
  tab = open_on(:sideways, "first-light", "1ee-2-0af-1")
  stroke(tab, :finger, :on("Amber tile at bar 2, beat 1", 9.0, 9.0), :on("Amber tile", 9.0, 9.0))
  expect tab.is_visible("12 beats to fill")
  sky = tab.bounding_box(css("#sky"))
  stroke(tab, :finger, :on("Amber tile", 9.0, 9.0), :on(css("#sky"), sky.width * 0.77, 50.0))
  expect tab.is_visible("Amber tile at bar 4, beat 1")
}

// Each complaint has a mark with its rule's number, on its beat. No mark touches another, or covers
// any of the tune but the note at fault.
fn expect_clear_marks(tab: BrowserTab, id: Str, tiles: Str) {
  tune = model.read_tune(id, tiles)
  faults = tune.faults()
  expect tab.texts(css(".mark")) == faults.map(fault => "{fault.rule}")
  if faults.is_empty() { return }

  sky = sky_of(tab, beats: tune.beats())
  marks = tab.bounding_boxes(css(".mark"))
  for i, mark in marks {
    (fault_x, _) = sky.to_pixels(faults[i].ticks, faults[i].pitch)
    expect (mark.x + mark.width / 2.0 - fault_x).abs() < 0.5
    expect not marks[..i].any(other => other.overlaps(mark))

    // The number is 10 pixels high.
    expect mark.width >= 7.5 and mark.height >= 12.0
    for tick, cell in tune.cells {
      if F64(tick) + 0.5 == faults[i].ticks { continue }
      sounding = cell else continue
      (x, y) = sky.to_pixels(F64(tick) + 0.5, F64(sounding.pitch))

      // A note is at least 5 pixels across.
      expect not mark.overlaps(BoundingBox { x: x - 2.5, y: y - 2.5, width: 5.0, height: 5.0 })
    }
  }
}

test "on a narrow phone, nine marks leave the notes beside them in sight" {
  tab = open_on(:upright, notebook, nine_faults)
  expect tab.count(css(".mark")) == 9
  expect_clear_marks(tab, notebook, nine_faults)
}

test "in every puzzle and on each screen, no mark touches another or covers a note beside it" {
  set_time_limit(120s)
  screen = each(Screen.all)
  tab = first_visit(:mouse, screen.width, screen.height)
  for index, played in modeled {
    for seed in 0..3 {
      tiles = layout.of(boards.jumbled(played, u64(3 * index + seed)))
      load_board(tab, played.id, tiles)
      wait(400ms)
      expect_clear_marks(tab, played.id, tiles)
    }
  }
}

test "on a sideways phone, a notice covers neither the tray nor the tools" {
  tab = open_on(:sideways, notebook, nine_faults)
  tab.click("Hint")
  wait(1s)
  notice = tab.bounding_box(css(".toast"))
  expect tab.has_text(css(".toast"), "fits like this") and is_within(notice, Screen.sideways.box())
  expect not tab.bounding_boxes(css(".tray, .tools")).any(box => box.overlaps(notice))
}

test "with a touch screen's bigger buttons, nothing spills over the side of a screen or a button" {
  tab = first_visit(:finger)
  for screen in Screen.all {
    tab.resize(screen.width, screen.height)
    expect is_within(tab.bounding_box("Play"), screen.box())
    expect not tab.overflows_horizontally(css("html, .tools button, .board-tools"))
  }
}

test "each trail's most crowded puzzle fits every screen, with its count of flips and Start over" {
  set_time_limit(120s)
  tab = first_visit(each(Device.all))
  walked = each(Trail.all)

  // It has the tallest tile, the narrowest, the most of them, and a long name.
  crowded = List.filled_by(900, i => atlas.puzzle_at(walked, 100 + i)).max_by(played => {
    tiles = played.empty_board().pieces.map(piece => piece.tile)
    (tiles.any(it => it.height == 7), tiles.any(it => it.beats == 2), tiles.size)
  }) else panic("a trail has puzzles")

  for laid in [crowded.opening_board(), boards.jumbled(crowded, 0)] {
    load_board(tab, crowded.id, layout.of(laid))
    for screen in Screen.all {
      tab.resize(screen.width, screen.height)
      expect_all_in_sight(tab, screen, crowded.deal.size)
      bar = tab.bounding_boxes(css("h2, .flip-count, .puzzle-bar button, #sky"))
      for i, box in bar {
        expect is_within(box, screen.box()) and not bar[..i].any(other => other.overlaps(box))
      }

      expect screen == :upright or is_within(tab.bounding_box(css(".summary")), screen.box())
      expect not tab.overflows_horizontally(css("html, .tools button, .board-tools, .scorecard"))
    }
  }
}

test "on a small phone that's held sideways, a trail has Undo, Redo and the rest" {
  set_time_limit(120s)
  (width, height) = each((667, 375), (568, 320), (700, 360))
  tab = first_visit(:finger, width, height)
  choose_easy(tab)
  for (label, tiles) in [
    ("Lay down", "0ae-0-0-0"), ("Higher", "0af-0-0-0"), ("Undo", "0ae-0-0-0"),
    ("Redo", "0af-0-0-0"),
  ] {
    wait(1s)
    tap_all(tab, [label])
    expect saved_layout(tab, "easy-1") == tiles
  }

  window = BoundingBox { x: 0.0, y: 0.0, width: F64(width), height: F64(height) }
  for label in ["Mute", "Hint", "Play", "Start over", "Lime tile"] {
    expect is_within(tab.bounding_box(label), window)
  }

  expect not tab.overflows_horizontally(css("html"))
}

test "at every width from 360 up, each button is whole, big enough, and clear of the others" {
  set_time_limit(120s)
  tab = first_visit(each(Device.all), 360, 700)
  load_board(tab, each("falling-blocks", "easy-1", "medium-999"), "")

  // The layout changes at a height of 512, and at widths of 560, 768 and 960.
  for height in [320, 512] {
    for width in List.filled_by(11, i => 360 + 60 * i) + [559, 560, 767, 768, 959] {
      tab.resize(width, height)
      page = tab.bounding_box(css("html"))
      expect not tab.overflows_horizontally(css("html, .board-tools, .tools button"))
      boxes = tab.bounding_boxes(css(".masthead button, .puzzle-bar button, .tools button, #sky"))
      for i, box in boxes {
        expect is_within(box, page) and box.width >= 24.0 and box.height >= 24.0
        expect not boxes[..i].any(other => other.overlaps(box))
      }
    }
  }
}

test "the help and the list of puzzles each fit a desk's screen" {
  tab = open_on(:desk, "first-light", "1ee-2-0af-1")
  tab.click(each("How to play", "Puzzle 1 of 12"))
  wait(1s)
  frame = tab.bounding_box(css("dialog"))
  expect tab.bounding_boxes(css("dialog :is(button, .keys)")).all(box => is_within(box, frame))
}

test "on each screen, the refusal of a number is in sight" {
  screen = each(Screen.all)
  tab = open_on(screen, "first-light", "1ee-2-0af-1")
  open_number(tab, "Hard", "0")
  wait(1s)
  expect is_within(tab.bounding_box(css(".trail p")), tab.bounding_box(css("dialog")))
  expect not tab.overflows_horizontally(css("dialog"))
}

fn is_right_of(box: BoundingBox, other: BoundingBox) -> Bool { box.x >= other.x + other.width }

fn is_below(box: BoundingBox, other: BoundingBox) -> Bool { box.y >= other.y + other.height }

test "the tools are beside the sky on a screen that's at least 560 wide and under 512 high" {
  (width, height, are_beside) =
    each((560, 511, true), (960, 511, true), (559, 511, false), (560, 512, false))
  tab = first_visit(:finger, width, height)
  (backward, sky) = (tab.bounding_box("Backward"), sky_of(tab).box)
  expect is_right_of(backward, sky) == are_beside and is_below(backward, sky) == not are_beside
}

test "from 960 wide the rules are beside the sky, and on a narrower screen they follow the verdict" {
  tab = first_visit(:finger, 960, 600)
  expect tab.texts(css(".summary")) == ["8 beats to fill, 2 things to mend"]
  expect is_right_of(tab.bounding_box(css(".rules")), sky_of(tab).box)
  expect is_below(tab.bounding_box(css(".summary")), tab.bounding_box(css(".rules")))
  tab.resize(959, 600)
  expect is_below(tab.bounding_box(css(".summary")), tab.bounding_box(css(".tray")))
  expect is_below(tab.bounding_box(css(".rules")), tab.bounding_box(css(".summary")))
}
