// Whether the board and its buttons fit each size of screen, and where they go.
import test_tabs { BoundingBox, BrowserTab, css, wait }
import ../helpers {
  Device, Screen, choose_easy, click_all, first_visit, is_within, load_board, nine_faults,
  open_puzzle, saved_layout, sky_of, tap_all,
}
import ../model { modeled }
import ../puzzle/helpers as boards
import ../puzzle/layout
import ../trails/atlas
import ../trails/trail { Trail }

with test_tabs

// Each of the things that are needed to move a tile is wholly on the screen, and none covers
// another.
fn expect_all_in_sight(tab: BrowserTab, screen: Screen, tile_count: Int) {
  place = if tab.is_visible("Take back") { "Take back" } else { "Lay down" }
  needed: List<Text> = [
    css("#sky"),
    "Backward",
    "Upside down",
    "Higher",
    "Lower",
    "Earlier",
    "Later",
    place,
    "Play",
  ]
  boxes = needed.map(target => tab.bounding_box(target)) + tab.bounding_boxes(css(".slot"))
  expect boxes.size == 9 + tile_count
  expect screen == :desk or is_within(tab.bounding_box(css(".tray")), screen.box())
  for i, box in boxes {
    expect is_within(box, screen.box()) and box.width >= 24.0 and box.height >= 24.0
    expect not boxes[..i].any(other => other.overlaps(box))
  }

  bar = tab.bounding_boxes(css("h2, .flip-count, .puzzle-bar button, #sky"))
  for i, box in bar {
    expect is_within(box, screen.box()) and not bar[..i].any(other => other.overlaps(box))
  }

  expect screen == :upright or is_within(tab.bounding_box(css(".summary")), screen.box())
  expect not tab.overflows_horizontally(css("html, .tools button, .board-tools, .scorecard"))
}

test "every puzzle fits every screen, as it opens and when it's full" {
  set_time_limit(120s)
  screen = each(Screen.all)
  tab = first_visit(each(Device.all), screen.width, screen.height)
  var tried = modeled.flat_map(played => {
    [played.opening_board(), boards.jumbled(played, 0)].map(laid => (played.id, layout.of(laid)))
  })

  // The first of these has the coach's second piece of advice.
  tried += [
    ("first-light", "0ee-2-0af-1"),
    ("the-notebook", "0-0-0-0-0-0-0"),
    ("the-notebook", nine_faults),
  ]
  for (id, tiles) in tried {
    load_board(tab, id, tiles)
    expect_all_in_sight(tab, screen, model.puzzle_of(id).deal.size)
  }
}

test "each trail's most crowded puzzle fits every screen, with its count of flips and Start over" {
  set_time_limit(120s)
  tab = first_visit(each(Device.all))
  walked = each(Trail.all)

  // It has the tallest tile, the narrowest, the most of them, and a long name.
  crowded = List.filled_by(900, i => atlas.puzzle_at(walked, 100 + i)).max_by(played => {
    tiles = played.empty_board().pieces.map(piece => piece.tile)
    (tiles.any(it => it.height == 7), tiles.any(it => it.beats == 2), tiles.size)
  }) else panic("a trail has puzzles")

  for laid in [crowded.opening_board(), boards.jumbled(crowded, 0)] {
    load_board(tab, crowded.id, layout.of(laid))
    for screen in Screen.all {
      tab.resize(screen.width, screen.height)
      expect_all_in_sight(tab, screen, crowded.deal.size)
    }
  }
}

test "on a small phone that's held sideways, a trail has Undo, Redo and the rest" {
  set_time_limit(120s)
  (width, height) = each((667, 375), (568, 320), (700, 360))
  tab = first_visit(:finger, width, height)
  choose_easy(tab)
  for (label, tiles) in [
    ("Lay down", "0ae-0-0-0"), ("Higher", "0af-0-0-0"), ("Undo", "0ae-0-0-0"),
    ("Redo", "0af-0-0-0"),
  ] {
    wait(1s)
    tap_all(tab, [label])
    expect saved_layout(tab, "easy-1") == tiles
  }

  window = BoundingBox { x: 0.0, y: 0.0, width: F64(width), height: F64(height) }
  for label in ["Mute", "Hint", "Play", "Start over", "Lime tile"] {
    expect is_within(tab.bounding_box(label), window)
  }

  expect not tab.overflows_horizontally(css("html"))
}

test "the biggest puzzle fits a small phone" {
  tab = first_visit(:mouse, 340, 700)
  open_puzzle(tab, "The Notebook")
  click_all(tab, ["Lay down", "Sand tile", "Lay down"])
  expect not tab.overflows_horizontally(css("html"))
    and not tab.overflows_horizontally(css(".tools"))
}

test "at every width from 360 up, each button is whole, big enough, and clear of the others" {
  set_time_limit(120s)
  tab = first_visit(each(Device.all), 360, 700)
  load_board(tab, each("falling-blocks", "easy-1", "medium-999"), "")

  // The layout changes at a height of 512, and at widths of 560, 768 and 960.
  for height in [320, 512] {
    for width in List.filled_by(11, i => 360 + 60 * i) + [559, 560, 767, 768, 959] {
      tab.resize(width, height)
      page = tab.bounding_box(css("html"))
      expect not tab.overflows_horizontally(css("html, .board-tools, .tools button"))
      boxes = tab.bounding_boxes(css(".masthead button, .puzzle-bar button, .tools button, #sky"))
      for i, box in boxes {
        expect is_within(box, page) and box.width >= 24.0 and box.height >= 24.0
        expect not boxes[..i].any(other => other.overlaps(box))
      }
    }
  }
}

fn is_right_of(box: BoundingBox, other: BoundingBox) -> Bool { box.x >= other.x + other.width }

fn is_below(box: BoundingBox, other: BoundingBox) -> Bool { box.y >= other.y + other.height }

test "the tools are beside the sky on a screen that's at least 560 wide and under 512 high" {
  (width, height, are_beside) =
    each((560, 511, true), (960, 511, true), (559, 511, false), (560, 512, false))
  tab = first_visit(:finger, width, height)
  (backward, sky) = (tab.bounding_box("Backward"), sky_of(tab).box)
  expect is_right_of(backward, sky) == are_beside and is_below(backward, sky) == not are_beside
}

test "from 960 wide the rules are beside the sky, and on a narrower screen they follow the verdict" {
  tab = first_visit(:finger, 960, 600)
  expect tab.texts(css(".summary")) == ["8 beats to fill, 2 things to mend"]
  expect is_right_of(tab.bounding_box(css(".rules")), sky_of(tab).box)
  expect is_below(tab.bounding_box(css(".summary")), tab.bounding_box(css(".rules")))
  tab.resize(959, 600)
  expect is_below(tab.bounding_box(css(".summary")), tab.bounding_box(css(".tray")))
  expect is_below(tab.bounding_box(css(".rules")), tab.bounding_box(css(".summary")))
}
