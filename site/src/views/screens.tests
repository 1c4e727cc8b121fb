// What can be seen on a desk's screen, and on a phone's held either way.
import test_tabs { BoundingBox, BrowserTab, css, open_tab, wait }
import ../helpers { load_board }

with test_tabs

table Screen | width: Int | height: Int {
  desk       | 1280       | 800
  upright    | 360        | 700
  sideways   | 800        | 380
}

// The Notebook, which has the most beats and the most tiles, with nine things to mend.
const notebook = 9
const nine_faults = "2uf-1og-1de-0ra-1je-1lf-0ae"

fn open_on(screen: Screen, index: Int, tiles: Str) -> BrowserTab {
  tab = open_tab("/")
  tab.resize(screen.width, screen.height)
  load_board(tab, index, tiles)

  // Marks take a moment to grow.
  wait(400ms)
  tab
}

// Half a pixel is allowed for rounding.
fn is_within(inner: BoundingBox, outer: BoundingBox) -> Bool {
  inner.x >= outer.x - 0.5
    and inner.y >= outer.y - 0.5
    and inner.x + inner.width <= outer.x + outer.width + 0.5
    and inner.y + inner.height <= outer.y + outer.height + 0.5
}

test "all nine complaints are laid out in full" {
  tab = open_on(each(Screen.all), notebook, nine_faults)
  expect tab.is_visible("9 things to mend")
  expect tab.texts(css(".complaint strong")).last() == "A loose end at bar 8, beat 3"
  list = tab.bounding_box(css(".complaints"))
  expect tab.bounding_boxes(css(".complaint")).count(box => is_within(box, list)) == 9
}
