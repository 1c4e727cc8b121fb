import test_tabs { BoundingBox, BrowserTab, css, open_tab, wait }
import ../helpers { Screen, first_visit, load_board, nine_faults, open_on, percent_of, sky_of }
import ../model { modeled }
import ../puzzle/helpers as boards
import ../puzzle/layout

with test_tabs

test "a complaint is marked on the board, where it happens" {
  tab = open_tab("/")
  expect tab.texts(css(".mark")) == ["1", "2"]

  // The leap is from g down to d, which are the fifth and the eighth rows of twelve.
  expect (
    percent_of(tab, ".mark:not(.mark + .mark)", "left"),
    percent_of(tab, ".mark:not(.mark + .mark)", "top"),
  ) == (25.0, 50.0)
  expect tab.attribute(css(".leap"), "y1") == "4.5" and tab.attribute(css(".leap"), "y2") == "7.5"

  // The clash is an f, in the thirteenth tick of 32.
  expect (percent_of(tab, ".mark + .mark", "left") - 39.06).abs() < 0.01
  expect (percent_of(tab, ".mark + .mark", "top") - 45.83).abs() < 0.01
}

// Each complaint has a mark with its rule's number, on its beat. No mark touches another, or covers
// any of the tune but the note at fault.
fn expect_clear_marks(tab: BrowserTab, id: Str, tiles: Str) {
  tune = model.read_tune(id, tiles)
  faults = tune.faults()
  expect tab.texts(css(".mark")) == faults.map(fault => "{fault.rule}")
  if faults.is_empty() { return }

  sky = sky_of(tab, beats: tune.beats())
  marks = tab.bounding_boxes(css(".mark"))
  for i, mark in marks {
    (fault_x, _) = sky.to_pixels(faults[i].ticks, faults[i].pitch)
    expect (mark.x + mark.width / 2.0 - fault_x).abs() < 0.5
    expect not marks[..i].any(other => other.overlaps(mark))

    // The number is 10 pixels high.
    expect mark.width >= 7.5 and mark.height >= 12.0
    for tick, cell in tune.cells {
      if F64(tick) + 0.5 == faults[i].ticks { continue }
      sounding = cell else continue
      (x, y) = sky.to_pixels(F64(tick) + 0.5, F64(sounding.pitch))

      // A note is at least 5 pixels across.
      expect not mark.overlaps(BoundingBox { x: x - 2.5, y: y - 2.5, width: 5.0, height: 5.0 })
    }
  }
}

test "on a narrow phone, nine marks leave the notes beside them in sight" {
  tab = open_on(:upright, "the-notebook", nine_faults)
  expect tab.count(css(".mark")) == 9
  expect_clear_marks(tab, "the-notebook", nine_faults)
}

test "in every puzzle and on each screen, no mark touches another or covers a note beside it" {
  set_time_limit(120s)
  screen = each(Screen.all)
  tab = first_visit(:mouse, screen.width, screen.height)
  for index, played in modeled {
    for seed in 0..3 {
      tiles = layout.of(boards.jumbled(played, u64(3 * index + seed)))
      load_board(tab, played.id, tiles)
      wait(400ms)
      expect_clear_marks(tab, played.id, tiles)
    }
  }
}
