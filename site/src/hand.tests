import test_tabs { BrowserTab, css, open_tab, wait }
import ./helpers {
  Device, amber, click_all, crest, drawn_at, every_key, finish_first_puzzle, first_visit, in_sky,
  let_go, lime, load_board, middle_of, move_to, open_on, open_puzzle, press_at, saved_layout,
  stroke, teal, violet,
}

with test_tabs

// Takes a tile by its middle, and holds that over a point in the sky.
fn carry(tab: BrowserTab, label: Str, beat: F64, pitch: F64) {
  press_at(tab, :mouse, middle_of(tab, label))
  move_to(tab, :mouse, in_sky(tab, beat, pitch))
}

test "a tile that's dragged from the tray is judged before it's dropped, and lands where it showed" {
  tab = open_tab("/")
  carry(tab, "Lime tile", 10.7, 6.0)
  expect drawn_at(tab, lime) == (8, 7) and tab.is_disabled("Undo")
  expect tab.is_visible("A leap at bar 3, beat 1")
  let_go(tab, :mouse)
  expect drawn_at(tab, lime) == (8, 7)
  tab.click("Undo")
  expect tab.count(css(".laid")) == 2 and tab.is_disabled("Undo")
}

test "a laid tile slides with the point by which it's held" {
  tab = open_tab("/")
  stroke(tab, :mouse, in_sky(tab, 4.2, 4.0), in_sky(tab, 4.2, 2.0))
  expect drawn_at(tab, amber) == (4, 2)
}

test "passing over a tile leaves it be, and dropping on it exchanges the two" {
  tab = open_tab("/")
  carry(tab, "Violet tile at bar 1, beat 1", 6.0, 3.0)
  move_to(tab, :mouse, in_sky(tab, 14.0, 3.0))
  let_go(tab, :mouse)
  expect drawn_at(tab, violet) == (12, 4) and drawn_at(tab, amber) == (4, 4)
  wait(1s)
  carry(tab, "Violet tile at bar 4, beat 1", 6.0, 3.0)
  let_go(tab, :mouse)
  expect drawn_at(tab, violet) == (4, 4) and drawn_at(tab, amber) == (12, 4)
}

test "a tile that's dragged below the board goes back to the tray" {
  tab = open_tab("/")
  press_at(tab, :mouse, middle_of(tab, "Amber tile at bar 2, beat 1"))
  move_to(tab, :mouse, middle_of(tab, "Lime tile"))
  expect tab.count(css(".carried")) == 1
  let_go(tab, :mouse)
  expect tab.count(css(".laid")) == 1 and tab.count(css(".carried")) == 0
}

test "a tile that's let go on the lake stays at the foot of the sky, but not one that's below it" {
  tab = open_tab("/")
  for (over, tiles) in [("#lake", "1ea-2-0af-1"), (".tools", "1-2-0af-1")] {
    (held, below) = (tab.bounding_box("Amber tile at bar 2, beat 1"), tab.bounding_box(css(over)))
    x = held.x + held.width / 2.0
    stroke(
      tab,
      :mouse,
      :on_screen(x, held.y + held.height / 2.0),
      :on_screen(x, below.y + below.height / 2.0),
    )
    expect saved_layout(tab, "first-light") == tiles
    wait(1s)
  }
}

test "Escape abandons a drag, and puts back the tile that it had displaced" {
  tab = open_tab("/")
  carry(tab, "Teal tile", 2.0, 0.5)
  expect tab.count(css(".laid.color-2")) == 0
  tab.press("escape")
  let_go(tab, :mouse)
  expect drawn_at(tab, violet) == (0, 4) and tab.count(css(".laid")) == 2
  expect tab.is_disabled("Undo")
}

test "a tile can be flipped in midair, but the board can't be cleared under it" {
  tab = open_tab("/")
  carry(tab, "Lime tile", 10.0, 1.0)
  tab.press("b")
  tab.press("c")
  let_go(tab, :mouse)
  expect crest(tab, lime) == crest(tab, violet) and drawn_at(tab, lime) == (8, 2)
}

test "a flip in midair earns no tune, and Escape takes it back" {
  // Flipping the amber tile where it lies would make the original.
  tab = open_tab("/")
  load_board(tab, "first-light", "1ee-0md-0af-0id")
  press_at(tab, :mouse, middle_of(tab, "Amber tile at bar 2, beat 1"))
  move_to(tab, :mouse, middle_of(tab, "Lime tile"))
  tab.press("b")
  expect tab.is_visible("4 beats to fill") and tab.count(css(".tune")) == 0
  tab.press("escape")
  let_go(tab, :mouse)
  expect saved_layout(tab, "first-light") == "1ee-0md-0af-0id" and tab.is_disabled("Undo")
}

test "a tile that's flipped in midair finishes a tune only when it's dropped, as one step" {
  tab = open_tab("/")
  load_board(tab, "first-light", "1-0md-0af-0id")
  carry(tab, "Amber tile", 6.0, 2.5)
  tab.press("b")
  expect tab.count(css(".dawn")) == 1 and tab.is_visible("Play")
  let_go(tab, :mouse)
  expect saved_layout(tab, "first-light") == "0ee-0md-0af-0id" and tab.is_visible("Stop")
  tab.click("Undo")
  expect saved_layout(tab, "first-light") == "1-0md-0af-0id" and tab.is_disabled("Undo")
}

test "whatever is pressed in midair, abandoning the drag leaves the game as it was" {
  set_time_limit(120s)
  tab = open_tab("/")
  finish_first_puzzle(tab)
  click_all(tab, ["Stop", "Backward", "Higher", "Undo"])
  before = (saved_layout(tab, "first-light"), crest(tab, teal), tab.screen())
  over = each("Lime tile at bar 3, beat 1", "Lime tile")

  // Pressing a collected tune is the one way to change the board that isn't a command.
  for keys in every_key + ["enter"] {
    press_at(tab, :mouse, middle_of(tab, "Teal tile at bar 4, beat 1"))
    move_to(tab, :mouse, middle_of(tab, over))
    tab.press_in("Tune 1, the original", keys)
    tab.press("escape")
    let_go(tab, :mouse)
    expect (saved_layout(tab, "first-light"), crest(tab, teal), tab.screen()) == before
  }
}

test "a click on the sky lays the selected tile there, but doesn't move one that's laid" {
  tab = open_tab("/")
  tab.click("Teal tile")
  for beat in [14.0, 10.0] {
    press_at(tab, :mouse, in_sky(tab, beat, 0.5))
    let_go(tab, :mouse)
    expect drawn_at(tab, teal) == (12, 1)
  }
}

test "a finger drags a tile at once, and a touch that's canceled changes nothing" {
  set_time_limit(120s)
  tab = first_visit(:finger)
  for is_canceled in [true, false] {
    press_at(tab, :finger, middle_of(tab, "Teal tile"))
    move_to(tab, :finger, in_sky(tab, 14.0, 0.5))
    expect drawn_at(tab, teal) == (12, 1)
    if is_canceled { tab.cancel_touch() } else { let_go(tab, :finger) }
    expect tab.count(css(".laid")) == if is_canceled { 2 } else { 3 }
  }
}

test "a finger can carry a tile off the board and back again" {
  set_time_limit(120s)
  tab = first_visit(:finger)
  press_at(tab, :finger, in_sky(tab, 6.0, 4.0))
  move_to(tab, :finger, :on("Lime tile", 5.0, 5.0))
  expect tab.count(css(".laid")) == 1
  move_to(tab, :finger, in_sky(tab, 10.0, 2.0))
  let_go(tab, :finger)
  expect drawn_at(tab, amber) == (8, 2)
}

test "on a sideways phone, a tile is dragged down to the tray and up again" {
  tab = open_on(:sideways, "first-light", "1ee-2-0af-1")
  stroke(tab, :finger, :on("Amber tile at bar 2, beat 1", 9.0, 9.0), :on("Amber tile", 9.0, 9.0))
  expect tab.is_visible("12 beats to fill")
  sky = tab.bounding_box(css("#sky"))
  stroke(tab, :finger, :on("Amber tile", 9.0, 9.0), :on(css("#sky"), sky.width * 0.77, 50.0))
  expect tab.is_visible("Amber tile at bar 4, beat 1")
}

test "a click or a tap on a laid tile's outline selects it, and doesn't take it off the board" {
  set_time_limit(120s)
  tab = first_visit(:finger)
  tab.click("Violet tile")
  expect tab.texts(css(".chosen")) == ["Violet tile"]
  tab.tap("Amber tile")
  expect tab.texts(css(".chosen")) == ["Amber tile"] and tab.is_disabled("Undo")
}

test "the drop that finishes a tune sets it playing and collects it, but hovering there doesn't" {
  tab = open_tab("/")
  click_all(tab, ["Backward", "Lime tile", "Backward", "Lay down", "Lower"])
  carry(tab, "Teal tile", 14.0, 1.5)
  expect tab.count(css(".dawn")) == 1 and tab.count(css(".tune")) == 0 and tab.is_visible("Play")
  let_go(tab, :mouse)
  wait(3s)
  expect tab.count(css(".tune")) == 1 and tab.is_visible("Stop")
}

test "a press on a tile is forgotten if another puzzle is opened before it moves" {
  tab = open_tab("/")
  open_puzzle(tab, "The Notebook")
  press_at(tab, :mouse, middle_of(tab, "Sand tile"))
  tab.press_in("Puzzle 10 of 12", "enter")
  tab.press_in("Night Sky, not yet solved", "enter")
  move_to(tab, :mouse, in_sky(tab, 2.0, 2.0))
  let_go(tab, :mouse)
  expect tab.is_visible("Puzzle 4 of 12") and tab.count(css(".laid")) == 0
}

test "uneven tiles can be dragged to their beats and heights on a longer board" {
  tab = open_tab("/")
  load_board(tab, "herb-garden", "3-3-1-2-1-1")

  // Each of these is the middle of a tile, in a waltz of 24 beats.
  for (color, beat, pitch) in [
    ("Teal", 21.5, 7.5), ("Amber", 1.5, 2.0), ("Lime", 17.0, 7.0), ("Pink", 5.0, 5.5),
    ("Violet", 12.5, 6.5), ("Blue", 8.5, 7.5),
  ] {
    stroke(tab, :mouse, middle_of(tab, "{color} tile"), in_sky(tab, beat, pitch, beats: 24))
    wait(1s)
  }

  expect saved_layout(tab, "herb-garden") == "3ad-3tk-1kj-2pj-1hk-1dh"
    and tab.is_visible("That’s a tune!")
}

test "a press that slips along a laid tile's outline selects the tile, and leaves it on the board" {
  tab = open_tab("/")
  stroke(tab, each(Device.all), :on("Violet tile", 20.0, 10.0), :on("Violet tile", 26.0, 10.0))
  expect tab.texts(css(".chosen")) == ["Violet tile"]
  expect tab.is_visible("Violet tile at bar 1, beat 1")
  expect tab.is_visible("8 beats to fill, 2 things to mend") and tab.is_disabled("Undo")
}

test "an outline that has been slipped on can still be selected by a key or a click" {
  tab = open_tab("/")
  stroke(tab, :mouse, :on("Violet tile", 20.0, 10.0), :on("Violet tile", 26.0, 10.0))
  tab.press_in("Lime tile", "enter")
  if each(true, false) { tab.press_in("Violet tile", "enter") } else { tab.click("Violet tile") }
  expect tab.texts(css(".chosen")) == ["Violet tile"]
}

test "a laid tile can't be dragged by its outline, but can still be dragged down to the tray" {
  tab = open_tab("/")
  device = each(Device.all)
  stroke(tab, device, :on("Amber tile", 20.0, 10.0), in_sky(tab, 14.0, 3.0))
  expect tab.is_visible("Amber tile at bar 2, beat 1") and tab.is_disabled("Undo")
  stroke(
    tab,
    device,
    :on("Amber tile at bar 2, beat 1", 20.0, 10.0),
    :on("Violet tile", 20.0, 10.0),
  )
  expect tab.is_visible("12 beats to fill") and tab.texts(css(".chosen")) == ["Amber tile"]
}

test "however a press on a tile slips, selecting doesn't change the board" {
  set_time_limit(120s)
  (device, width, height) =
    each((Device.mouse, 1280, 800), (Device.finger, 360, 700), (Device.finger, 800, 380))
  pressed =
    each("Amber tile", "Teal tile", "Amber tile at bar 2, beat 1", "Violet tile at bar 1, beat 3")

  // Changing places has left the violet tile on a beat that it wouldn't snap to.
  tab = first_visit(:mouse, width, height)
  load_board(tab, "late-riser", "1cd-2-2gd-3")
  tab.click("Later")
  expect saved_layout(tab, "late-riser") == "1ed-2-2cd-3"
  tab.reload()

  // Each press is just inside an edge, and slips over it. A waiting tile is selected beforehand,
  // since a tap on the sky would lay that.
  box = tab.bounding_box(pressed)
  for (across, down) in [(0.0, -1.0), (1.0, 0.0), (0.0, 1.0), (-1.0, 0.0)] {
    x = box.width / 2.0 + across * (box.width / 2.0 - 1.0)
    y = box.height / 2.0 + down * (box.height / 2.0 - 1.0)
    for slip in [3.0, 6.0] {
      tab.press_in("Lime tile", "enter")
      stroke(tab, device, :on(pressed, x, y), :on(pressed, x + across * slip, y + down * slip))
      expect saved_layout(tab, "late-riser") == "1ed-2-2cd-3" and tab.is_disabled("Undo")
    }
  }
}

test "a press that slips off a tile isn't a tap on the sky, but the next press there is" {
  tab = open_tab("/")
  tab.click("Teal tile")
  on_board = "Violet tile at bar 1, beat 1"
  stroke(tab, :mouse, :on(on_board, 50.0, 1.0), :on(on_board, 50.0, -2.0))
  expect tab.is_visible(on_board) and tab.is_disabled("Undo")
  press_at(tab, :mouse, in_sky(tab, 14.0, 0.5))
  let_go(tab, :mouse)
  expect drawn_at(tab, teal) == (12, 1)
}
