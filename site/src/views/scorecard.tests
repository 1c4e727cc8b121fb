import test_tabs { BrowserTab, css, open_tab }
import ../helpers {
  QuietSpeaker, click_all, finish_by_hints, load_board, open_number, open_puzzle, tallies,
  untouched,
}
import ../sound/speaker { Speaker }

with test_tabs, Speaker = QuietSpeaker {}

fn counted(tab: BrowserTab) -> Text { tab.texts(css(".flip-count")).join("|") }

test "the twelve show no par and no stripes, and have no Start over" {
  tab = open_tab("/")
  tab.click("Backward")
  tab.press("s")
  expect counted(tab) == "" and not tab.is_visible("Start over")
  expect tab.count(css(".flipped")) == 0 and tab.count(css(".laid")) == 2
  open_number(tab, "Hard", "1")
  expect counted(tab) == "Flipped 0, par 3" and tab.is_disabled("Start over")
}

test "a tile counts once, in the tray or laid, until it's flipped back or the puzzle is started over" {
  tab = open_tab("/")
  open_number(tab, "Medium", "37")
  for (label, flipped, laid) in [
    ("Teal tile", 0, 0),
    ("Backward", 1, 0),
    ("Upside down", 1, 0),
    ("Lay down", 1, 1),
    ("Clear", 1, 0),
    ("Start over", 0, 0),
    ("Undo", 1, 0),
    ("Backward", 1, 0),
    ("Upside down", 0, 0),
  ] {
    tab.click(label)
    expect counted(tab) == "Flipped {flipped}, par 2"
      and tab.count(css(".flipped")) == flipped + laid
    expect tab.count(css(".slot.color-1.flipped")) == flipped
    expect tab.count(css(".laid.color-1 .flipped")) == laid
  }
}

test "a tile that's the same backward isn't flipped by Backward" {
  tab = open_tab("/")
  open_number(tab, "Easy", "13")
  click_all(tab, ["Lime tile", "Backward"])
  expect counted(tab) == "Flipped 0, par 1" and tab.count(css(".flipped")) == 0
  tab.click("Upside down")
  expect counted(tab) == "Flipped 1, par 1"
}

test "Start over is one step, however many tiles it puts back" {
  tab = open_tab("/")
  load_board(tab, "easy-12", "0aa-0oh-3kg-1ec")
  tab.press("s")
  expect counted(tab) == "Flipped 0, par 1" and tab.is_visible("16 beats to fill")
  tab.click("Undo")
  expect counted(tab) == "Flipped 2, par 1" and tab.is_visible("That’s a tune!")
  expect tab.is_disabled("Undo")
}

test "a puzzle is solved over par and then starred, and Start over and a reload lose neither" {
  tab = open_tab("/")
  load_board(tab, "easy-12", "0ab-0ec-2gb-1kc")
  tab.click("Lower")
  expect tab.is_visible("That’s a tune!") and counted(tab) == "Flipped 2, par 1"
  expect tab.count(css(".complaint")) == 0 and not tab.is_visible("Hear the original")
  expect tallies(tab) == ["1 solved, 0 stars", untouched, untouched]

  click_all(tab, ["Violet tile", "Upside down", "Earlier", "Lower"])
  click_all(tab, ["Lime tile", "Earlier", "Higher", "Higher", "Higher", "Teal tile"])
  for _ in 0..5 { tab.click("Higher") }
  expect tab.is_visible("That’s a tune!") and counted(tab) == "Flipped 1, par 1"
  expect tallies(tab) == ["1 solved, 1 star", untouched, untouched]

  tab.click("Start over")
  tab.reload()
  expect tab.texts(css("h2")) == ["Easy 12"] and tab.count(css(".laid, .flipped")) == 0
  expect tab.is_visible("Tune 1") and tab.is_visible("Tune 2, at par")
  expect tallies(tab) == ["1 solved, 1 star", untouched, untouched]
}

test "a hint that finishes the tune at par earns the star" {
  tab = open_tab("/")
  load_board(tab, "easy-12", "0aa-0-0ec-1if")
  finish_by_hints(tab)
  expect counted(tab) == "Flipped 1, par 1" and tab.is_visible("Tune 1, at par")
}

// The bass line is seen in where its notes stand.
fn looks_of(tab: BrowserTab) -> List<Text?> {
  tiles = List.filled_by(tab.count(css(".slot")), i => tab.attribute(css("#slot-{i} .crest"), "d"))
  tiles + List.filled_by(tab.count(css(".bass-note")), i => {
    tab.attribute(css(".bass-note:nth-child({i + 1})"), "style")
  })
}

test "Medium 37 is the same in a browser that opened other puzzles first" {
  (tab, other) = (open_tab("/"), open_tab("/", browser: "other"))
  open_puzzle(other, "Evergreen")
  open_number(other, "Hard", "37")
  open_number(other, "Medium", "36")
  for each_tab in [tab, other] { open_number(each_tab, "Medium", "37") }
  expect looks_of(tab) == looks_of(other) and looks_of(tab).size == 4 + 10
  expect counted(tab) == counted(other)
}
