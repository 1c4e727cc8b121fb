import test_tabs { css, open_tab, wait }
import ../helpers {
  QuietSpeaker, Screen, expect_dialog_fits, is_within, load_notes, open_list, open_number, open_on,
  tallies, untouched,
}
import ../model
import ../puzzle/notebook { Entry }
import ../sound/speaker { Speaker }
import ../trails/helpers as trails

with test_tabs, Speaker = QuietSpeaker {}

test "each puzzle is listed under the rules that it's judged by" {
  tab = open_tab("/")
  tab.click("Puzzle 1 of 12")
  expect tab.texts(css(".picker h3 small")) == [
    "Join within 2 steps, and end anywhere",
    "Join within 2 steps, and end at home",
    "Join within 1 step, and end at home",
  ]
  for chapter in 0..3 {
    expect tab.texts(css(".picker section:nth-of-type({chapter + 1}) .puzzle-card strong"))
      == List.filled_by(4, i => model.terms_of(model.modeled[4 * chapter + i].id).name)
  }
}

test "on a first visit the trails are open, and Hard starts at 1 under the rules of the Summits" {
  tab = open_tab("/")
  expect tab.texts(css("h2")) == ["First Light"]
    and tallies(tab) == [untouched, untouched, untouched]
  tab.click("Puzzle 1 of 12")
  tab.click("Hard, 0 solved, 0 stars")
  expect tab.texts(css("h2")) == ["Hard 1"] and tab.is_visible("24 beats to fill")
  expect tab.texts(css(".masthead button:first-of-type")) == ["Hard 1"]
  expect tab.texts(css(".rules strong")) == ["Smooth joins", "Strong beats agree", "End at home"]
  expect tab.is_visible("Where two tiles meet, the tune moves 1 step at most.")
  expect tab.count(css(".coach")) == 0
}

test "a trail shows its progress, and opens at its lowest unsolved number" {
  var notes = trails.solved_on(:easy, [1, 2, 4])
  notes.entries["easy-12"] = Entry { tunes: ["0aa-0oh-3kg-1ec", "0aa-0ec-2gb-1kc"] }
  tab = open_tab("/")
  load_notes(tab, notes)
  expect tallies(tab) == ["4 solved, 3 stars", untouched, untouched]
  open_list(tab)
  tab.click("Easy, 4 solved, 3 stars")
  expect tab.texts(css("h2")) == ["Easy 3"]
}

test "a number that's typed opens its puzzle, by the button or by Enter" {
  tab = open_tab("/")
  for (typed, name) in [("1", "Medium 1"), ("999", "Medium 999"), (" 037 ", "Medium 37")] {
    open_number(tab, "Medium", typed)
    expect tab.texts(css("h2")) == [name]
  }

  open_list(tab)
  tab.type("Easy number", "37")
  tab.press_in("Easy number", "enter")
  expect tab.texts(css("h2")) == ["Easy 37"]
}

test "anything but a whole number in range is refused, and the open puzzle stays as it was" {
  tab = open_tab("/")
  open_number(tab, "Medium", "37")
  tab.click("Lay down")
  for typed in ["0", "1000", "-3", "3.5", "abc", "", "1e2", "18446744073709551653"] {
    open_number(tab, "Medium", typed)
    expect tab.texts(css(".trail-medium p")) == ["Choose a number from 1 to 999."]
    tab.click("Close")
    expect tab.texts(css("h2")) == ["Medium 37"] and tab.count(css(".laid")) == 1
  }
}

test "on each screen, the refusal of a number is in sight" {
  screen = each(Screen.all)
  tab = open_on(screen, "first-light", "1ee-2-0af-1")
  open_number(tab, "Hard", "0")
  wait(1s)
  expect is_within(tab.bounding_box(css(".trail p")), tab.bounding_box(css("dialog")))
  expect not tab.overflows_horizontally(css("dialog"))
}

test "the list of puzzles fits a desk's screen" {
  tab = open_tab("/")
  open_list(tab)
  expect_dialog_fits(tab)
}
