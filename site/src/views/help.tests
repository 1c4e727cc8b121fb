import test_tabs { css, open_tab }
import ../helpers { click_all, expect_dialog_fits }

with test_tabs

test "the coach's advice follows the first puzzle, and ends when that's solved" {
  tab = open_tab("/")
  expect tab.has_text(css(".coach"), "try Backward")
  tab.click("Backward")
  expect tab.has_text(css(".coach"), "Drag the other tiles")
  click_all(tab, ["Lime tile", "Backward", "Lay down", "Lower", "Teal tile", "Lay down"])
  expect tab.has_text(css(".coach"), "Red marks")
  click_all(tab, ["Lower", "Clear"])
  expect tab.count(css(".coach")) == 0
}

test "keys don't reach the board from behind the help" {
  tab = open_tab("/")
  tab.click("How to play")
  expect tab.has_text(css("dialog"), "Upside down")
  tab.press("b")
  tab.press("escape")
  expect tab.count(css("dialog")) == 0 and tab.is_disabled("Undo")
  tab.press("b")
  expect tab.is_enabled("Undo")
}

test "the help explains par" {
  tab = open_tab("/")
  tab.click("How to play")
  expect tab.has_text(css("dialog"), "par, which is the fewest flipped tiles that can make a tune")
}

test "the help says what Upside down does" {
  tab = open_tab("/")
  tab.click("How to play")
  expect tab.has_text(css("dialog"), "Upside down turns a laid tile about its first note")
}

test "the help fits a desk's screen" {
  tab = open_tab("/")
  tab.click("How to play")
  expect_dialog_fits(tab)
}
