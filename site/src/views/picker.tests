import test_tabs { css, open_tab }
import ../model

with test_tabs

test "each puzzle is listed under the rules that it's judged by" {
  tab = open_tab("/")
  tab.click("Puzzle 1 of 12")
  expect tab.texts(css(".picker h3 small")) == [
    "Join within 2 steps, and end anywhere",
    "Join within 2 steps, and end at home",
    "Join within 1 step, and end at home",
  ]
  for chapter in 0..3 {
    expect tab.texts(css(".picker section:nth-of-type({chapter + 1}) .puzzle-card strong"))
      == List.filled_by(4, i => model.terms_of(4 * chapter + i).name)
  }
}
