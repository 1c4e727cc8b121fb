import test_tabs { css, open_tab }
import ./helpers { click_all }

with test_tabs

test "README.md's example finishes First Light, as it says" {
  tab = open_tab("/")
  expect tab.is_visible("8 beats to fill, 2 things to mend")
  tab.click("Backward")
  expect tab.is_visible("8 beats to fill") and tab.count(css(".mark")) == 0
  click_all(tab, ["Lime tile", "Backward", "Lay down", "Lower"])
  expect tab.is_visible("4 beats to fill")
  click_all(tab, ["Teal tile", "Upside down", "Lay down", "Lower"])
  expect tab.is_visible("That’s a tune!") and tab.is_visible("Stop")
  expect tab.has_text(css(".accepted"), "rebuilt the original: Beethoven’s Ode to Joy")
}

test "clicking about at random breaks nothing" {
  set_time_limit(120s)
  tab = open_tab("/")
  tab.run_random_steps(120)
}
