import test_tabs { css, open_tab }
import ../catalog/twelve { puzzles }
import ../helpers {
  click_all, drawn_at, finish_by_hints, finish_first_puzzle, load_board, load_notes, save_key,
  saved_layout, teal,
}
import ../puzzle/notebook { Notebook }
import ../trails/helpers as trails

with test_tabs

test "the original tune brings the dawn, is named, and leads to the next puzzle" {
  tab = open_tab("/")
  expect tab.count(css(".dawn")) == 0 and not tab.is_visible("Hear the original")
  finish_first_puzzle(tab)
  expect tab.count(css(".dawn")) == 1 and tab.is_visible("That’s a tune!")
  expect tab.has_text(css(".accepted"), "You’ve rebuilt the original: Beethoven’s Ode to Joy.")
  expect tab.is_visible("Tune 1, the original") and tab.is_visible("Hear the original")
  tab.click("Next puzzle")
  expect tab.is_visible("Puzzle 2 of 12") and tab.is_visible("Play")
  expect tab.count(css(".dawn")) == 0 and tab.count(css(".tune")) == 0
}

test "a tune of the player's own is accepted just the same" {
  tab = open_tab("/")

  // This ends d e e, and so both of the last bar's strong beats are in rings.
  click_all(tab, ["Backward", "Lime tile", "Backward", "Lay down", "Lower"])
  click_all(tab, ["Teal tile", "Lay down", "Lower"])
  expect tab.is_visible("That’s a tune!")
  expect tab.has_text(css(".accepted"), "it’s your own. The tiles were cut from a different one")
  expect tab.is_visible("For a star, rebuild the original by ear.")
  tab.click("Puzzle 1 of 12")
  expect tab.is_visible("First Light, tune made")
}

test "a full board with a complaint isn't accepted" {
  tab = open_tab("/")
  click_all(tab, [
    "Backward", "Lime tile", "Backward", "Lay down", "Lower", "Teal tile", "Lay down",
  ])
  expect tab.texts(css(".summary")) == ["2 things to mend"]
  expect tab.count(css(".dawn")) == 0 and tab.count(css(".tune")) == 0
}

test "each tune is collected once, and can be brought back" {
  tab = open_tab("/")
  finish_first_puzzle(tab)
  click_all(tab, ["Higher", "Lower", "Undo", "Redo"])
  expect tab.is_visible("You’ve made 1 tune from these tiles")
  tab.click("Upside down")
  expect tab.is_visible("You’ve made 2 tunes from these tiles") and drawn_at(tab, teal) == (12, 2)
  click_all(tab, ["Clear", "Tune 1, the original"])
  expect drawn_at(tab, teal) == (12, 1) and tab.count(css(".dawn")) == 1
}

test "a long collection is listed in full, and each button brings back its own tune" {
  made: List<Text> = [
    "0aa-1ea-0id-0me", "0ac-2me-0ec-0id", "0ah-2mj-1ef-0if", "0mg-1ak-2ej-1ii", "0eg-3aj-1ig-1mf",
    "0eg-1mh-0af-0if", "0ih-0ek-0ah-0mj", "0ee-0ie-1ai-1ma", "0ee-1mh-2af-0if",
  ]
  tab = open_tab("/")
  saved = `{"entries":{"first-light":{"tunes":["TUNES"]}}}`
  tab.store(:unsent, save_key, saved.replace("TUNES", made.join(`","`)))
  tab.reload()
  expect tab.is_visible("You’ve made 9 tunes from these tiles") and tab.count(css(".tune")) == 9
  for i, tiles in made {
    tab.click("Tune {i + 1}")
    expect saved_layout(tab, "first-light") == tiles
  }
}

test "a tune over par is celebrated and collected, and the same notes at par then earn the star" {
  tab = open_tab("/")
  load_board(tab, "easy-12", "0ab-0oh-3kg-1ec")
  tab.click("Lower")
  expect tab.is_visible("That’s a tune!") and tab.count(css(".dawn")) == 1
  expect tab.count(css(".complaint")) == 0 and not tab.has_text(css("main"), "original")
  expect tab.has_text(css(".accepted"), "Fewer flips would earn a star.")
  expect tab.is_visible("Tune 1") and tab.is_visible("For a star, finish with only 1 tile flipped.")

  click_all(tab, ["Violet tile", "Earlier", "Backward", "Upside down", "Lower", "Lower"])
  click_all(tab, ["Lower", "Lower", "Lower", "Lower", "Lime tile", "Higher", "Higher", "Higher"])
  expect tab.has_text(css(".accepted"), "You’ve finished at par, and earned the star.")
  expect tab.count(css(".tune")) == 1 and tab.is_visible("Tune 1, at par")
  expect not tab.has_text(css("main"), "original") and not tab.has_text(css("main"), "a star")
}

test "Next puzzle goes round from 999, and skips what's solved" {
  tab = open_tab("/")
  load_notes(tab, Notebook { ..trails.solved_on(:easy, [1, 2, 4]), last_played: "easy-999" })
  for name in ["Easy 3", "Easy 5"] {
    finish_by_hints(tab)
    tab.click("Next puzzle")
    expect tab.texts(css("h2")) == [name]
  }
}

test "the last puzzle of a trail offers no next one" {
  set_time_limit(120s)
  tab = open_tab("/")
  load_notes(tab, trails.solved_on(:easy, List.filled_by(999, i => i + 1)))
  expect tab.is_visible("That’s a tune!") and not tab.is_visible("Next puzzle")
}

test "once the twelve are all solved, Next puzzle leads to the Easy trail" {
  var notes = Notebook {}
  for played in puzzles { notes.write_down(played, played.original_board()) }
  tab = open_tab("/")
  load_notes(tab, notes)
  tab.click("Next puzzle")
  expect tab.texts(css("h2")) == ["Easy 1"]
}
