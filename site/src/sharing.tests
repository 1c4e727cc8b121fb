import test_tabs { css, open_tab }
import ./helpers { finish_first_puzzle, open_puzzle }

with test_tabs

test "a link shows a friend the tune, and leaves their own board and tunes alone" {
  tab = open_tab("/")
  finish_first_puzzle(tab)
  tab.click("Copy link")
  (_, query) = (tab.copied() else "").cut('?')
  expect query == "puzzle=first-light&tiles=0ee-0md-0af-0id"

  friend = open_tab("/", browser: "friend")
  friend.click("Take back")
  open_puzzle(friend, "Evergreen")
  friend.visit("/?{query else ""}")
  expect friend.is_visible("Someone made you a tune") and friend.count(css(".postcard path")) == 4
  friend.click("Make my own")
  friend.reload()
  expect not friend.is_visible("Someone made you a tune") and friend.is_visible("Puzzle 1 of 12")
  expect friend.count(css(".laid")) == 1 and friend.count(css(".tune")) == 0
}

test "a link that's cut short, made up or breaks a rule is turned away" {
  tab = open_tab(
    each(
      "/?puzzle=first-light&tiles=0ee-0md-0a",
      "/?puzzle=first-light",
      "/?puzzle=nowhere&tiles=0ee-0md-0af-0id",
      "/?puzzle=first-light&tiles=1ee-0md-0af-0id",
    )
  )
  expect tab.is_visible("That link doesn’t hold a whole tune. It may have been cut short.")
  expect tab.count(css("dialog")) == 0 and tab.count(css(".laid")) == 2
}
