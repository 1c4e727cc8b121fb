// What the page saves, what two tabs share, and what it makes of an older or a damaged save.
import json
import test_tabs { BrowserTab, TabStorageArea, css, open_blank_tab, open_tab }
import ./helpers {
  QuietSpeaker, amber, click_all, crest, drawn_at, finish_first_puzzle, load_board, open_list,
  open_puzzle, save_key, saved_layout, tallies, untouched,
}
import ./puzzle/layout
import ./puzzle/notebook { Notebook }
import ./sound/speaker { Speaker }
import ./trails/atlas
import ./trails/helpers as trails

with test_tabs, Speaker = QuietSpeaker {}

const warning = "Some of your saved progress couldn't be read."

// A save in `:local` is an older one, which is carried over.
const areas = [TabStorageArea.unsent, TabStorageArea.local]

fn open_with(area: TabStorageArea, save: Str?, address: Str = "/") -> BrowserTab {
  tab = open_tab("/")
  tab.store(area, save_key, save)
  tab.visit(address)
  tab
}

test "a reload brings back the puzzle, and each puzzle keeps its own board" {
  tab = open_tab("/")
  click_all(tab, ["Backward", "Higher", "Higher", "Undo"])
  flipped = crest(tab, amber)
  open_puzzle(tab, "Pony Ride")
  expect tab.is_disabled("Undo") and tab.count(css(".laid")) == 0
  tab.click("Lay down")
  tab.reload()
  expect tab.is_visible("Puzzle 5 of 12") and tab.count(css(".laid")) == 1
  open_puzzle(tab, "First Light")
  expect crest(tab, amber) == flipped and drawn_at(tab, amber) == (4, 5)
}

test "a board that's reached by Undo or Redo is the one that's saved" {
  tab = open_tab("/")
  click_all(tab, ["Higher", "Higher", "Undo", "Undo"])
  expect saved_layout(tab, "first-light") == "1ee-2-0af-1"
  tab.click("Redo")
  expect saved_layout(tab, "first-light") == "1ef-2-0af-1"
}

test "the game goes on when nothing can be saved" {
  tab = open_blank_tab()
  tab.set_storage_full(true)
  tab.visit("/")
  finish_first_puzzle(tab)
  expect tab.is_visible("That’s a tune!")
}

test "a tune stays found after the board is cleared, and another tab's play doesn't erase it" {
  (tab, other) = (open_tab("/"), open_tab("/"))
  finish_first_puzzle(tab)
  tab.click("Clear")
  other.click("Higher")
  expect other.count(css(".laid")) == 2
  tab.reload()
  tab.click("Puzzle 1 of 12")
  expect tab.is_visible("First Light, original found")
  expect tab.is_visible("Night Sky, not yet solved")
}

test "two tabs that are played by turns pool their tunes, and the board changed last is kept" {
  set_time_limit(120s)
  (tab, other) = (open_tab("/"), open_tab("/"))
  for label in ["Backward", "Lime tile", "Backward", "Lay down", "Lower", "Teal tile"] {
    tab.click(label)
    other.click(label)
  }

  tab.click("Upside down")
  for label in ["Lay down", "Lower"] {
    tab.click(label)
    other.click(label)
  }

  for each_tab in [tab, other] {
    expect each_tab.is_visible("You’ve made 2 tunes from these tiles")
  }

  expect tab.has_text(css(".accepted"), "rebuilt the original")
  expect other.has_text(css(".accepted"), "it’s your own")
  tab.reload()
  expect tab.has_text(css(".accepted"), "it’s your own")
}

test "two tabs that play a trail by turns pool their progress, and neither loses the other's star" {
  (tab, other) = (open_tab("/"), open_tab("/"))
  load_board(tab, "easy-12", "0ab-0oh-0ec-1if")
  load_board(other, "easy-12", "0ab-0oh-3kg-1ec")
  for each_tab in each([tab, other], [other, tab]) { each_tab.click("Lower") }
  for each_tab in [tab, other] {
    expect each_tab.count(css(".tune")) == 1 and each_tab.is_visible("Tune 1, at par")
    expect tallies(each_tab) == ["1 solved, 1 star", untouched, untouched]
  }
}

test "a save in the default area is carried on from, and is left as it was" {
  older = `{"last_played":"night-sky","entries":{"night-sky":{"working":"0ad-0-0-0","tunes":[]},"first-light":{"working":"0-0-0-0","tunes":["0ee-0md-0af-0id"]}}}`
  tab = open_blank_tab()
  tab.store(:local, save_key, older)
  tab.visit("/")
  tab.click("Higher")
  tab.reload()
  expect saved_layout(tab, "night-sky") == "0ae-0-0-0" and tab.stored(:local, save_key) == older
  tab.click("Puzzle 4 of 12")
  expect tab.is_visible("First Light, original found")
}

test "one damaged entry loses nothing else, and the next move mends the save" {
  tab = open_with(
    each(areas),
    `{"last_played":"night-sky","entries":{"first-light":{"working":"0ee-0md-0af-0id","tunes":["0ee-0md-0af-0id"]},"night-sky":{"working":"0ad-0-0-0","tunes":7}}}`,
  )
  expect tab.texts(css("h2")) == ["Night Sky"] and tab.is_visible("Amber tile at bar 1, beat 1")
  expect tab.is_visible(warning)
  tab.click("Puzzle 4 of 12")
  expect tab.is_visible("First Light, original found")
  expect tab.is_visible("Night Sky, not yet solved")
  tab.click("Close")
  tab.click("Higher")
  tab.reload()
  expect not tab.is_visible(warning)
  tab.click("Puzzle 4 of 12")
  expect tab.is_visible("First Light, original found")
}

test "a damaged entry for a trail puzzle loses no other star" {
  save = `{"entries":{"first-light":{"tunes":["0ee-0md-0af-0id"]},"medium-2":{"tunes":["TILES"]},"easy-1":{"tunes":7}}}`
  tiles = layout.of(trails.at_par(atlas.puzzle_at(:medium, 2)))
  tab = open_with(each(areas), save.replace("TILES", tiles))
  expect tab.is_visible(warning) and tallies(tab) == [untouched, "1 solved, 1 star", untouched]
  open_list(tab)
  expect tab.is_visible("First Light, original found")
}

test "a board that can't be read opens afresh, and the sound tunes in a bad list are kept" {
  tab = open_with(
    each(areas),
    `{"last_played":"first-light","entries":{"first-light":{"working":12,"tunes":[7,"0-0-0-0","0ee-0md-0af-0id"]}}}`,
  )
  expect tab.count(css(".laid")) == 2 and tab.is_visible("8 beats to fill, 2 things to mend")
  expect tab.count(css(".tune")) == 1 and tab.is_visible("Tune 1, the original")
  expect tab.is_visible(warning)
}

test "a save that isn't JSON is reported, but a first visit and text that means nothing aren't" {
  made_up = `{"last_played":"gone","entries":{"first-light":{"working":"9","tunes":["0-0-0-0"]}}}`
  save = each(some("not JSON"), none, some(made_up))
  tab = open_with(each(areas), save)
  expect tab.is_visible(warning) == (save == "not JSON")
  expect tab.texts(css("h2")) == ["First Light"]
  expect tab.count(css(".laid")) == 2 and tab.count(css(".tune")) == 0
  open_list(tab)
  expect tab.is_visible("First Light, not yet solved")
  tab.click("Close")
  tab.click("Higher")
  tab.reload()
  expect not tab.is_visible(warning)
}

type Played = first_light | night_sky

// Each list of tunes has these, in this order. The one that's made up fills the bars, but breaks a
// rule.
type Listed = made_up | original | own

type Part =
  | last_played
  | entries
  | entry(Played)
  | board(Played)
  | tunes(Played)
  | tune(Played, Listed)

// What a part has become. A wrapped one is inside a list if it was an object, and otherwise inside
// an object.
type Junk = number | null | truth | wrapped

table id_of(played: Played) -> Str {
  :first_light => "first-light"
  :night_sky   => "night-sky"
}

table layout_of(played: Played, listed: Listed) -> Str {
  :first_light | :made_up  => "1ee-0md-0af-0id"
  :first_light | :original => "0ee-0md-0af-0id"
  :first_light | :own      => "0ee-2me-0af-0id"
  :night_sky   | :made_up  => "0if-0ad-0me-0eh"
  :night_sky   | :original => "0if-0ad-0md-0eh"
  :night_sky   | :own      => "0if-0ad-2me-0eh"
}

fn written(damage: [(Part, Junk)], part: Part, sound: Str) -> Text {
  (_, junk) = damage.first_where(it => it.0 == part) else return sound
  match junk {
    :number => "7"
    :null => "null"
    :truth => "true"
    :wrapped => if sound.starts_with("\{") { "[{sound}]" } else { `{"it":` + "{sound}}" }
  }
}

fn damaged_save(damage: [(Part, Junk)]) -> Text {
  entries = Played.all.map(played => {
    board = written(damage, :board(played), json.quote(layout_of(played, :made_up)))
    items = Listed.all.map(listed => {
      written(damage, :tune(played, listed), json.quote(layout_of(played, listed)))
    })

    tunes = written(damage, :tunes(played), "[{items.join(",")}]")
    entry = `{"working":BOARD,"tunes":TUNES}`.replace("BOARD", board).replace("TUNES", tunes)
    "{json.quote(id_of(played))}:{written(damage, :entry(played), entry)}"
  })

  `{"last_played":LAST,"entries":ENTRIES}`
    .replace("LAST", written(damage, :last_played, `"night-sky"`))
    .replace("ENTRIES", written(damage, :entries, "\{{entries.join(",")}}"))
}

test "whichever parts of a save are damaged, all the others are kept, and the player is told" (
  damage: List<(Part, Junk)>,
  is_older: Bool,
) {
  set_time_limit(120s)
  lost = damage.map(it => it.0)
  tab = open_with(if is_older { :local } else { :unsent }, damaged_save(damage))
  expect tab.is_visible(warning) == not lost.is_empty()
  expect tab.texts(css("h2")) == [if lost.has(:last_played) { "First Light" } else { "Night Sky" }]

  // Opening a puzzle saves.
  open_puzzle(tab, "Pony Ride")
  _ = json.decode_strict<Notebook>(tab.stored(:unsent, save_key) else "")
  tab.reload()
  expect not tab.is_visible(warning)
  for played in Played.all {
    open_puzzle(tab, if played == :first_light { "First Light" } else { "Night Sky" })
    has_entry = not lost.has(:entries) and not lost.has(:entry(played))
    has_board = has_entry and not lost.has(:board(played))
    expect (tab.count(css(".laid")) == 4) == has_board

    kept = [Listed.original, Listed.own].filter(listed => {
      has_entry and not lost.has(:tunes(played)) and not lost.has(:tune(played, listed))
    })

    expect tab.count(css(".tune")) == kept.size
    expect tab.is_visible("Tune 1, the original") == kept.has(:original)
  }
}

test "damage is reported even if a link saves over it at once" {
  tab = open_with(
    each(areas),
    damaged_save([(:tunes(:first_light), :number)]),
    address: "/?puzzle=first-light&tiles=0ee-0md-0af-0id",
  )
  expect tab.is_visible("Puzzle 1 of 12") and tab.is_visible(warning)
}

test "damage that's done while the page is open is reported, each time" {
  tab = open_with(:unsent, damaged_save([]))
  for name in ["First Light", "Night Sky"] {
    expect not tab.is_visible(warning)
    tab.store(:unsent, save_key, damaged_save([(:entry(:night_sky), :number)]))
    expect tab.is_visible(warning)
    tab.click("Dismiss")
    open_puzzle(tab, name)
  }
}

test "an older save stands in for one that isn't JSON, and its own damage matters only if it does" {
  tab = open_tab("/")
  tab.store(:local, save_key, damaged_save([]))
  tab.store(:unsent, save_key, "not JSON")
  tab.reload()
  expect tab.count(css(".tune")) == 2 and tab.is_visible(warning)
  tab.store(:unsent, save_key, damaged_save([]))
  tab.store(:local, save_key, each(Text("not JSON"), damaged_save([(:entries, :number)])))
  tab.reload()
  expect tab.count(css(".tune")) == 2 and not tab.is_visible(warning)
}
