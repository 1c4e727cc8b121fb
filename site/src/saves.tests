// What the page makes of a save that has been damaged.
import json
import test_tabs { BrowserTab, TabStorageArea, css, open_tab }
import ./helpers { QuietSpeaker, open_list, open_puzzle, save_key, tallies, untouched }
import ./puzzle/helpers as boards
import ./puzzle/layout
import ./puzzle/notebook { Notebook }
import ./sound/speaker { Speaker }
import ./trails/atlas

with test_tabs, Speaker = QuietSpeaker {}

const warning = "Some of your saved progress couldn't be read."

// A save in `:local` is an older one, which is carried over.
const areas = [TabStorageArea.unsent, TabStorageArea.local]

fn open_with(area: TabStorageArea, save: Str?, address: Str = "/") -> BrowserTab {
  tab = open_tab("/")
  tab.store(area, save_key, save)
  tab.visit(address)
  tab
}

test "one damaged entry loses nothing else, and the next move mends the save" {
  tab = open_with(
    each(areas),
    `{"last_played":"night-sky","entries":{"first-light":{"working":"0ee-0md-0af-0id","tunes":["0ee-0md-0af-0id"]},"night-sky":{"working":"0ad-0-0-0","tunes":7}}}`,
  )
  expect tab.texts(css("h2")) == ["Night Sky"] and tab.is_visible("Amber tile at bar 1, beat 1")
  expect tab.is_visible(warning)
  tab.click("Puzzle 4 of 12")
  expect tab.is_visible("First Light, original found")
  expect tab.is_visible("Night Sky, not yet solved")
  tab.click("Close")
  tab.click("Higher")
  tab.reload()
  expect not tab.is_visible(warning)
  tab.click("Puzzle 4 of 12")
  expect tab.is_visible("First Light, original found")
}

test "a damaged entry for a trail puzzle loses no other star" {
  save = `{"entries":{"first-light":{"tunes":["0ee-0md-0af-0id"]},"medium-2":{"tunes":["TILES"]},"easy-1":{"tunes":7}}}`
  tiles = layout.of(boards.at_par(atlas.puzzle_at(:medium, 2)))
  tab = open_with(each(areas), save.replace("TILES", tiles))
  expect tab.is_visible(warning) and tallies(tab) == [untouched, "1 solved, 1 star", untouched]
  open_list(tab)
  expect tab.is_visible("First Light, original found")
}

test "a board that can't be read opens afresh, and the sound tunes in a bad list are kept" {
  tab = open_with(
    each(areas),
    `{"last_played":"first-light","entries":{"first-light":{"working":12,"tunes":[7,"0-0-0-0","0ee-0md-0af-0id"]}}}`,
  )
  expect tab.count(css(".laid")) == 2 and tab.is_visible("8 beats to fill, 2 things to mend")
  expect tab.count(css(".tune")) == 1 and tab.is_visible("Tune 1, the original")
  expect tab.is_visible(warning)
}

test "a save that isn't JSON is reported, but a first visit and text that means nothing aren't" {
  made_up = `{"last_played":"gone","entries":{"first-light":{"working":"9","tunes":["0-0-0-0"]}}}`
  save = each(some("not JSON"), none, some(made_up))
  tab = open_with(each(areas), save)
  expect tab.is_visible(warning) == (save == "not JSON")
  expect tab.texts(css("h2")) == ["First Light"]
  expect tab.count(css(".laid")) == 2 and tab.count(css(".tune")) == 0
  tab.click("Higher")
  tab.reload()
  expect not tab.is_visible(warning)
}

type Played = first_light | night_sky

// Each list of tunes has these, in this order. The one that's made up fills the bars, but breaks a
// rule.
type Listed = made_up | original | own

type Part =
  | last_played
  | entries
  | entry(Played)
  | board(Played)
  | tunes(Played)
  | tune(Played, Listed)

// What a part has become. A wrapped one is inside a list if it was an object, and otherwise inside
// an object.
type Junk = number | null | truth | wrapped

table id_of(played: Played) -> Str {
  :first_light => "first-light"
  :night_sky   => "night-sky"
}

table layout_of(played: Played, listed: Listed) -> Str {
  :first_light | :made_up  => "1ee-0md-0af-0id"
  :first_light | :original => "0ee-0md-0af-0id"
  :first_light | :own      => "0ee-2me-0af-0id"
  :night_sky   | :made_up  => "0if-0ad-0me-0eh"
  :night_sky   | :original => "0if-0ad-0md-0eh"
  :night_sky   | :own      => "0if-0ad-2me-0eh"
}

fn written(damage: [(Part, Junk)], part: Part, sound: Str) -> Text {
  (_, junk) = damage.first_where(it => it.0 == part) else return sound
  match junk {
    :number => "7"
    :null => "null"
    :truth => "true"
    :wrapped => if sound.starts_with("\{") { "[{sound}]" } else { `{"it":` + "{sound}}" }
  }
}

fn damaged_save(damage: [(Part, Junk)]) -> Text {
  entries = Played.all.map(played => {
    board = written(damage, :board(played), json.quote(layout_of(played, :made_up)))
    items = Listed.all.map(listed => {
      written(damage, :tune(played, listed), json.quote(layout_of(played, listed)))
    })

    tunes = written(damage, :tunes(played), "[{items.join(",")}]")
    entry = `{"working":BOARD,"tunes":TUNES}`.replace("BOARD", board).replace("TUNES", tunes)
    "{json.quote(id_of(played))}:{written(damage, :entry(played), entry)}"
  })

  `{"last_played":LAST,"entries":ENTRIES}`
    .replace("LAST", written(damage, :last_played, `"night-sky"`))
    .replace("ENTRIES", written(damage, :entries, "\{{entries.join(",")}}"))
}

test "whichever parts of a save are damaged, all the others are kept, and the player is told" (
  damage: List<(Part, Junk)>,
  is_older: Bool,
) {
  set_time_limit(120s)
  lost = damage.map(it => it.0)
  tab = open_with(if is_older { :local } else { :unsent }, damaged_save(damage))
  expect tab.is_visible(warning) == not lost.is_empty()
  expect tab.texts(css("h2")) == [if lost.has(:last_played) { "First Light" } else { "Night Sky" }]

  // Opening a puzzle saves.
  open_puzzle(tab, "Pony Ride")
  _ = json.decode_strict<Notebook>(tab.stored(:unsent, save_key) else "")
  tab.reload()
  expect not tab.is_visible(warning)
  for played in Played.all {
    open_puzzle(tab, if played == :first_light { "First Light" } else { "Night Sky" })
    has_entry = not lost.has(:entries) and not lost.has(:entry(played))
    has_board = has_entry and not lost.has(:board(played))
    expect (tab.count(css(".laid")) == 4) == has_board

    kept = [Listed.original, Listed.own].filter(listed => {
      has_entry and not lost.has(:tunes(played)) and not lost.has(:tune(played, listed))
    })

    expect tab.count(css(".tune")) == kept.size
    expect tab.is_visible("Tune 1, the original") == kept.has(:original)
  }
}

test "damage is reported even if a link saves over it at once" {
  tab = open_with(
    each(areas),
    damaged_save([(:tunes(:first_light), :number)]),
    address: "/?puzzle=first-light&tiles=0ee-0md-0af-0id",
  )
  expect tab.is_visible("Puzzle 1 of 12") and tab.is_visible(warning)
}

test "damage that's done while the page is open is reported, each time" {
  tab = open_with(:unsent, damaged_save([]))
  for name in ["First Light", "Night Sky"] {
    expect not tab.is_visible(warning)
    tab.store(:unsent, save_key, damaged_save([(:entry(:night_sky), :number)]))
    expect tab.is_visible(warning)
    tab.click("Dismiss")
    open_puzzle(tab, name)
  }
}

test "an older save stands in for one that isn't JSON, and its own damage matters only if it does" {
  tab = open_tab("/")
  tab.store(:local, save_key, damaged_save([]))
  tab.store(:unsent, save_key, "not JSON")
  tab.reload()
  expect tab.count(css(".tune")) == 2 and tab.is_visible(warning)
  tab.store(:unsent, save_key, damaged_save([]))
  tab.store(:local, save_key, each(Text("not JSON"), damaged_save([(:entries, :number)])))
  tab.reload()
  expect tab.count(css(".tune")) == 2 and not tab.is_visible(warning)
}
