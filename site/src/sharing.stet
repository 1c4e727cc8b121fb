// Passes a finished tune on in a link or a file, and opens one that has arrived in a link.
import browser
import router
import widgets/toasts
import ./catalog/catalog { Place }
import ./game
import ./player
import ./puzzle/board { Board }
import ./puzzle/layout
import ./puzzle/rules
import ./sound/recording

// Someone else's tune. It's only listened to, so it never replaces the player's own board.
pub var gift: Board? = none

pub action copy_link() {
  skip if running

  page_address = "{window.location.origin}{window.location.pathname}"
  link = "{page_address}?puzzle={game.puzzle.id}&tiles={layout.of(game.board)}"
  if await Clipboard.write(link) {
    toasts.show("The link is copied. Whoever opens it will hear your tune.", kind: :success)
  } else {
    toasts.show("This browser wouldn’t copy the link, which is {link}", duration: 0s)
  }
}

pub action download() {
  skip if running

  (played, tune) = (copy game.puzzle, copy game.board)
  file = await recording.record(played, tune) catch e {
    toasts.show("This browser couldn’t record the tune: {e}", kind: :error)
    return
  }

  Files.download(File([Uint8Array(file)], "{played.id}.wav", type: "audio/wav"))
}

task open_link {
  id = router.query("puzzle") else return
  if read_link(id, router.query("tiles") else "") is some((place, tune)) {
    game.open(place)
    @gift = tune
  } else {
    toasts.show("That link doesn’t hold a whole tune. It may have been cut short.", kind: :error)
    router.replace("?")
  }
}

fn read_link(id: Str, tiles: Str) -> (Place, Board)? {
  claim if result is some((place, tune)) {
    catalog.at(place).id == id and rules.is_accepted(catalog.at(place).rulebook(), tune)
  }

  place = try catalog.find(id)
  tune = try layout.read_board(catalog.at(place), tiles)
  if not rules.is_accepted(catalog.at(place).rulebook(), tune) { return none }
  (place, tune)
}

// The address is cleared too, so that a reload doesn't bring the gift back.
pub fn put_gift_away() {
  player.stop()
  @gift = none
  router.replace("?")
}
