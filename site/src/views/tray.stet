import ../game
import ../hand
import ../words
import ./ridge { Ridge }

// Every tile keeps its place here, and leaves a faint outline when it's laid.
pub view Tray() {
  <section class="tray" aria-label="The tray" style.--beats={game.board.beats}>
    for index, piece in game.board.pieces key index {
      <button
        id="slot-{index}"
        class="plain slot color-{index}"
        class.is-laid={piece.spot is not none}
        class.flipped={game.shows_flipped(index)}
        aria-label={words.tile_name(index)}
        aria-description={if game.shows_flipped(index) { "Flipped" } else { none }}
        aria-pressed={game.selected == index}
        style.--tile-beats={piece.tile.beats}
        style.--tile-rows={piece.tile.height + 1}
        on.pointerdown={hand.press_in_tray(index, event)}
        on.click={hand.click_in_tray(index, event)}
      >
        <Ridge drawn={piece.tile}/>
      </button>
    }
  </section>
  if game.is_dragging and game.selected_piece.spot is none { <CarriedTile/> }
}

// Over the board a dragged tile snaps into place, and anywhere else it follows the pointer.
view CarriedTile() {
  <div
    class="slot carried color-{game.selected}"
    class.flipped={game.shows_flipped(game.selected)}
    style.left="{hand.pointer.x}px"
    style.top="{hand.pointer.y}px"
    style.--tile-beats={game.selected_piece.tile.beats}
    style.--tile-rows={game.selected_piece.tile.height + 1}
  >
    <Ridge drawn={game.selected_piece.tile}/>
  </div>
}
