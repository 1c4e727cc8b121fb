import ../game
import ../words
import ./ridge { Ridge }

// Every tile keeps its place here, and leaves a faint outline when it's laid.
pub view Tray() {
  <section class="tray" aria-label="The tray" style.--beats={game.board.beats}>
    for index, piece in game.board.pieces key index {
      <button
        class="plain slot color-{index}"
        class.is-laid={piece.spot is not none}
        aria-label={words.tile_name(index)}
        aria-pressed={game.selected == index}
        style.--tile-beats={piece.tile.beats}
        style.--tile-rows={piece.tile.height + 1}
        on.click={game.select(index)}
      >
        <Ridge drawn={piece.tile}/>
      </button>
    }
  </section>
}
