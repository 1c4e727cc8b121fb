import icons { Icon }
import widgets/dialog
import ../game
import ../music/tile { ticks_per_beat }
import ../player
import ../puzzle/board { Board }
import ../sharing
import ./geometry { percent, x_of }
import ./ridge { Skyline }

// Plays a tune that came in a link.
pub view Gift(tune: Board) {
  <dialog.Dialog aria-label="A tune for you" on.close={sharing.put_gift_away()}>
    <h2>"Someone made you a tune"</h2>
    <p>"They flipped and slid the tiles of the puzzle “{game.puzzle.name}” until they fit."</p>
    <div class="postcard">
      <Skyline drawn={tune}/>
      if player.playhead is some(tick) {
        <span
          class="needle"
          style.left="{percent(x_of(tick), tune.beats * ticks_per_beat)}%"
        ></span>
      }
    </div>
    <footer>
      <button on.click={sharing.put_gift_away()}>"Make my own"</button>
      <button class="primary" autofocus on.click={player.recite_or_stop(tune)}>
        <Icon name={if player.is_reciting { icons.square } else { icons.play }}/>
        if player.is_reciting { "Stop listening" } else { "Listen" }
      </button>
    </footer>
  </dialog.Dialog>
}
