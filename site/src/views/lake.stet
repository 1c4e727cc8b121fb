import ../game
import ../music/tile { ticks_per_beat }
import ../player

live beat_now: Int? = player.playhead.map(tick => tick / ticks_per_beat)

// The bass line, with the beats counted out beneath it.
pub view Lake() {
  <div id="lake" class="lake" role="img" aria-label="The bass line">
    <div class="bass">
      for i, pitch in game.rulebook.bass key i {
        <span
          class="bass-note"
          class.now={@beat_now is some(beat) and beat / game.rulebook.meter.stride == i}
          style.--pitch={pitch}
        ></span>
      }
    </div>
    <div class="beats">
      for beat in 0..game.board.beats {
        <span
          class="beat"
          class.now={@beat_now == beat}
          class.strong={game.rulebook.is_strong(beat)}
        >
          "{beat % game.rulebook.meter.beats_per_bar + 1}"
        </span>
      }
    </div>
  </div>
}
