import ../game

// The bass line, with the beats counted out beneath it.
pub view Lake() {
  <div class="lake" role="img" aria-label="The bass line">
    <div class="bass">
      for i, pitch in game.rulebook.bass key i {
        <span class="bass-note" style.--pitch={pitch}></span>
      }
    </div>
    <div class="beats">
      for beat in 0..game.board.beats {
        <span class="beat" class.strong={game.rulebook.is_strong(beat)}>
          "{beat % game.rulebook.meter.beats_per_bar + 1}"
        </span>
      }
    </div>
  </div>
}
