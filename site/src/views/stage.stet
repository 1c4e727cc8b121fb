// The board, drawn as a sky for the tiles above a lake for the bass line.
import icons { Icon }
import ../game
import ../hand
import ../music/scale { highest_pitch, lowest_pitch }
import ../music/tile { Tile, ticks_per_beat }
import ../player
import ../puzzle/board { Spot }
import ../sound/score
import ../words
import ./geometry { percent, rows, x_of, y_of }
import ./lake { Lake }
import ./marks { Marks }
import ./notice_strip { NoticeStrip }
import ./ridge { Ridge }

live beats = game.board.beats
live ticks = @beats * ticks_per_beat

pub view Stage() {
  <section
    id="stage"
    class="stage"
    class.dawn={game.is_accepted}
    aria-label="The board"
    style.--ticks={@ticks}
  >
    <div class="sunrise"></div>
    <div class="far-hills"></div>
    <ol class="bars" aria-hidden="true">
      for bar in 1..=@beats / game.rulebook.meter.beats_per_bar { <li>"Bar {bar}"</li> }
    </ol>
    <div
      id="sky"
      class="sky"
      role="presentation"
      on.pointerdown={if event.target_is_self { hand.press_sky() }}
      on.click={if event.target_is_self { hand.tap_sky(event) }}
    >
      <Guides/>
      for index, piece in game.board.pieces key index {
        if piece.spot is some(spot) {
          <LaidTile index={index} laid={piece.tile} spot={spot}/>
        }
      }
      <Rings/>
      <Marks/>
      if player.playhead is some(tick) { <Playhead tick={tick}/> }
    </div>
    <NoticeStrip/>
    <Lake/>
  </section>
}

view Guides() {
  <svg class="guides" viewBox="0 0 {@ticks} {rows}" preserveAspectRatio="none" aria-hidden="true">
    for pitch in lowest_pitch..=highest_pitch {
      <line class="row-line" x1="0" x2={@ticks} y1={y_of(pitch)} y2={y_of(pitch)}/>
    }
    for tick in 0..@ticks by game.rulebook.meter.beats_per_bar * ticks_per_beat if tick > 0 {
      <line class="bar-line" x1={tick} x2={tick} y1="0" y2={rows}/>
    }
  </svg>
}

view LaidTile(index: Int, laid: Tile, spot: Spot) {
  <div
    class="laid color-{index}"
    style.left="{percent(F64(spot.beat), @beats)}%"
    style.width="{percent(F64(laid.beats), @beats)}%"
    style.top="{percent(F64(highest_pitch - spot.floor - laid.height), rows)}%"
  >
    <button
      class="plain tile"
      class.flipped={game.shows_flipped(index)}
      aria-label="{words.tile_name(index)} at {words.beat_name(game.rulebook.meter, spot.beat)}"
      aria-description={if game.shows_flipped(index) { "Flipped" } else { none }}
      aria-pressed={game.selected == index}
      style.--tile-rows={laid.height + 1}
      on.pointerdown={hand.press(index, event)}
      on.click={hand.tap_tile(index)}
    >
      <Ridge drawn={laid}/>
    </button>
  </div>
}

// The rings and houses show where rules 2 and 3 want the melody to be.
view Rings() {
  for beat in 0..@beats if game.rulebook.is_strong(beat) {
    tick = beat * ticks_per_beat
    for pitch in lowest_pitch..=highest_pitch if scale.agrees(pitch, game.rulebook.bass_at(beat)) {
      <span
        class="ring"
        class.lit={game.board.pitch_at(tick) == pitch}
        style.left="{percent(x_of(tick), @ticks)}%"
        style.top="{percent(y_of(pitch), rows)}%"
      ></span>
    }
  }
  if game.rulebook.ends_at_home {
    for pitch in lowest_pitch..=highest_pitch if scale.is_home(pitch) {
      <span
        class="house"
        class.lit={game.board.pitch_at(@ticks - 1) == pitch}
        style.top="{percent(y_of(pitch), rows)}%"
      >
        <Icon name={icons.house}/>
      </span>
    }
  }
}

// A line sweeps the sky, and a firefly hops along the notes as they're played.
view Playhead(tick: Int) {
  <div
    class="playhead"
    key={tick}
    style.left="{percent(F64(tick), @ticks)}%"
    style.animation-duration="{score.tick_length(game.puzzle).ms()}ms"
  ></div>
  if not player.is_reciting and game.board.pitch_at(tick) is some(pitch) {
    <span
      class="firefly"
      style.left="{percent(x_of(tick), @ticks)}%"
      style.top="{percent(y_of(pitch), rows)}%"
    ></span>
  }
}
