// Plays the tune, or a part of it, a tick at a time. So a change is heard as soon as it's made.
import ./game
import ./music/tile { ticks_per_beat }
import ./puzzle/board { Board, LaidNote, Piece, Spot }
import ./sound/score { Backing }
import ./sound/speaker { Speaker }

// The player's tune goes round until it's stopped, and the rest are played once. A recital is of a
// tune that isn't on the board, and an excerpt runs up to the beat before `to`.
pub type Program = tune | recital(Board) | excerpt(from: Int, to: Int) | loose_tile(Int)

pub data Playing { program: Program, tick: Int }

pub var playing: Playing? = none
pub var is_muted = false

pub live is_looping = @playing?.program == :tune
pub live is_reciting = @playing?.program is some(:recital(_))

// The tick of the board that's being heard.
pub live playhead: Int? = if @playing?.program is some(:loose_tile(_)) {
  none
} else {
  @playing?.tick
}

pub fn stop() {
  perform.stop()
  Speaker.start_over()
  @playing = none
}

pub fn play_or_stop() {
  if @is_looping { stop() } else { perform(:tune) }
}

pub fn recite_or_stop(tune: Board) {
  if @is_reciting { stop() } else { perform(:recital(tune)) }
}

pub fn mute_or_unmute() {
  @is_muted = not @is_muted
  Speaker.hush()
}

// Lets the player hear the selected tile, unless they're listening to the whole tune.
pub fn audition() {
  if @is_looping { return }
  piece = game.selected_piece
  match piece.spot {
    some(spot) => perform(:excerpt(from: spot.beat, to: spot.beat + piece.tile.beats))
    none => perform(:loose_tile(game.selected))
  }
}

pub fn play_around(beat: Int) {
  perform(:excerpt(from: max(beat - 1, 0), to: min(beat + 2, game.board.beats)))
}

// A change that finishes the tune sets it going, and any other plays the tile that was changed.
// A tune isn't finished while one of its tiles is in midair.
pub fn answer_change() {
  if game.is_accepted and not game.is_dragging and not @is_looping {
    perform(:tune)
  } else {
    audition()
  }
}

action perform(program: Program) {
  restart if running

  Speaker.start_over()
  began = Clock.monotonic()
  (first, end) = span_of(program)
  var due = 0s, round = 0
  loop {
    for tick in first..end {
      @playing = Playing { program, tick }
      sound_tick(program, tick, round, due)

      // Counting from the start keeps the tempo steady. After a stall, it doesn't rush to catch up.
      elapsed = Clock.monotonic() - began
      due = max(due + score.tick_length(game.puzzle), elapsed + score.tick_length(game.puzzle) / 2)
      await sleep(due - elapsed)
    }

    if program != :tune { break }
    round += 1
  }

  @playing = none
}

// The first tick to play, and the one after the last.
fn span_of(program: Program) -> (Int, Int) {
  match program {
    :tune | :recital(_) => (0, game.board.beats * ticks_per_beat)
    :excerpt(from, to) => (from * ticks_per_beat, to * ticks_per_beat)
    :loose_tile(index) => (0, game.board.pieces[index].tile.beats * ticks_per_beat)
  }
}

fn sound_tick(program: Program, tick: Int, round: Int, due: Duration) {
  if @is_muted { return }
  for sound in score.sounds_at(
    game.rulebook,
    melody_of(program),
    backing_of(program, round),
    tick,
  ) {
    Speaker.play(sound.tone(game.puzzle, due))
  }
}

fn melody_of(program: Program) -> List<LaidNote> {
  match program {
    :tune => game.board.melody()
    :excerpt(from, _) => score.melody_from(game.board, from * ticks_per_beat)
    :recital(tune) => tune.melody()
    :loose_tile(index) =>
      Piece { ..game.board.pieces[index], spot: Spot { beat: 0, floor: 0 } }.melody()
  }
}

fn backing_of(program: Program, round: Int) -> Backing {
  match program {
    :tune if game.is_accepted => score.band_for(round)
    :recital(_) => :band
    :tune | :excerpt(_, _) => :bass_line
    :loose_tile(_) => :unaccompanied
  }
}
