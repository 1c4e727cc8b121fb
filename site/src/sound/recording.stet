// Records a finished tune with its band, without playing it aloud.
import browser
import ../music/tile { ticks_per_beat }
import ../puzzle/board { Board }
import ../puzzle/puzzle { Puzzle }
import ./score
import ./synth
import ./wav

const sample_rate: u16 = 44100
const rounds = 2

// The last chord is left to ring for this long.
const tail = 1.5s

// Returns the bytes of a WAV file.
pub fn record(played: Puzzle, tune: Board) -> List<u8> {
  ticks = tune.beats * ticks_per_beat
  duration = score.tick_length(played) * (ticks * rounds) + tail
  context = OfflineAudioContext(1, duration.ms() * sample_rate / 1000, Int(sample_rate))
  hall = synth.open_hall(context)
  (rulebook, melody) = (played.rulebook(), tune.melody())
  for round in 0..rounds {
    for tick in 0..ticks {
      start = score.tick_length(played) * (round * ticks + tick)
      for sound in score.sounds_at(rulebook, melody, score.band_for(round), tick) {
        synth.play(sound.tone(played, start), hall, start.float_seconds())
      }
    }
  }

  rendered = await context.start_rendering()
  wav.encode(rendered.get_channel_data(0).list(), sample_rate)
}
