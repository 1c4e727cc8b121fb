// Records a finished tune with its band, without playing it aloud.
import browser
import ../music/tile { ticks_per_beat }
import ../puzzle/board { Board }
import ../puzzle/puzzle { Puzzle }
import ./score
import ./synth
import ./wav

const sample_rate: u16 = 44100
const rounds = 2

// The last chord is left to ring for this long.
const tail = 1.5s

// Returns the bytes of a WAV file.
//
// An oscillator takes the browser time even while it waits for its turn. So the bars are recorded
// one at a time, which is several times quicker, and then played in order through the hall.
pub fn record(played: Puzzle, tune: Board) -> List<u8> {
  ticks = tune.beats * ticks_per_beat
  context = studio(score.tick_length(played) * (ticks * rounds))
  hall = synth.open_hall(context)
  for round in 0..rounds {
    for first in 0..ticks by played.meter.beats_per_bar * ticks_per_beat {
      bar = await record_bar(played, tune, round, first)
      source = AudioBufferSourceNode(context, buffer: bar)
      source.connect(hall)
      source.start((score.tick_length(played) * (round * ticks + first)).float_seconds())
    }
  }

  rendered = await context.start_rendering()
  wav.encode(rendered.get_channel_data(0).list(), sample_rate)
}

// Records the tones that begin in one bar, each to its end.
fn record_bar(played: Puzzle, tune: Board, round: Int, first_tick: Int) -> AudioBuffer {
  (rulebook, melody) = (played.rulebook(), tune.melody())
  var tones = List<score.Tone>()
  for tick in 0..played.meter.beats_per_bar * ticks_per_beat {
    for sound in score.sounds_at(rulebook, melody, score.band_for(round), first_tick + tick) {
      tones.push(sound.tone(played, score.tick_length(played) * tick))
    }
  }

  end = tones.map(tone => tone.start + tone.length).max() else panic("the band plays in every bar")
  context = studio(Duration.from_float_seconds(end) else panic("a bar isn't that long"))
  for tone in tones { synth.play(tone, context.destination, tone.start) }
  await context.start_rendering()
}

fn studio(length: Duration) -> OfflineAudioContext {
  OfflineAudioContext(1, (length + tail).ms() * sample_rate / 1000, Int(sample_rate))
}
