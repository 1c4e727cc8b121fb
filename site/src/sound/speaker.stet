// The page's one way to make a sound. It's a port so that a test can listen in.
import browser
import ./score { Tone }
import ./synth

pub port Speaker {
  // Silences what's playing. The tones that follow are timed from this moment.
  start_over()

  // Silences what's playing, but goes on keeping the same time.
  hush()
  play(tone: Tone)
}

// Tones are played this many seconds late, so that they keep time even if the page is a bit slow.
const head_room = 0.08

// One performance has its own volume, so that it can be faded out. `origin` is when it began, on
// the audio clock.
data Performance { volume: GainNode, origin: F64 }

var hall: AudioNode? = none
var performance: Performance? = none

pub data BrowserSpeaker {}

pub BrowserSpeaker is Speaker {
  fn start_over(self) { replace_performance() }

  fn hush(self) { replace_volume() }

  fn play(self, tone: Tone) { schedule(tone) }
}

fn replace_performance() {
  if @performance is some(finished) {
    finished.volume.gain.set_target_at_time(0, finished.volume.context.current_time, 0.02)
  }

  @performance = begin_performance()
}

fn replace_volume() {
  origin = copy @performance?.origin
  replace_performance()
  if edit @performance is some(current) { current.origin = origin else current.origin }
}

fn schedule(tone: Tone) {
  edit current = @performance else return
  now = current.volume.context.current_time

  // The audio clock can stall, and then it's put back in step with the page's.
  if current.origin + tone.start > now + 0.5 { current.origin = now + head_room - tone.start }

  // A tone that comes late is played at once. Delaying the rest would leave them behind the
  // playhead.
  synth.play(tone, current.volume, max(current.origin + tone.start, now))
}

// A browser allows sound only after a click or a key press, so nothing is set up until it's needed.
fn begin_performance() -> Performance? {
  if @hall is none and window.supports("AudioContext") { @hall = synth.open_hall(AudioContext()) }
  entrance = try @hall
  if entrance.context.as<AudioContext>() is some(context) { wake(context) }
  volume = GainNode(entrance.context)
  volume.connect(entrance)
  Performance { volume, origin: entrance.context.current_time + head_room }
}

// A phone suspends a page's sound after a call or a spell in the background.
action wake(context: AudioContext) {
  overlap if running

  if context.state != :running {
    await context.resume() catch e { Log.line("the sound couldn't be resumed: {e}") }
  }
}
