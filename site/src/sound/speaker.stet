// The page's one way to make a sound. It's a port so that a test can listen in.
import browser
import ./score { Tone }
import ./synth

pub port Speaker {
  // Silences what's playing. The tones that follow are timed from this moment.
  start_over()

  // Silences what's playing, but goes on keeping the same time.
  hush()
  play(tone: Tone)
}

// Tones are played this many seconds late, so that they keep time even if the page is a bit slow.
const head_room = 0.08

var hall: AudioNode? = none

// Tones are played through this. Those that are under way can't be called back, so it's faded out
// to silence them, and a new one takes its place.
var volume: GainNode? = none

// Tones are timed from this moment on the audio clock. Hushing leaves it alone, since the player
// goes on counting from Play.
var origin = 0.0

pub data BrowserSpeaker {}

pub BrowserSpeaker is Speaker {
  fn start_over(self) {
    replace_volume()
    reset_origin()
  }

  fn hush(self) { replace_volume() }

  fn play(self, tone: Tone) { schedule(tone) }
}

fn replace_volume() {
  if @volume is some(fading) {
    fading.gain.set_target_at_time(0, fading.context.current_time, 0.02)
  }

  @volume = open_volume()
}

fn reset_origin() {
  if @volume is some(output) { @origin = output.context.current_time + head_room }
}

fn schedule(tone: Tone) {
  output = @volume else return
  now = output.context.current_time

  // The audio clock can stall, and then it's put back in step with the page's.
  if @origin + tone.start > now + 0.5 { @origin = now + head_room - tone.start }

  // A tone that comes late is played at once. Delaying the rest would leave them behind the
  // playhead.
  synth.play(tone, output, max(@origin + tone.start, now))
}

// A browser allows sound only after a click or a key press, so nothing is set up until it's needed.
fn open_volume() -> GainNode? {
  if @hall is none and window.supports("AudioContext") { @hall = synth.open_hall(AudioContext()) }
  entrance = try @hall
  if entrance.context.as<AudioContext>() is some(context) { wake(context) }
  opened = GainNode(entrance.context)
  opened.connect(entrance)
  opened
}

// A phone suspends a page's sound after a call or a spell in the background.
action wake(context: AudioContext) {
  overlap if running

  if context.state != :running {
    await context.resume() catch e { Log.line("the sound couldn't be resumed: {e}") }
  }
}
