// Builds each tone out of oscillators. There are no recordings.
import browser
import random
import ./score { Instrument, Tone }

// A tone swells for `attack` seconds, fades by about two thirds in each `decay`, and dies away over
// `release` once it's let go. Its filter lets through `brightness` times its own frequency.
data Voice {
  wave: OscillatorType,
  level: F64,
  brightness: F64,
  attack: F64 = 0.005,
  decay: F64,
  release: F64,
}

table voice_of(instrument: Instrument) -> Voice {
  :lead    => Voice { wave: :square, level: 0.17, brightness: 2.6, attack: 0.012, decay: 0.9, release: 0.12 }
  :bass    => Voice { wave: :sawtooth, level: 0.17, brightness: 4.5, decay: 0.4, release: 0.1 }
  :clock   => Voice { wave: :sine, level: 0.06, brightness: 2.0, attack: 0.001, decay: 0.012, release: 0.02 }
  :strings => Voice { wave: :sawtooth, level: 0.025, brightness: 4.0, attack: 0.15, decay: 4.0, release: 0.35 }
  :harp    => Voice { wave: :triangle, level: 0.085, brightness: 6.0, decay: 0.25, release: 0.3 }
  :bell    => Voice { wave: :sine, level: 0.09, brightness: 2.0, attack: 0.002, decay: 0.35, release: 0.8 }
  :drum    => Voice { wave: :sine, level: 0.2, brightness: 5.0, attack: 0.003, decay: 0.06, release: 0.05 }
}

// Plays a tone into `output`, at a time on the audio clock.
pub fn play(tone: Tone, output: AudioNode, start: F64) {
  context = output.context
  voice = voice_of(tone.instrument)
  end = start + tone.length * 0.9

  source = OscillatorNode(context, frequency: tone.hertz, type: voice.wave)
  if tone.instrument == :drum {
    source.frequency.set_value_at_time(tone.hertz * 3.0, start)
    source.frequency.exponential_ramp_to_value_at_time(tone.hertz, start + 0.06)
  }

  envelope = GainNode(context, gain: 0)
  level = voice.level * (if tone.is_accented { 1.4 } else { 1.0 })
  envelope.gain.set_value_at_time(0, start)
  envelope.gain.linear_ramp_to_value_at_time(level, start + voice.attack)
  envelope.gain.set_target_at_time(0, start + voice.attack, voice.decay)
  envelope.gain.set_target_at_time(0, end, min(voice.release / 4.0, voice.decay))

  filter = BiquadFilterNode(context, type: :lowpass, frequency: tone.hertz * voice.brightness)
  source.connect(filter).connect(envelope).connect(output)
  source.start(start)
  source.stop(end + voice.release * 2.0)
}

// Returns the node to play into. What goes there gets a little echo, and is kept from distorting.
pub fn open_hall(context: BaseAudioContext) -> AudioNode {
  entrance = GainNode(context)
  limiter = DynamicsCompressorNode(context, threshold: -10, knee: 6, ratio: 8)
  echo = ConvolverNode(context, buffer: fading_noise(context))
  entrance.connect(limiter)
  entrance.connect(echo).connect(GainNode(context, gain: 0.25)).connect(limiter)
  limiter.connect(context.destination)
  entrance
}

// A room answers a clap with something much like this.
fn fading_noise(context: BaseAudioContext) -> AudioBuffer {
  length = (context.sample_rate * 1.5).to_int_clamped(1, 1_000_000)
  noise = context.create_buffer(2, length, context.sample_rate)
  var rng = random.new(1)
  for channel in 0..2 {
    samples = List.filled_by(length, i => {
      F32((rng.float() * 2.0 - 1.0) * (-6.0 * F64(i) / F64(length)).exp())
    })

    noise.copy_to_channel(samples, channel)
  }

  noise
}
