// The orchard's sounds, which are all made on the spot.
import browser
import random
import storage
import ./happening { Happening }

live muted = storage.slot("muted", false)
pub live is_on = not @muted.value

// Every sound goes through `output`, which keeps a shower of apples from clipping.
type Speaker { context: AudioContext, output: DynamicsCompressorNode, rustle: GainNode }

var speaker: Speaker? = none

// Each apple that's caught plays the next note of a pentatonic scale.
const scale = [392.0, 440.0, 523.25, 587.33, 659.25, 783.99, 880.0, 1046.5]
var next_note = 0

pub fn toggle() {
  @muted.set(@is_on)
  wake()
}

// A browser allows sound only once a button or a key is pressed, or a finger is lifted.
pub action wake() {
  restart if running

  if not @is_on { return }
  if @speaker is none and window.supports("AudioContext") { @speaker = new_speaker() }
  if @speaker is some(speaker) and speaker.context.state != :running {
    // If the browser still refuses, the next press tries again.
    await speaker.context.resume() catch _ { return }
  }
}

fn new_speaker() -> Speaker {
  context = AudioContext()
  output = DynamicsCompressorNode(context)
  hiss = AudioBufferSourceNode(context, buffer: white_noise(), loop_value: true)
  filter = BiquadFilterNode(context, type: :bandpass, frequency: 3800, q: 0.6)
  rustle = GainNode(context, gain: 0)
  hiss.connect(filter)
  filter.connect(rustle)
  rustle.connect(output)
  output.connect(context.destination)
  hiss.start()
  Speaker { context, output, rustle }
}

fn white_noise() -> AudioBuffer {
  buffer = AudioBuffer(length: 32_000, sample_rate: 22_050)
  var rng = random.new(0)
  buffer.copy_to_channel(List.filled_by(buffer.length, _ => F32(2.0 * rng.float() - 1.0)), 0)
  buffer
}

// Keeps the leaves rustling for another moment, so they fall silent if the frames stop coming.
pub fn rustle(mean_twig_speed: F64) {
  if @speaker is some(speaker) and @is_on {
    (gain, now) = (speaker.rustle.gain, speaker.context.current_time)
    gain.cancel_scheduled_values(now)
    gain.set_target_at_time(min(0.04 * mean_twig_speed, 0.09), now, 0.03)
    gain.set_target_at_time(0, now + 0.2, 0.05)
  }
}

pub fn play(happening: Happening) {
  match happening {
    :dropped(_) => tone(1500.0, 0.03, 0.04, bend: 0.5)
    :knocked_off(_) => tone(520.0, 0.07, 0.16, bend: 0.6)
    :thudded(speed) => tone(150.0, 0.14, min(0.05 * speed, 0.4), bend: 0.35)
    :caught => {
      tone(scale[@next_note], 0.45, 0.13)
      @next_note = (@next_note + 1) % scale.size
    }
    :bell_rang => for delay in [0.0, 0.13] {
      for pitch in [2350.0, 3170.0] { tone(pitch, 0.5, 0.02, delay: delay) }
    }
    :found_rhythm(_) => for i, note in [2, 4, 5, 7] {
      tone(scale[note], 1.2, 0.08, delay: 0.1 * F64(i))
    }
    :closed_order(_, order) => for star in 0..order.stars() {
      tone(2.0 * scale[2 + star], 0.6, 0.06, delay: 0.15 * F64(star + 1))
    }
  }
}

// A sine wave that dies away, while its pitch slides by the ratio `bend`.
fn tone(pitch: F64, seconds: F64, volume: F64, bend: F64 = 1.0, delay: F64 = 0.0) {
  if @speaker is some(speaker) and @is_on and speaker.context.state == :running {
    start = speaker.context.current_time + delay
    (wave, envelope) = (OscillatorNode(speaker.context), GainNode(speaker.context))
    wave.frequency.set_value_at_time(pitch, start)
    wave.frequency.exponential_ramp_to_value_at_time(pitch * bend, start + seconds)
    envelope.gain.set_value_at_time(volume, start)
    envelope.gain.exponential_ramp_to_value_at_time(0.0005, start + seconds)
    wave.connect(envelope)
    envelope.connect(speaker.output)
    wave.start(start)
    wave.stop(start + seconds)
  }
}
