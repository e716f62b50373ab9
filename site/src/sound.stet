// The sounds of the work, which are all made as they're needed.
import browser
import icons { Icon }
import random
import storage
import ./picture/motion { Act }

live is_on = storage.slot("sound", true)

pub fn accompany(act: Act, seconds: F64) {
  if @is_on.value { Speaker.play(act, seconds) }
}

// This is a port so that a test can hear what's played.
pub port Speaker {
  play(act: Act, seconds: F64)
}

// A browser allows sound only after a click or a key press, so this is made for the first move.
var audio: AudioContext? = none

// A page that's left is only frozen, so Back would bring the rest of a sound with it.
task hush_on_leaving {
  loop {
    _ = await window.next_pagehide()
    context = @audio.take() else continue

    // It fails only if the browser has closed it already.
    await context.close() catch _ {}
  }
}

pub data WebAudio {}

pub WebAudio is Speaker {
  fn play(self, act: Act, seconds: F64) {
    if sound.audio is none and window.supports("AudioContext") { sound.audio = AudioContext() }
    context = sound.audio else return
    match act {
      :strike => for delay in [0.12, 0.32] { ring(context, 1900.0 + 600.0 * delay, delay, 0.12) }
      :pour => rumble(context, 420.0, seconds)
      :cart => rumble(context, 1100.0, seconds)
      :nightfall => for i, pitch in [293.7, 370.0, 440.0, 587.3] {
        ring(context, pitch, 0.2 * F64(i), 2.0)
      }
      :walk_up | :walk_down => return
    }
  }
}

fn ring(context: AudioContext, pitch: F64, delay: F64, seconds: F64) {
  start = context.current_time + delay
  tone = OscillatorNode(context, frequency: pitch, type: :triangle)
  tone.connect(fading(context, 0.1, start, seconds))
  tone.start(start)
  tone.stop(start + seconds)
}

// Noise that's mostly quiet, with a few loud knocks, sounds like stones once it's muffled.
fn rumble(context: AudioContext, highest_pitch: F64, seconds: F64) {
  var rng = random.new(1)
  samples = List.filled_by(8000, _ => F32((rng.float() * 2.0 - 1.0).powi(21)))
  buffer = AudioBuffer(length: samples.size, sample_rate: samples.size)
  buffer.copy_to_channel(samples, 0)

  start = context.current_time
  noise = AudioBufferSourceNode(context, buffer: buffer, loop_value: true, playback_rate: 0.25)
  muffle = BiquadFilterNode(context, type: :lowpass, frequency: highest_pitch)
  noise.connect(muffle)
  muffle.connect(fading(context, 0.7, start, seconds + 0.6))
  noise.start(start)
  noise.stop(start + seconds + 0.6)
}

fn fading(context: AudioContext, loudness: F64, start: F64, seconds: F64) -> GainNode {
  volume = GainNode(context)
  volume.gain.set_value_at_time(loudness, start)
  volume.gain.exponential_ramp_to_value_at_time(0.002, start + seconds)
  volume.connect(context.destination)
  volume
}

pub view SoundSwitch() {
  <button
    class="ghost icon"
    aria-label="Sound"
    aria-pressed={@is_on.value}
    data-tip="Sound"
    on.click={@is_on.set(not @is_on.value)}
  >
    <Icon name={if @is_on.value { icons.volume_2 } else { icons.volume_x }}/>
  </button>
}
