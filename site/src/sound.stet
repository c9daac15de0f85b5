// The fridge's noises, which are made on the spot from a few tones.
import browser
import storage
import ./staging { Cue }

live muted = storage.slot("uncooking-fridge.muted", false)
pub live is_on = not @muted.value

// A browser allows sound only after a click or a key press, so this is made for the first tone.
var audio: AudioContext? = none

pub fn toggle() { @muted.set(@is_on) }

pub fn play_cue(cue: Cue) {
  match cue {
    :split => glide(260.0, 900.0, 0.14)
    :slide => glide(1250.0, 1150.0, 0.05)
    :tumble => {
      glide(800.0, 300.0, 0.26)
      glide(170.0, 90.0, 0.12, delay: 0.27)
    }
    :slam => glide(120.0, 45.0, 0.25, delay: 0.3)
    :simmer => for bubble in 0..5 {
      glide(200.0 + 50.0 * F64(bubble), 620.0, 0.07, delay: 0.09 * F64(bubble))
    }
    :melt => glide(400.0, 800.0, 0.18)
    :ding => glide(1568.0, 1568.0, 0.9)
  }
}

pub fn ring_dinner_bell() {
  for at, pitch in [523.25, 659.25, 783.99, 1046.5] {
    glide(pitch, pitch, 0.8, delay: 0.12 * F64(at))
  }
}

// A tone that slides from one pitch to another as it fades. Times are in seconds.
fn glide(from: F64, to: F64, length: F64, delay: F64 = 0.0) {
  if not @is_on { return }
  if @audio is none and window.supports("AudioContext") { @audio = AudioContext() }
  context = @audio else return
  start = context.current_time + delay
  tone = OscillatorNode(context, type: :triangle)
  tone.frequency.set_value_at_time(from, start)
  tone.frequency.exponential_ramp_to_value_at_time(to, start + length)
  volume = GainNode(context)
  volume.gain.set_value_at_time(0.14, start)
  volume.gain.exponential_ramp_to_value_at_time(0.001, start + length)
  tone.connect(volume)
  volume.connect(context.destination)
  tone.start(start)
  tone.stop(start + length)
}
