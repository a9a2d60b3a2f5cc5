// Small sounds, all made from sliding tones.
import browser
import storage

live setting = storage.slot("nest-without-glue-sound", true)
pub live is_on = @setting.value

// A browser allows sound only after a click or a key press, so this is made for the first one.
var audio: AudioContext? = none

pub fn switch(to: Bool) { @setting.set(to) }

pub fn twang() { slide(330.0, 190.0, 0.14) }

// Each twig has a pitch of its own, and bounces once.
pub fn clatter(twig: Int, delay: F64 = 0.0) {
  pitch = 560.0 + F64(twig * 5 % 7) * 60.0
  slide(pitch, pitch * 0.8, 0.06, delay: delay)
  slide(pitch * 1.1, pitch, 0.04, delay: delay + 0.09, volume: 0.05)
}

pub fn splat(delay: F64) {
  slide(900.0, 300.0, 0.45, delay: delay, volume: 0.05)
  slide(170.0, 50.0, 0.2, delay: delay + 0.45, volume: 0.25)
}

// A wren's song is a few tumbling whistles and then a trill.
pub fn sing() {
  for note in 0..7 {
    pitch = 2600.0 + F64(note * 3 % 5) * 380.0
    slide(
      pitch,
      if note % 2 == 0 { pitch * 1.3 } else { pitch * 0.75 },
      0.12,
      delay: 0.5 + F64(note) * 0.13,
      volume: 0.04,
    )
  }

  for note in 0..16 {
    slide(4200.0, 2900.0, 0.05, delay: 1.5 + F64(note) * 0.055, volume: 0.04)
  }
}

fn slide(from: F64, to: F64, seconds: F64, delay: F64 = 0.0, volume: F64 = 0.12) {
  if not @is_on { return }
  if @audio is none and window.supports("AudioContext") { @audio = AudioContext() }
  context = @audio else return
  start = context.current_time + delay
  tone = OscillatorNode(context, type: :triangle)
  tone.frequency.set_value_at_time(from, start)
  tone.frequency.exponential_ramp_to_value_at_time(to, start + seconds)
  fade = GainNode(context)
  fade.gain.set_value_at_time(volume, start)
  fade.gain.exponential_ramp_to_value_at_time(0.002, start + seconds)
  tone.connect(fade)
  fade.connect(context.destination)
  tone.start(start)
  tone.stop(start + seconds)
}
