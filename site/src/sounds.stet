// A few small sounds, each made of plain tones.
import browser
import storage
import ./rules/voyage { Outcome }

live choice = storage.slot("sound", true)
pub live is_on = @choice.value

// A browser allows sound only after a click or a key press, so this is made for the first tone.
var audio: AudioContext? = none

pub fn toggle() { @choice.set(not @is_on) }

pub fn play(outcome: Outcome) {
  match outcome {
    :sounded(sounding) => {
      // Deeper water gives a lower plop, so a shoal can be heard coming.
      pitch = 26000.0 / F64(sounding.reading + 45)
      tone(pitch, pitch * 2.2, 0.16, delay: 0.2)
    }
    :dry => tone(150.0, 70.0, 0.1, delay: 0.2)
    :grounded => tone(110.0, 45.0, 0.6, volume: 0.4)
    :moved | :stranded | :at_edge | :too_far | :waited => {}
  }
}

pub fn chime() {
  for index, pitch in [392.0, 523.25, 587.33, 783.99] {
    tone(pitch, pitch, 1.6, delay: F64(index) * 0.16)
  }
}

fn tone(from: F64, to: F64, seconds: F64, delay: F64 = 0.0, volume: F64 = 0.12) {
  if not @is_on { return }
  if @audio is none and window.supports("AudioContext") { @audio = AudioContext() }
  context = @audio else return
  start = context.current_time + delay
  wave = OscillatorNode(context)
  wave.frequency.set_value_at_time(from, start)
  wave.frequency.exponential_ramp_to_value_at_time(to, start + seconds)
  loudness = GainNode(context)
  loudness.gain.set_value_at_time(volume, start)
  loudness.gain.exponential_ramp_to_value_at_time(0.001, start + seconds)
  wave.connect(loudness)
  loudness.connect(context.destination)
  wave.start(start)
  wave.stop(start + seconds)
}
