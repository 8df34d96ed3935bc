// The relays click, and each tube that the hawker enters is a note higher than the last.
import browser
import ./play

const pentatonic = [0, 2, 4, 7, 9]

pub var is_on = false

// A browser allows sound only after a click or a key press, so this is made when it's turned on.
var audio: AudioContext? = none

live contacts = play.relay_contacts
live tube: Int? = if play.game.hawker is :in_tube(number) { number } else { none }

pub fn toggle() {
  @is_on = not @is_on
  if @audio is none and window.supports("AudioContext") { @audio = AudioContext() }
}

fn strike(frequency: F64, loudness: F64, seconds: F64) {
  if not @is_on { return }
  context = @audio else return
  now = context.current_time
  tone = OscillatorNode(context, frequency: frequency, type: :triangle)
  volume = GainNode(context)
  volume.gain.set_value_at_time(loudness, now)
  volume.gain.exponential_ramp_to_value_at_time(0.001, now + seconds)
  tone.connect(volume)
  volume.connect(context.destination)
  tone.start(now)
  tone.stop(now + seconds)
}

fn pitch_of(number: Int) -> F64 {
  semitones = number / pentatonic.size * 12 + pentatonic[number % pentatonic.size]
  220.0 * (2.0).pow(F64(semitones) / 12.0)
}

task click_relays {
  restart on @contacts

  strike(1700, 0.03, 0.015)
}

task follow_the_hawker {
  restart on @tube

  match @tube {
    some(number) => strike(pitch_of(number), 0.12, if play.game.is_delivered() { 2.5 } else { 0.5 })
    none => strike(82, 0.3, 0.4)
  }
}

expect pitch_of(0) == 220.0 and pitch_of(5) == 440.0
