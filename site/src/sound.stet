// The pig's grunts and squeals, which are made from sliding tones.
import browser
import ./rules/situation { Outcome }
import ./settings

// A tone slides from one pitch to another, in hertz. Its times are in seconds.
data Tone { from: F64, to: F64, start: F64 = 0.0, length: F64, is_rough: Bool = true }

fn tones(outcome: Outcome) -> List<Tone> {
  match outcome {
    :reaction(:bored) => [Tone { from: 110.0, to: 65.0, length: 0.25 }]
    :reaction(:curious) => [
      Tone { from: 130.0, to: 110.0, length: 0.1 },
      Tone { from: 140.0, to: 260.0, start: 0.15, length: 0.22 },
    ]
    :reaction(:excited) => List.filled_by(3, squeal => {
      Tone { from: 420.0, to: 700.0 + 120.0 * F64(squeal), start: 0.15 * F64(squeal), length: 0.14 }
    })
    :empty(_) => [Tone { from: 170.0, to: 60.0, length: 0.2, is_rough: false }]
    :truffle(_) => List.filled_by(chime.size, note => {
      Tone {
        from: chime[note],
        to: chime[note],
        start: 0.09 * F64(note),
        length: 0.7,
        is_rough: false,
      }
    })
  }
}

const chime = [523.25, 659.25, 783.99, 1046.5]

// Tests put a speaker of their own in the browser's place, to hear what's played.
pub port Speaker {
  play(outcome: Outcome)
}

pub data BrowserSpeaker {}

pub BrowserSpeaker is Speaker {
  fn play(self, outcome: Outcome) { play_tones(outcome) }
}

pub fn play(outcome: Outcome) {
  if settings.has_sound { Speaker.play(outcome) }
}

// A browser allows sound only after a click or a key press, so this is made for the first move.
var audio: AudioContext? = none

fn play_tones(outcome: Outcome) {
  if @audio is none and window.supports("AudioContext") { @audio = AudioContext() }
  context = @audio else return
  for tone in tones(outcome) { schedule(context, tone) }
}

fn schedule(context: AudioContext, tone: Tone) {
  start = context.current_time + tone.start
  end = start + tone.length
  voice = OscillatorNode(context, type: if tone.is_rough { :sawtooth } else { :triangle })
  voice.frequency.set_value_at_time(tone.from, start)
  voice.frequency.exponential_ramp_to_value_at_time(tone.to, end)

  // Fading in and out keeps a tone from clicking.
  volume = GainNode(context, gain: 0.0)
  volume.gain.set_value_at_time(0.0, start)
  volume.gain.linear_ramp_to_value_at_time(if tone.is_rough { 0.06 } else { 0.12 }, start + 0.02)
  volume.gain.exponential_ramp_to_value_at_time(0.002, end)
  voice.connect(volume)
  volume.connect(context.destination)
  voice.start(start)
  voice.stop(end)
}
