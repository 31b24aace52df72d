// The sound of a lid meeting a bowl.
import browser
import storage
import ./rules/sizes { Answer }

data Tap { seconds: F64, hertz: F64, rings_for: F64 }

live muted = storage.slot("muted", false)
pub live is_muted = @muted.value

// A browser allows sound only after a click or a key press, so this waits for the first try.
var speaker: AudioContext? = none

pub fn toggle() { @muted.set(not @is_muted) }

// A rattle, a chime and a dull knock.
fn taps(answer: Answer) -> List<Tap> {
  match answer {
    :falls_in => [0.33, 0.46, 0.55].map(seconds => Tap { seconds, hertz: 1500.0, rings_for: 0.09 })
    :fits => [
      Tap { seconds: 0.3, hertz: 880.0, rings_for: 0.8 },
      Tap { seconds: 0.4, hertz: 1320.0, rings_for: 1.0 },
    ]
    :overhangs => [0.3, 0.52].map(seconds => Tap { seconds, hertz: 380.0, rings_for: 0.1 })
  }
}

pub fn play(answer: Answer) {
  if @is_muted { return }
  if @speaker is none and window.supports("AudioContext") { @speaker = AudioContext() }
  context = @speaker else return
  for tap in taps(answer) {
    // Pottery rings with an overtone that's no whole multiple of its note.
    ring(context, tap, 0.1)
    ring(context, Tap { ..tap, hertz: tap.hertz * 2.7 }, 0.025)
  }
}

fn ring(context: AudioContext, tap: Tap, loudness: F64) {
  start = context.current_time + tap.seconds
  tone = OscillatorNode(context, frequency: tap.hertz)
  fade = GainNode(context)
  fade.gain.set_value_at_time(loudness, start)
  fade.gain.exponential_ramp_to_value_at_time(0.0005, start + tap.rings_for)
  tone.connect(fade)
  fade.connect(context.destination)
  tone.start(start)
  tone.stop(start + tap.rings_for)
}
