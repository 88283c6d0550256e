// The sounds of a pour. Each is a short tone that stops by itself, so none can be left playing.
import browser
import storage
import ./rules/score { is_on_the_line }
import ./rules/session { Session }

pub live is_on = storage.slot("sound", true)
var audio: AudioContext? = none

pub fn toggle() { @is_on.set(not @is_on.value) }

// A browser allows sound only after a press.
pub action wake() {
  overlap if running

  if @audio is none and window.supports("AudioContext") { @audio = AudioContext() }
  context = @audio else return
  if context.state == :running { return }
  await context.resume() catch _ { return }
}

// What can be heard of a round. Sounds come from how this changes between two frames.
pub data Progress { in_cups: Int, on_cloth: Int, served: Int, is_practice: Bool }

pub fn progress_of(session: Session) -> Progress {
  round = session.round()
  Progress {
    in_cups: round.tea.in_cups(),
    on_cloth: round.tea.cloth.drops(),
    served: round.served().size,
    is_practice: session.is_practicing(),
  }
}

pub fn play_since(before: Progress, session: Session) {
  context = @audio else return
  if not @is_on.value or context.state != :running { return }

  (now, cup) = (progress_of(session), session.round().cup())

  // Coming back to the test's cups and stains isn't a pour.
  if now.is_practice != before.is_practice { return }
  fullness = F64(cup.drops) / F64(cup.style.capacity)
  for _ in 0..(now.in_cups - before.in_cups).clamp(0, 3) { bubble(context, fullness) }
  if now.on_cloth / 2 > before.on_cloth / 2 {
    play(context, Tone { pitch: 170.0, bend: 0.5, volume: 0.09 })
  }

  if now.served > before.served { chime(context, is_on_the_line(cup)) }
}

// A trickle is many small bubbles, and they ring higher as the cup fills.
fn bubble(context: AudioContext, fullness: F64) {
  pitch = (380.0 + 700.0 * fullness) * (1.0 + F64(Random.below(90)) / 100.0)
  play(context, Tone { pitch, bend: 1.5, volume: 0.02, delay: F64(Random.below(16)) / 1000.0 })
}

fn chime(context: AudioContext, is_perfect: Bool) {
  pitches: List<F64> = if is_perfect { [784.0, 988.0, 1319.0] } else { [587.0] }
  for index, pitch in pitches {
    play(context, Tone { pitch, volume: 0.07, seconds: 0.7, delay: 0.09 * F64(index) })
  }
}

// The pitch is multiplied by `bend` as the tone dies away.
data Tone { pitch: F64, volume: F64, bend: F64 = 1.0, seconds: F64 = 0.07, delay: F64 = 0.0 }

fn play(context: AudioContext, tone: Tone) {
  start = context.current_time + tone.delay
  end = start + tone.seconds
  wave = OscillatorNode(context)
  wave.frequency.set_value_at_time(tone.pitch, start)
  wave.frequency.exponential_ramp_to_value_at_time(tone.pitch * tone.bend, end)
  volume = GainNode(context, gain: 0.0)
  volume.gain.set_value_at_time(0.0, start)
  volume.gain.linear_ramp_to_value_at_time(tone.volume, start + 0.004)
  volume.gain.exponential_ramp_to_value_at_time(0.0005, end)
  wave.connect(volume)
  volume.connect(context.destination)
  wave.start(start)
  wave.stop(end)
}
