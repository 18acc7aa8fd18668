// The game's sounds, which are all made from sliding tones.
import browser
import storage
import ./rules/contest { Move }
import ./rules/game { Game }

live muted = storage.slot("muted", false)
pub live is_muted = @muted.value

// A browser allows sound only after a click or a key press, so this is made for the first sound.
var audio: AudioContext? = none

pub fn toggle() { @muted.set(not @is_muted) }

// Times are in seconds, and pitches in hertz.
data Tone { delay: F64 = 0.0, length: F64, from: F64, to: F64, is_rough: Bool = false }

fn thud(delay: F64) -> Tone { Tone { delay, length: 0.16, from: 150.0, to: 40.0 } }
fn chime(delay: F64, pitch: F64) -> Tone { Tone { delay, length: 0.35, from: pitch, to: pitch } }

fn move_tones(move: Move) -> List<Tone> {
  match move {
    :yield => [Tone { length: 0.5, from: 260.0, to: 130.0 }]
    :lock_horns => [
      thud(0.1),
      thud(0.36),
      Tone { delay: 0.36, length: 0.25, from: 800.0, to: 50.0, is_rough: true },
    ]
    :bellow => [
      Tone { delay: 0.1, length: 0.9, from: 130.0, to: 78.0, is_rough: true },
      Tone { delay: 0.1, length: 0.9, from: 139.0, to: 84.0, is_rough: true },
    ]
    :paw => [0.15, 0.45, 0.75].map(thud)
    :charge => [0.15, 0.24, 0.32, 0.39, 0.45, 0.52].map(thud)
  }
}

fn tones(game: Game) -> List<Tone> {
  match game.phase {
    :dueling => move_tones(game.contest().moves.last() else return [])
    :settled if game.contest().winner() == game.season.round.your_side() => [
      chime(0.0, 392.0), chime(0.12, 587.0),
    ]
    :settled => []
    :hatching | :finished => [chime(0.6, 523.0), chime(0.75, 659.0), chime(0.9, 784.0)]
  }
}

// Sounds whatever has just happened in the game.
pub fn announce(game: Game) {
  if @is_muted { return }
  if @audio is none and window.supports("AudioContext") { @audio = AudioContext() }
  context = @audio else return
  for tone in tones(game) { start(context, tone) }
}

fn start(context: AudioContext, tone: Tone) {
  begin = context.current_time + tone.delay
  end = begin + tone.length
  voice = OscillatorNode(context, type: if tone.is_rough { :sawtooth } else { :triangle })
  voice.frequency.set_value_at_time(tone.from, begin)
  voice.frequency.exponential_ramp_to_value_at_time(tone.to, end)
  muffler = BiquadFilterNode(context, frequency: 800.0)
  volume = GainNode(context)
  volume.gain.set_value_at_time(0.0, begin)
  volume.gain.linear_ramp_to_value_at_time(0.14, begin + 0.1 * tone.length)
  volume.gain.linear_ramp_to_value_at_time(0.0, end)
  voice.connect(muffler)
  muffler.connect(volume)
  volume.connect(context.destination)
  voice.start(begin)
  voice.stop(end)
}
