// Plays her tune, and has the button that silences it.
import browser
import icons { Icon }
import storage
import ./game
import ./tune { Note }

const middle_c = 261.63

live has_sound = storage.slot("pumping-the-swing-sound", true)

// A browser allows sound only after a click or a key press, so this is made for the first note.
var audio: AudioContext? = none

// Removing a word during its first letter starts another, though no more letters are done.
live word_now = game.current.turns.get(game.show.words_done()).map(turn => turn.word)

task accompany {
  run while game.is_playing
  restart on game.letters_done, @word_now

  if not @has_sound.value { return }
  is_last = game.current.is_finished() and game.letters_done == game.beats.size - 1
  for note in tune.notes_for(game.beats[game.letters_done], is_last) { play(note) }
}

fn play(note: Note) {
  // A saved ride starts by itself, and notes from before that first press would all sound with it.
  if window.supports("UserActivation") and not window.navigator.user_activation.has_been_active {
    return
  }

  if @audio is none and window.supports("AudioContext") { @audio = AudioContext() }
  context = @audio else return
  start = context.current_time + note.delay
  tone = OscillatorNode(
    context,
    frequency: middle_c * (F64(note.semitones) / 12.0).exp2(),
    type: :triangle,
  )
  volume = GainNode(context, gain: 0.0)
  volume.gain.set_value_at_time(0.0, start)
  volume.gain.linear_ramp_to_value_at_time(0.12, start + 0.01)
  volume.gain.exponential_ramp_to_value_at_time(0.001, start + note.length)
  tone.connect(volume)
  volume.connect(context.destination)
  tone.start(start)
  tone.stop(start + note.length)
}

pub view SoundButton() {
  <button
    class="ghost small icon"
    aria-label="Sound"
    aria-pressed={@has_sound.value}
    on.click={@has_sound.set(not @has_sound.value)}
  >
    <Icon name={if @has_sound.value { icons.volume_2 } else { icons.volume_x }}/>
  </button>
}
