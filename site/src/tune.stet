// The notes that go with a beat. Her tune climbs as she does, and a letter that hinders is a thud.
import ./course { Beat }
import ./performance { beat_ms }

// `semitones` are from middle C. `delay` and `length` are in seconds.
pub data Note { semitones: Int, delay: F64 = 0.0, length: F64 = 0.5 }

const pentatonic = [0, 2, 4, 7, 9]
const tenths_per_step = 60

pub fn notes_for(beat: Beat, is_last: Bool) -> List<Note> {
  beat_seconds = F64(beat_ms) / 1000.0
  var notes = [main_note(beat)].list()
  if beat.touches_branch() { notes.append(flourish([24, 28, 31], beat_seconds / 2.0)) }
  if is_last { notes.append(flourish([12, 16, 19, 24], beat_seconds)) }
  notes
}

fn main_note(beat: Beat) -> Note {
  if beat.mark == :hinders { return Note { semitones: -11, length: 0.18 } }
  step = beat.after.motion.height() / tenths_per_step
  Note { semitones: 12 * (step / 5) + pentatonic[step % 5] }
}

fn flourish(chord: [Int], delay: F64) -> List<Note> {
  List.filled_by(chord.size, at => Note {
    semitones: chord[at],
    delay: delay + 0.09 * F64(at),
    length: 0.9,
  })
}
