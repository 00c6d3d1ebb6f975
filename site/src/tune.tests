import ./course { start }
import ./playgrounds

fn tune_of(word: Str) -> List<Int> {
  beats = playgrounds.at(:garden).course.perform(start, word)
  beats.flat_map(beat => notes_for(beat, false)).map(note => note.semitones)
}

expect tune_of("BANANA") == [2, 4, 7, 9, 12, 14, 24, 28, 31]
expect tune_of("MOON") == [2, 4, -11, -11]
