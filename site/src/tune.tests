import ./course { start }
import ./playgrounds

fn tune_of(word: Str) -> List<Int> {
  beats = playgrounds.at(:garden).course.perform(start, word)
  beats.flat_map(beat => notes_for(beat, false)).map(note => note.semitones)
}

expect tune_of("BANANA") == [2, 4, 7, 9, 12, 14, 24, 28, 31]
expect tune_of("MOON") == [2, 4, -11, -11]

test "the last letter of a ride is followed by a flourish, once its beat is over" {
  beat = playgrounds.at(:garden).course.perform(start, "A")[0]
  notes = notes_for(beat, true)
  expect notes.map(note => note.semitones) == [2, 12, 16, 19, 24]
  expect notes[0].delay == 0.0 and notes[1].delay == 0.6
}

test "the letter that takes the prize is a note and not a thud, though her height falls" {
  // The A of MOONBEAM leaves her at 39.6°.
  beat = playgrounds.at(:green).course.perform(start, "OUTDOORSMOONBEA")[14]
  expect notes_for(beat, false).map(note => note.semitones) == [14, 24, 28, 31]
}
