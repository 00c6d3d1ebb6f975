// What's saved of an unfinished ride, and how she takes up from it.
import json { Json }
import ./course { Course }
import ./performance { Performance, ms_after }
import ./ride { is_made_of, ride_until_refused }

// Marks and heights aren't saved, since the words give them again.
pub data Bookmark { words: List<Text> = [], words_done: Size = 0 }
Bookmark is Json { is_saved = true }

pub fn Bookmark.new(show: Performance) -> Bookmark {
  Bookmark { words: show.ride.words(), words_done: show.words_done() }
}

pub fn Bookmark.resume(self, course: Course) -> Performance {
  // Whatever was saved, it comes back as far as the first word that she'd refuse, and still has to
  // be performed before it scores.
  claim result.ride.turns.size <= @words.size
  claim is_made_of(result.ride, course, @words[..result.ride.turns.size])
  claim if @words.get(result.ride.turns.size) is some(next) {
    result.ride.refusal(next) is not none
  }

  claim not result.has_stepped_off()

  Performance.resume(ride_until_refused(course, @words), @words_done)
}

// An unfinished ride comes back with the same words, marks and heights. She's at the start of the
// word that she was on, or waiting if she had done them all, so no letter is skipped.
pub proof fn rides_come_back(show: Performance) {
  require not show.has_stepped_off()

  spec back = Bookmark(show).resume(show.ride.course)
  claim identical(back.ride.course, show.ride.course) and back.ride.turns == show.ride.turns
  claim back.elapsed_ms <= show.elapsed_ms
  claim back.elapsed_ms == ms_after(show.ride, show.words_done())
}
