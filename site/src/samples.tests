// The course and the rides that the tests of the rules share.
import ./course { Course }
import ./playgrounds { Place }
import ./ride { Ride, ride_of }
import ./swing { Swing }

// The Back Garden's course, written out so that no test takes it from the code. Each beat on this
// swing adds or takes 6°.
pub const garden = Course { swing: Swing(2.0, 30), branch: 360, step_off: 60 }

pub fn ride_on(course: Course, queued: [Text]) -> Ride {
  ride_of(course, queued) else panic("a word was refused")
}

// A playground's ride after these words.
pub fn after(place: Place, queued: [Text]) -> Ride { ride_on(playgrounds.at(place).course, queued) }
