import ./course { start }
import ./forecast { describe }
import ./playgrounds { Place }
import ./rhythm { Lean }
import ./ride { ride_of }
import ./samples { after }

fn written_signs(ride: Ride, count: Int) -> Text {
  first_signs(ride.course, ride.end(), count).map(beat => Text(words.sign_of(beat.lean))).join("")
}

// What she does for a player who copies `stride` of the twelve signs, and then looks again. The
// player stops when there are no signs, or after 80 beats.
fn followed(course: Course, from: Position, stride: Int) -> List<Beat> {
  var beats = List<Beat>()
  while beats.size < 80 {
    here = end_of(beats, from)
    leans = first_signs(course, here, 12).map(beat => beat.lean)
    if leans.is_empty() { break }
    beats.append(course.follow(here, leans[..min(leans.size, min(stride, 80 - beats.size))]))
  }

  beats
}

test "the signs keep time up to the branch, and then go against it until she can step off" {
  expect written_signs(after(:garden, []), 30) == "><><><" + "<><><"
  expect written_signs(after(:garden, ["CAT"]), 4) == "<><<"
  expect written_signs(after(:garden, ["BANANA", "ANIMAL"]), 30) == ""
}

test "the signs for a longer swing have longer runs" {
  expect written_signs(after(:green, ["MOON"]), 4) == "><<>"
  expect written_signs(after(:midnight, ["QUEUEING"]), 8).contains("<<<<")
}

test "following the signs finishes every playground, and never goes too high" (place: Place) {
  course = playgrounds.at(place).course
  beats = first_signs(course, start, 80)
  expect course.can_step_off(end_of(beats, start))
  expect beats.all(beat => beat.after.motion.height() <= highest)
}

test "at the Seaside, the signs take her from 7.6° to where she steps off" {
  ride = after(:seaside, ["CORAL", "PERISCOPE", "PELICAN", "CAROUSEL"])
  expect ride.end().motion.height() == 76
  expect describe(ride, written_signs(ride, 12), "sun hat").contains("Steps off")
}

test "AIR finishes that ride too, though its first letter hinders" {
  ride = after(:seaside, ["CORAL", "PERISCOPE", "PELICAN", "CAROUSEL", "AIR"])
  expect ride.is_finished() and ride.end().motion.height() == 35
  expect ride.turns[4].beats.map(beat => beat.mark) == [:hinders, :helps, :helps]
}

test "after LOLLIPOPS, the signs get her off however often the player looks" {
  ride = after(:seaside, ["LOLLIPOPS"])
  expect ride.end().motion.height() == 325
  beats = followed(ride.course, ride.end(), each(1, 5, 12))
  expect ride.course.can_step_off(end_of(beats, ride.end()))
}

test "at the Midnight Oak, the signs take her to the star and down again, and never too high" {
  ride = after(:midnight, ["QUEUEING", "STREETLIGHT"])
  expect ride.end().motion.height() == 476 and written_signs(ride, 12).size == 12
  expect describe(ride, written_signs(ride, 12), "star") != "That's too high for her."

  beats = followed(ride.course, ride.end(), each(1, 5, 12))
  expect beats.any(beat => beat.touches_branch())
  expect end_of(beats, ride.end()).motion.height() <= 80
  expect beats.all(beat => beat.after.motion.height() <= 900)
}

// The farthest from straight down that she's drawn during a beat, in degrees.
fn farthest_drawn(course: Course, beat: Beat) -> F64 {
  var farthest = 0.0
  for step in 0..=60 {
    angle = course.swing.degrees_during(beat.before.motion, beat.lean, F64(step) / 60.0)
    farthest = max(farthest, angle.abs())
  }

  farthest
}

test "at the Seaside, the signs from 88.6° don't swing her past 90° in the middle of a beat" {
  ride = after(:seaside, ["CAROUSEL", "OCTOPUS", "PERISCOPE"])
  expect ride.end().motion.height() == 886
  beats = followed(ride.course, ride.end(), 12)
  expect ride.course.can_step_off(end_of(beats, ride.end()))
  for beat in beats { expect farthest_drawn(ride.course, beat) <= 90.0 }
}

// From rest, and from wherever a first word can leave her.
fn openings(course: Course) -> Set<Position> {
  var found = Set.of([start])
  for word in words.all {
    if ride_of(course, [word]) is some(ride) { found.add(ride.end()) }
  }

  found
}

test "after any first word, following the signs lets her step off, and is never too high" {
  course = playgrounds.at(each(Place.all)).course
  for from in openings(course) {
    beats = followed(course, from, 12)
    expect beats.all(beat => beat.after.motion.height() <= 900)
    expect course.can_step_off(end_of(beats, from))
  }
}

test "so near 90° that either lean is too high, there's no safe way" {
  ride = after(:orchard, ["AFTERNOON", "AIRMAIL", "CARROTS"])
  expect ride.end().motion.height() == 899
  expect describe(ride, each("<", ">"), "pear") == "That's too high for her."
  expect signs_after(ride, "") == :no_safe_way
  expect signs_after(after(:orchard, ["AFTERNOON", "AIRMAIL"]), "CARROTS") == :no_safe_way
}

test "there's no safe way where one lean is refused, and the other passes 90° in mid-beat" {
  ride = after(:seaside, ["PELICAN", "PARASOL", "LOLLIPOPS", "EXERCISE"])
  expect describe(ride, ">", "sun hat") == "That's too high for her."
  expect farthest_drawn(ride.course, ride.course.beat(ride.end(), :back)) > 91.0
  expect signs_after(ride, "") == :no_safe_way
}

// Each true is the lean that takes her higher, and each false the other, unless that's too high.
// Pumping on every beat of the run-up brings her to the limit, where the signs have least room.
fn wander(course: Course, run_up: Int, pumps: [Bool]) -> List<Position> {
  var visited: List<Position> = [start], here = start
  for pumps_now in List.filled(run_up, true) + pumps {
    choices = Lean.all.map(lean => course.beat(here, lean).after)
    safe =
      choices.filter(next => next.motion.height() <= 900).sorted_by(next => next.motion.height())
    here = (if pumps_now { safe.last() } else { safe.first() }) else break
    visited.push(here)
  }

  visited
}

fn passes_level(course: Course, beat: Beat) -> Bool {
  beat.after.motion.height() > 900 or course.swing.reach_during(beat.before.motion, beat.lean) > 900
}

test "from anywhere, the signs get her off unless both leans take her past 90°" (
  run_up: u8,
  pumps: List<Bool>,
  look: u8,
) {
  for place in Place.all {
    course = playgrounds.at(place).course
    for from in wander(course, Int(run_up) % 32, pumps) {
      is_trapped = Lean.all.all(lean => passes_level(course, course.beat(from, lean)))
      expect not is_trapped or from.motion.height() > 880
      beats = followed(course, from, Int(look) % 12 + 1)
      expect not beats.any(beat => passes_level(course, beat))
      expect if is_trapped { beats.is_empty() } else { course.can_step_off(end_of(beats, from)) }
    }
  }
}
