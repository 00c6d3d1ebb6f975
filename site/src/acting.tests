import ./course { Course }
import ./playgrounds { Place }
import ./samples { garden }

fn performing(course: Course, queued: [Text]) -> Performance {
  var show = Performance(course)
  for word in queued { show.add(word) }
  show
}

// What the picture has on each frame, until she runs out of letters.
fn frames(take show: Performance, frame_ms: Size) -> List<Acting> {
  var acting = Acting {}, seen = List<Acting>()
  while show.is_playing() {
    show.advance(frame_ms)
    acting.follow(show, F64(frame_ms) / 1000.0)
    seen.push(acting)
  }

  seen
}

test "in every playground, the prize comes away within a degree of the branch, and stays away" {
  playground = playgrounds.at(each(Place.all))
  branch = F64(playground.course.branch) / 10.0
  seen = frames(performing(playground.course, playground.solution), 1)
  taken = seen.find_where(frame => frame.since_prize > 0.0) else panic("she never got it")
  expect branch - 1.0 <= seen[taken].degrees <= branch
  expect seen[..taken].all(frame => frame.degrees < branch)
  expect seen[taken..].all(frame => frame.since_prize > 0.0)
}

test "a near miss leaves the prize on its branch" {
  seen = frames(performing(Course { ..garden, branch: 361 }, ["BANANA", "ANIMAL"]), 10)
  expect seen.any(frame => frame.degrees > 35.9)
  expect seen.all(frame => frame.since_prize == 0.0)
}

test "she gets the prize even if no frame shows her at the branch" {
  // FANTASTIC and SPAGHETTI touch the kite in the middle of their last beat, which ends at 36°.
  seen = frames(performing(playgrounds.at(:school).course, ["FANTASTIC", "SPAGHETTI"]), 600)
  expect seen.all(frame => frame.degrees < 39.0)
  expect seen.find_where(frame => frame.since_prize > 0.0) == 17
}

test "she hops off only when the last letter of a finished ride is over" {
  finished = frames(performing(garden, ["BANANA", "OPERA"]), 100)
  expect finished.find_where(frame => frame.since_step_off > 0.0) == 65
  expect frames(performing(garden, ["BANANA", "MOON"]), 100)
    .all(frame => frame.since_step_off == 0.0)
}

test "after a removal, the prize is on its branch until the letter that now reaches it gets there" {
  var show = performing(garden, ["CAMEL", "APPLE", "EMU"]), acting = Acting {}
  show.advance(6000)
  acting.follow(show, 6.0)
  expect acting.since_prize > 0.0

  // CAMEL leaves her at -30°, and the very next vowel reaches the apple.
  show.remove(1)
  show.advance(10)
  acting.follow(show, 0.01)
  expect acting.since_prize == 0.0
  show.advance(580)
  acting.follow(show, 0.58)
  expect acting.since_prize > 0.0
}

test "she holds on to a prize that she won before the word that's removed" {
  var show = performing(garden, ["BANANA", "CAT", "TOMATO"]), acting = Acting {}
  show.advance(9000)
  acting.follow(show, 9.0)
  show.remove(1)
  acting.follow(show, 1.0)
  expect acting.since_prize == 10.0
}
