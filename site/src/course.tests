import ./samples { garden }

fn marks(beats: [Beat]) -> Text {
  beats.map(beat => if beat.mark == :helps { "+" } else { "-" }).join("")
}

test "every letter of BANANA helps her climb, and the last one touches the branch" {
  beats = garden.perform(start, "BANANA")
  expect marks(beats) == "++++++"
  expect beats.find_where(beat => beat.touches_branch()) == 5
}

test "a letter that's out of time hinders her climb" {
  expect marks(garden.perform(start, "MOON")) == "++--"
  expect marks(garden.perform(start, "PUMPKIN")) == "+++-+++"
}

test "after the branch, it's the letters that slow her that help" {
  top = end_of(garden.perform(start, "BANANA"), start)
  expect marks(garden.perform(top, "TOMATO")) == "------"

  // She's still after six letters, so the seventh sets her going again.
  expect marks(garden.perform(top, "ORIGAMI")) == "++++++-"
}

test "swinging out to the branch a second time doesn't help" {
  beats = garden.perform(start, "BANANANA")
  expect beats[7].peak >= garden.branch and marks(beats) == "++++++--"
}

test "swinging high enough backward doesn't touch a branch that's in front" {
  beats = garden.perform(start, "ANIMAL")
  expect end_of(beats, start).motion.height() == 360
  expect end_of(beats, start).aim == :climb
}

test "she can touch the branch in the middle of a beat" {
  // At three beats a swing, A's beat ends at 4.5°, and the second A turns round at 6°.
  course = Course { swing: Swing(3.0, 30), branch: 60, step_off: 10 }
  expect course.perform(start, "AA").map(beat => beat.touches_branch()) == [false, true]
  expect end_of(Course { ..course, branch: 61 }.perform(start, "AA"), start).aim == :climb
}

test "a letter that leaves her height as it was hinders" {
  course = Course { swing: Swing(3.0, 30), branch: 600, step_off: 10 }
  beats = course.perform(start, "AA")
  expect beats.map(beat => beat.after.motion.height()) == [52, 52]
  expect marks(beats) == "+-"
}

test "she can step off only after the branch, and only when she's slow enough" {
  expect not garden.can_step_off(start)
  expect not garden.can_step_off(end_of(garden.perform(start, "BANANAOVEN"), start))
  expect garden.can_step_off(end_of(garden.perform(start, "BANANAOPERA"), start))
}

test "MOONBEAM and RAINCOAT do the same from anywhere" (before: List<Lean>) {
  course = Course { swing: Swing(3.5, 20), branch: 200, step_off: 30 }
  from = end_of(course.follow(start, before), start)
  expect course.perform(from, "MOONBEAM") == course.perform(from, "RAINCOAT")
}
