import test_tabs { BrowserTab, TestColor, css, wait }
import ./helpers { enter, open_game, wait_beats }
import ./pictures { apple_color, helps_color, hinders_color, openings, perform }

with test_tabs

// The color at a point of the playground, which is measured from the ground under the swing.
fn color(tab: BrowserTab, x: F64, y: F64) -> TestColor {
  box = tab.bounding_box(css("#scene"))
  zoom = min(box.width / 720.0, box.height / 420.0)
  tab.color_at(css("#scene"), box.width / 2.0 + x * zoom, box.height + (y - 44.0) * zoom)
}

const seat_color = TestColor { r: 107, g: 66, b: 38, a: 255 }

// In the garden the ropes hang from 271 above the ground, and the seat is 220 along them.
fn has_seat_at(tab: BrowserTab, degrees: F64) -> Bool {
  turn = degrees.to_radians()
  color(tab, 220.0 * turn.sin(), 220.0 * turn.cos() - 271.0) == seat_color
}

test "the swing is drawn at the angle that her words have left it" {
  tab = open_game()
  wait(300ms)
  expect has_seat_at(tab, 0.0)
  enter(tab, "cat")
  wait_beats(4)
  expect has_seat_at(tab, -18.0) and not has_seat_at(tab, 18.0) and not has_seat_at(tab, 0.0)
}

// How long a playground's ropes are, how large she's drawn, and where its prize hangs, which is
// where her toes get to at the branch's angle.
data Stage { rope: F64, size: F64, prize: (F64, F64), prize_color: (Int, Int, Int) }

const stages = [
  Stage { rope: 215.0, size: 1.75, prize: (186.0, -160.0), prize_color: (214, 33, 47) },
  Stage { rope: 240.7, size: 1.54, prize: (203.0, -164.0), prize_color: (122, 79, 192) },
  Stage { rope: 256.7, size: 1.4, prize: (210.0, -159.0), prize_color: (217, 54, 139) },
  Stage { rope: 230.8, size: 1.62, prize: (214.0, -197.0), prize_color: (214, 53, 74) },
  Stage { rope: 249.1, size: 1.47, prize: (233.0, -215.0), prize_color: (121, 168, 43) },
  Stage { rope: 270.4, size: 1.29, prize: (256.0, -237.0), prize_color: (15, 143, 184) },
  Stage { rope: 282.8, size: 1.19, prize: (268.0, -244.0), prize_color: (200, 50, 75) },
  Stage { rope: 305.0, size: 1.0, prize: (290.0, -261.0), prize_color: (255, 224, 102) },
]

// Whether the seat is on its path 10° behind this angle, 2° behind, right at it, and 10° ahead.
fn seat_around(tab: BrowserTab, stage: Stage, degrees: F64) -> List<Bool> {
  (pivot, reach) = (stage.rope + 32.0 * stage.size, stage.rope + 3.0 * stage.size)
  [-10.0, -2.0, 0.0, 10.0].map(aside => {
    turn = (degrees + aside).to_radians()
    color(tab, reach * turn.sin(), reach * turn.cos() - pivot) == seat_color
  })
}

test "every playground draws her at her angle, and its own prize at the branch's" {
  set_time_limit(120s)
  tab = open_game()

  // This holds the snow and the leaves still.
  tab.set_reduced_motion(true)
  for at, opening in openings {
    perform(tab, opening)
    stage = stages[at]
    expect seat_around(tab, stage, opening.end) == [false, true, true, false]

    seen = color(tab, stage.prize.0 + 5.0, stage.prize.1 + 1.5)
    expect (seen.r, seen.g, seen.b) == stage.prize_color
  }
}

const hair_color = TestColor { r: 58, g: 36, b: 32, a: 255 }

// Whether her hair is this far in front of the ropes, at the height of her head. It tries several
// pixels, since those where two shapes meet are blended.
fn has_head_at(tab: BrowserTab, ahead: F64) -> Bool {
  10.any_below(step => color(tab, ahead, -124.0 - 2.0 * F64(step)) == hair_color)
}

test "she leans back on a vowel and forward on a consonant" {
  tab = open_game()

  // Both of these words leave the swing hanging straight down.
  enter(tab, "moon")
  wait_beats(5)
  expect has_head_at(tab, 30.0) and not has_head_at(tab, -62.0)
  enter(tab, "able")
  wait_beats(5)
  expect has_head_at(tab, -62.0) and not has_head_at(tab, 30.0)
}

test "the apple hangs on its branch until she reaches it, and goes back if she starts over" {
  tab = open_game()
  enter(tab, "banana")
  wait_beats(4)
  expect color(tab, 188.0, -158.0) == apple_color
  wait_beats(3)
  expect color(tab, 188.0, -158.0) != apple_color
  tab.click("Start over")
  wait(200ms)
  expect color(tab, 188.0, -158.0) == apple_color
}

test "the apple is still on its branch when she's a few degrees short of it" {
  tab = open_game()
  tab.set_frame_rate(20)
  enter(tab, "banana")

  // She's at 26° with 150 ms of the last beat to go, and gets to 36° at its end. The apple hops
  // upward when it comes away, so this looks at its lower edge.
  wait(3500ms)
  expect has_seat_at(tab, 26.0) and color(tab, 190.0, -151.0) == apple_color
  wait(600ms)
  expect color(tab, 190.0, -151.0) != apple_color
}

test "her speech balloon has a cross on a letter that hinders" {
  tab = open_game()
  enter(tab, "moon")

  // Near the end of N, she's leaning forward and the swing is almost straight down.
  wait(2350ms)
  expect 10.any_below(step => color(tab, 4.0 + F64(step), -209.5) == hinders_color)
}

test "her speech balloon has a tick on a letter that helps" {
  tab = open_game()
  tab.paste("Next word", "banana animal ")

  // Near the end of L, she's just where she was on that N.
  wait(7150ms)
  expect 14.any_below(step => color(tab, F64(step), -209.5) == helps_color)
  expect not 14.any_below(step => color(tab, F64(step), -209.5) == hinders_color)
}

// How many white strokes a level line crosses, a little above the middle of her letter.
fn strokes_of_letter(tab: BrowserTab) -> Int {
  is_white = List.filled_by(30, step => color(tab, F64(step) - 30.0, -190.0).r > 200)
  List.filled_by(29, at => is_white[at + 1] and not is_white[at]).count(starts => starts)
}

test "she calls out the letter that she's on" {
  tab = open_game()

  // The last letter of each word ends straight down, with her leaning forward.
  enter(tab, "road")
  wait(2350ms)
  expect strokes_of_letter(tab) == 2
  wait_beats(1)
  enter(tab, "boat")
  wait(2350ms)
  expect strokes_of_letter(tab) == 1
}

test "the band along the seat's path goes as high as she's swinging" {
  tab = open_game()
  tab.set_reduced_motion(true)
  wait(300ms)
  (within, beyond) = (color(tab, 66.0, -66.0), color(tab, 84.0, -73.0))

  // Those points are at 18° and 23°, and CAT leaves her swinging 18°, on the other side.
  enter(tab, "cat")
  wait_beats(4)
  expect color(tab, 66.0, -66.0) != within and color(tab, 84.0, -73.0) == beyond
}
