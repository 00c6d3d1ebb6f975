import test_tabs { BrowserTab, TestColor, css, wait }
import ./helpers { choose, enter, forecast_shown, open_game, option }
import ./pictures { apple_color, helps_color, hinders_color, openings, perform }

with test_tabs

const rider_color = TestColor { r: 45, g: 42, b: 50, a: 255 }

// In the garden, a beat is 30 pixels wide, and 60 pixels are 40.32°.
fn wave_color(tab: BrowserTab, beats: F64, degrees: F64) -> TestColor {
  tab.color_at(css("#chart"), 14.0 + 30.0 * beats, 70.0 - degrees * 60.0 / 40.32)
}

// What a screen reader is told that she should do next.
fn spoken_signs(tab: BrowserTab) -> Text {
  tab.name_of(css("#chart")).replace("Her swing, beat by beat. ", "")
}

test "the wave passes through her angles, green where a letter helps and red where it hinders" {
  tab = open_game()
  enter(tab, "pumpkin")
  wait(100ms)

  // She ends her beats at -6°, 12°, -18°, 12° and -18°, and only the second P hinders.
  expect wave_color(tab, 1.5, 3.0) == helps_color and wave_color(tab, 2.5, -3.0) == helps_color
  expect wave_color(tab, 3.5, -3.0) == hinders_color and wave_color(tab, 4.5, -3.0) == helps_color
  expect wave_color(tab, 2.0, 12.0) == helps_color and wave_color(tab, 2.0, -12.0) != helps_color
}

// The top and bottom of the stripe between two rows, where `alpha` is that of a pixel inside it.
// This looks to the right of the columns, on a dash of the branch's line. The browser draws an edge
// to about a quarter of a pixel.
fn edges(tab: BrowserTab, from: Int, to: Int, alpha: F64) -> (F64, F64) {
  shares = List.filled_by(
    to - from,
    row => F64(tab.color_at(css("#chart"), 722.0, F64(from + row)).a) / alpha,
  )
  first = shares.find_where(share => share > 0.0) else panic("there's no stripe")
  last = shares.find_last_where(share => share > 0.0) else first
  (F64(from + first + 1) - shares[first], F64(from + last) + shares[last])
}

test "in every playground, the wave and the step-off band are to the scale of the branch's line" {
  set_time_limit(120s)
  tab = open_game()
  for opening in openings {
    perform(tab, opening)
    (branch, step_off) = opening.goals
    (line_top, line_bottom) = edges(tab, 10, 30, 255.0)
    scale = (70.0 - (line_top + line_bottom) / 2.0) / branch

    // Chromium can shade a block's top edge half a row low.
    (top, bottom) = edges(tab, 56, 84, 36.0)
    expect top.is_near(70.0 - step_off * scale, 0.9)
    expect bottom.is_near(70.0 + step_off * scale, 0.4)

    for at, degrees in opening.halfway {
      seen = tab.color_at(css("#chart"), tile_x(at), 70.0 - degrees * scale)
      expect seen == if opening.marks[at] == '+' { helps_color } else { hinders_color }
    }

    end_x = 14.0 + 30.0 * F64(opening.word.size)
    expect tab.color_at(css("#chart"), end_x, 70.0 - opening.end * scale) == rider_color
  }
}

test "the chart's lines are labeled with the playground's own goals" {
  expect goal_labels(playgrounds.at(:garden)) == ("apple 36°", "step off 6°")
  expect goal_labels(playgrounds.at(:midnight)) == ("star 66°", "step off 8°")
}

test "the signs and the forecast follow what's typed" {
  tab = open_game()
  expect spoken_signs(tab)
    == "Best next: forward, back, forward, back, forward, back, back, forward, back, forward, back."
  tab.type("Next word", "bananaop")
  expect forecast_shown(tab) == "8 of 8 would help. Reaches the apple. Ends at 24°."
  expect tab.name_of(css("#chart")) == "Her swing, beat by beat. Best next: back, forward, back."
  tab.type("Next word", "bananaopera")
  expect tab.name_of(css("#chart")) == "Her swing, beat by beat. She could step off here."
}

// Whether a row of twelve pixels has this color in it. Thin strokes are blended, which can round
// each channel by one.
fn row_has(tab: BrowserTab, color: TestColor, left: F64, y: F64) -> Bool {
  12.any_below(step => {
    seen = tab.color_at(css("#chart"), left + F64(step), y)
    [seen.r - color.r, seen.g - color.g, seen.b - color.b, seen.a - color.a].all(
      gap => gap.abs() <= 1
    )
  })
}

test "the branch's line is at its angle, and each letter has its own mark under it" {
  tab = open_game()
  enter(tab, "pumpkin")
  wait(100ms)
  expect row_has(tab, TestColor { r: 138, g: 90, b: 43, a: 255 }, 700.0, 16.0)
  expect row_has(tab, helps_color, 83.0, 170.0) and not row_has(tab, hinders_color, 83.0, 170.0)
  expect row_has(tab, hinders_color, 113.0, 170.0) and not row_has(tab, helps_color, 113.0, 170.0)
}

test "a word that's only typed has its wave and its marks too" {
  tab = open_game()
  tab.type("Next word", "pumpkin")
  wait(100ms)

  // A beat's wave begins with a dash. The second P hinders from -18°, and K helps from 12°.
  expect row_has(tab, hinders_color, 105.0, 96.0) and row_has(tab, helps_color, 135.0, 53.0)
  expect row_has(tab, hinders_color, 113.0, 170.0) and row_has(tab, helps_color, 143.0, 170.0)
}

test "the prize is on the wave where she first gets to the branch, and nowhere after" {
  tab = open_game()
  tab.paste("Next word", "banana opera ")
  wait(100ms)
  expect wave_color(tab, 6.1, 36.0) == apple_color
  expect wave_color(tab, 4.1, 24.0) != apple_color and wave_color(tab, 8.1, 24.0) != apple_color
}

// The middle of the tile under this column, while the chart starts at the first beat.
fn tile_x(column: Int) -> F64 { 29.0 + 30.0 * F64(column) }

fn is_ink(color: TestColor) -> Bool { color.a > 180 and color.r + color.g + color.b < 500 }

// How far it is from the top of the ink to its bottom, on an upright line through a tile.
fn ink_height(tab: BrowserTab, x: F64) -> Int {
  inked =
    List.filled_by(16, row => 140 + row).filter(y => is_ink(tab.color_at(css("#chart"), x, F64(y))))
  (inked.last() else return 0) - inked[0] + 1
}

// In any font, a sign is narrow at the end that it points to. Reading stops at the first blank.
fn drawn_signs(tab: BrowserTab, first_column: Int) -> Text {
  var signs = ""
  loop {
    x = tile_x(first_column + signs.size)
    (left, right) = (ink_height(tab, x - 3.0), ink_height(tab, x + 2.0))
    if left == right { return signs }
    signs.add(if left < right { "<" } else { ">" })
  }
}

test "the signs are drawn the way that she has to lean, after what's queued and what's typed" {
  tab = open_game()
  wait(100ms)
  expect drawn_signs(tab, 0) == "><><><<><><"
  tab.paste("Next word", "cat em")
  wait(100ms)
  expect drawn_signs(tab, 5) == "<<><><"
}

test "a player who copies the drawn signs is helped, and a screen reader is told the same" {
  tab = open_game()
  choose(tab, "Midnight Oak")
  wait(100ms)
  signs = drawn_signs(tab, 0)
  spoken = signs.bytes.map(sign => if sign == '<' { "back" } else { "forward" }).join(", ")
  expect signs.size == 12 and spoken_signs(tab) == "Best next: {spoken}."
  tab.type("Next word", signs)
  expect forecast_shown(tab) == "12 of 12 would help. Ends at 51°."
}

test "each tile has its own letter, whether it's queued or typed" {
  tab = open_game()
  tab.paste("Next word", "tooth otto")
  wait(100ms)

  // T has ink in its middle, and O has a hole there.
  inked = [0, 1, 2, 3, 5, 6, 7, 8].map(column => {
    [-1.0, 0.0].any(aside => is_ink(tab.color_at(css("#chart"), tile_x(column) + aside, 147.0)))
  })

  expect inked == [true, false, false, true, false, true, true, false]
}

test "where there's no safe way, the chart says so in place of the signs" {
  tab = open_game()
  choose(tab, "Autumn Orchard")
  tab.paste("Next word", "afternoon airmail carrots")
  expect spoken_signs(tab) == "No safe way from here."
  tab.press_in("Next word", "enter")
  expect spoken_signs(tab) == "No safe way from here."
  expect tab.texts(css(".feedback p"))
    == ["", "She has no safe way from here, so take back a word."]
  tab.click("Take back")
  expect spoken_signs(tab).starts_with("Best next: ")
}

test "the warning is drawn in red after the last letter, with room for it on a small phone" {
  tab = open_game()
  choose(tab, "Autumn Orchard")
  tab.resize(320, 640)
  tab.paste("Next word", "afternoon airmail carrots")
  wait(2s)

  // The last letter's column ends 141 pixels from the left, and the chart is 302 wide.
  expect row_has(tab, hinders_color, 144.0, 130.0) and row_has(tab, hinders_color, 240.0, 130.0)
  tab.type("Next word", "carrot")
  wait(2s)
  expect not row_has(tab, hinders_color, 240.0, 130.0)
}

test "there are no signs after what's too high for her, until it's cleared" {
  tab = open_game()
  tab.paste("Next word", "banana tomato ")
  before = spoken_signs(tab)
  expect before.starts_with("Best next: ")

  // BABOON ends low enough, but goes too high on the way.
  tab.type("Next word", each("baboon", "lemon"))
  expect forecast_shown(tab) == "That's too high for her."
  expect spoken_signs(tab) == "That's too high for her."
  tab.click("Clear")
  expect spoken_signs(tab) == before
  tab.hover(option("LEMON"))
  expect spoken_signs(tab) == "That's too high for her."
}

test "what's too long to be a word has no tiles and no signs" {
  tab = open_game()
  tab.paste("Next word", "cat neighborhood")
  wait(100ms)
  expect spoken_signs(tab).starts_with("Best next: ") and drawn_signs(tab, 15) != ""
  tab.press_in("Next word", "s")
  wait(100ms)
  expect spoken_signs(tab) == "That's too long to be one of her words."
  for column in 0..20 {
    expect (tab.color_at(css("#chart"), tile_x(column), 137.0).a > 0) == (column < 3)
  }
}
