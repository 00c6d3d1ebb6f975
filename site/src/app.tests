import test_tabs { css, wait }
import ./helpers {
  choose, enter, forecast_shown, goals_done, height, letter_now, marks, notice, open_game, queued,
  sentence, stars_shown, title, wait_beats,
}

with test_tabs

test "the first playground is won just as README.md shows" {
  tab = open_game()
  expect title(tab) == "Back Garden" and tab.is_focused("Next word")
  tab.type("Next word", "banana")
  expect sentence(tab) == "6 of 6 would help. Reaches the apple. Ends at 36°."
  tab.press("enter")
  wait_beats(6)
  expect marks(tab) == ["✓✓✓✓✓✓"] and goals_done(tab) == 1
  tab.type("Next word", "tomato")
  expect sentence(tab) == "0 of 6 would help. Ends at 72°."
  tab.click("Clear")
  tab.type("Next word", "animal")
  expect sentence(tab) == "6 of 6 would help. Steps off at 0°."
  tab.press("enter")
  wait_beats(6)
  expect tab.is_visible("Right on par!") and stars_shown(tab, :garden) == "★★★"
  expect tab.is_visible("She got the apple and stepped off in 2 words.")
  tab.click("Next playground")
  expect title(tab) == "School Yard"
}

test "she performs a word at one letter a beat, and each is marked as she finishes it" {
  tab = open_game()
  enter(tab, "moon")
  expect queued(tab) == ["MOON"] and tab.value("Next word") == "" and height(tab) == "0°"
  wait_beats(2)
  expect queued(tab) == ["MOON, M helps, O helps"] and height(tab) == "12°"
  wait(600ms)
  expect tab.texts(css(".tile.helps")) == ["M", "O"] and tab.texts(css(".tile.hinders")) == ["O"]
  expect letter_now(tab) == "N" and height(tab) == "6°"
}

test "the letter that takes the balloon helps, in the forecast and in the queue" {
  tab = open_game()
  choose(tab, "Village Green")
  tab.paste("Next word", "outdoors moonbeam")
  expect forecast_shown(tab) == "4 of 8 would help. Reaches the balloon. Ends at 45.3°."
  tab.press_in("Next word", "enter")
  wait_beats(16)
  expect marks(tab)[1] == "✕✓✕✓✕✓✓✕"
}

test "vowels and consonants have their own colors, in the queue and in the list" {
  tab = open_game()
  tab.paste("Next word", "youth eighty")
  expect tab.texts(css(".tile.back")) == ["O", "U"]
  expect tab.texts(css(".tile.forward")) == ["Y", "T", "H"]
  expect tab.texts(css(".words .back")) == ["E", "I"]
  expect tab.texts(css(".words .forward")) == ["G", "H", "T", "Y"]
}

test "the page fits a small phone, even with a long word in the queue" {
  tab = open_game()
  tab.resize(320, 640)
  enter(tab, "neighborhood")
  tab.type("Next word", "<")
  expect queued(tab).size == 1 and not tab.overflows_horizontally(css("html"))
  expect not tab.overflows_horizontally(css(".queue"))
    and not tab.overflows_horizontally(css(".desk"))
}

test "the page fits a small phone when the field is full of the widest letter" {
  tab = open_game()
  tab.resize(320, 640)
  enter(tab, "w".repeat(30))
  expect notice(tab) == "{"W".repeat(24)} isn't in her list."
  expect not tab.overflows_horizontally(css("html, .desk, .feedback, .notice"))
}

test "clicking and typing at random breaks nothing" {
  set_time_limit(120s)
  open_game().run_random_steps(120)
}
