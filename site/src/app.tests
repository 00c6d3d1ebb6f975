import test_tabs { css, wait }
import ./helpers {
  choose, enter, forecast_shown, goals_done, height, letter_now, marks, notice, open_game, queued,
  queued_words, wait_beats,
}

with test_tabs

test "she performs a word at one letter a beat, and each is marked as she finishes it" {
  tab = open_game()
  enter(tab, "moon")
  expect queued(tab) == ["MOON"] and tab.value("Next word") == "" and height(tab) == "0°"
  wait_beats(2)
  expect queued(tab) == ["MOON, M helps, O helps"] and height(tab) == "12°"
  wait(600ms)
  expect tab.texts(css(".tile.helps")) == ["M", "O"] and tab.texts(css(".tile.hinders")) == ["O"]
  expect letter_now(tab) == "N" and height(tab) == "6°"
}

test "the letter that takes the balloon helps, in the forecast and in the queue" {
  tab = open_game()
  choose(tab, "Village Green")
  tab.paste("Next word", "outdoors moonbeam")
  expect forecast_shown(tab) == "4 of 8 would help. Reaches the balloon. Ends at 45.3°."
  tab.press_in("Next word", "enter")
  wait_beats(16)
  expect marks(tab)[1] == "✕✓✕✓✕✓✓✕"
}

test "vowels and consonants have their own colors, in the queue and in the list" {
  tab = open_game()
  tab.paste("Next word", "youth eighty")
  expect tab.texts(css(".tile.back")) == ["O", "U"]
  expect tab.texts(css(".tile.forward")) == ["Y", "T", "H"]
  expect tab.texts(css(".words .back")) == ["E", "I"]
  expect tab.texts(css(".words .forward")) == ["G", "H", "T", "Y"]
}

test "the goals are ticked off in turn" {
  tab = open_game()
  expect tab.texts(css(".goals li"))
    == ["Reach the apple at 36°", "Step off: end a word at 6° or less"]
  tab.paste("Next word", "banana opera ")
  wait_beats(5)
  expect goals_done(tab) == 0
  wait(600ms)
  expect tab.texts(css(".goals .current")) == ["Step off: end a word at 6° or less"]
  expect goals_done(tab) == 1 and height(tab) == "36°"
  wait_beats(5)
  expect goals_done(tab) == 2 and height(tab) == "6°"
}

test "a slow typist gets the same ride as a quick one" {
  tab = open_game()
  enter(tab, "cat")
  wait(each(0ms, 700ms, 5s))
  enter(tab, "emu")
  wait_beats(6)
  expect queued(tab) == ["CAT, C helps, A helps, T helps", "EMU, E helps, M helps, U helps"]
  expect height(tab) == "36°"
}

test "a hidden tab skips no letters" {
  tab = open_game()
  enter(tab, "banana")
  wait_beats(1)
  tab.hide()
  wait(1m)
  tab.show()
  wait(100ms)
  expect tab.count(css(".tile.helps")) == 2
}

test "taking back a word puts her where it began, and starting over stops her" {
  tab = open_game()
  expect tab.is_disabled("Take back") and tab.is_disabled("Start over")
  tab.paste("Next word", "cat emu ")
  wait_beats(5)
  expect tab.texts(css(".queue h2")) == ["2 words Par 2"]
  tab.click("Take back")
  expect queued_words(tab) == ["CAT"] and height(tab) == "18°"
  enter(tab, "emu")
  wait_beats(1)
  expect height(tab) == "24°"
  tab.click("Start over")
  wait_beats(1)
  expect queued(tab).is_empty() and height(tab) == "0°"
}

test "the page fits a small phone, even with a long word in the queue" {
  tab = open_game()
  tab.resize(320, 640)
  enter(tab, "neighborhood")
  tab.type("Next word", "<")
  expect queued(tab).size == 1 and not tab.overflows_horizontally(css("html"))
  expect not tab.overflows_horizontally(css(".queue"))
    and not tab.overflows_horizontally(css(".desk"))
}

test "the page fits a small phone when the field is full of the widest letter" {
  tab = open_game()
  tab.resize(320, 640)
  enter(tab, "w".repeat(30))
  expect notice(tab) == "{"W".repeat(24)} isn't in her list."
  expect not tab.overflows_horizontally(css("html, .desk, .feedback, .notice"))
}

test "the sound stays off once it has been turned off" {
  tab = open_game()
  expect tab.attribute("Sound", "aria-pressed") == "true"
  tab.click("Sound")
  tab.reload()
  expect tab.attribute("Sound", "aria-pressed") == "false"
}

test "clicking and typing at random breaks nothing" {
  set_time_limit(120s)
  open_game().run_random_steps(120)
}
