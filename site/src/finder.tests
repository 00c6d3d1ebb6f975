import test_tabs { css, open_blank_tab }
import ./helpers {
  enter, goals_done, headings, height, lines, listed, notice, open_game, option, outcomes,
  queued_words, search_in, sentence, starting_like, wait_beats,
}

with test_tabs

test "the rhythm keys find words by their pattern" {
  tab = open_game()
  tab.click("> any consonant")
  for _ in 0..5 { tab.click("< any vowel") }
  expect tab.value("Next word") == "><<<<<" and starting_like(tab) == ["QUEUEING"]
  tab.click("Queue")
  expect notice(tab) == "That's a rhythm. Pick a word below that has it."
  tab.click("< any vowel")
  expect headings(tab)[0] == "No word in her list starts like that"
    and starting_like(tab).is_empty()
  tab.click("Clear")
  expect listed(tab).size == 12
}

test "Her signs replaces what's typed with the signs after the queued words" {
  tab = search_in("Riverbank", "springboard cat")
  tab.press_in("Next word", "down")
  tab.click("Her signs")
  expect tab.value("Next word") == "><<>><<<<<<>" and queued_words(tab) == ["SPRINGBOARD"]
  expect tab.is_focused("Next word")
  expect headings(tab) == ["No word in her list starts like that", "Near fits: 59 rhythms"]
  expect lines(tab)[..3]
    == ["MOUNTAINEER 46.1°", "BOATHOUSE 49.8° 5 more", "COURTEOUS wins the feather, 63.1°"]
  expect lines(tab).size == 59
    and listed(tab)[58] == "STATUE"
    and tab.is_visible("1 more like STATUE")

  tab.click(option("COURTEOUS"))
  wait_beats(20)
  expect height(tab) == "63.1°" and goals_done(tab) == 1
}

test "no search button is alone on its line" {
  tab = open_blank_tab()
  if each(false, true) { tab.add_touch_screen() }
  tab.visit("/")
  for width in [320, 360, 390, 412, 440, 600, 1280] {
    tab.resize(width, 800)
    boxes = tab.bounding_boxes(css(".keys button"))
    expect boxes.size == 4 and boxes.all(box => boxes.count(other => other.y == box.y) >= 2)
    expect not tab.overflows_horizontally(css("html, .keys, .keys button"))
  }
}

test "a tap on Her signs leaves the field without the focus, which would bring up a keyboard" {
  tab = open_blank_tab()
  tab.add_touch_screen()
  tab.visit("/")
  if each(false, true) { tab.tap("Next word") }
  tab.tap("Her signs")
  expect tab.value("Next word") == "><><><<><><" and not tab.is_focused("Next word")
}

test "Her signs works whatever is in the field, even if the chart has no signs after that" {
  tab = search_in("Back Garden", "banana tomato ")
  tab.type("Next word", each("lemon", "neighborhoods"))
  tab.press_in("Next word", "enter")
  tab.click("Her signs")
  expect tab.value("Next word") == "<><><><><><" and notice(tab) == ""
  expect queued_words(tab) == ["BANANA", "TOMATO"]
}

test "Her signs is disabled once she has all her words" {
  tab = search_in("Back Garden", "banana ")
  expect not tab.is_disabled("Her signs")
  enter(tab, "animal")
  expect tab.is_disabled("Her signs")
}

test "Her signs is disabled while she has no safe way" {
  tab = search_in("Autumn Orchard", "afternoon airmail carrots ")
  expect tab.is_disabled("Her signs") and listed(tab)[0] == "AFTERNOON"
  expect outcomes(tab, listed(tab)) == ["used"] + List.filled(11, Text("too high"))
  tab.click("Take back")
  tab.click("Her signs")
  expect tab.value("Next word").size == 12 and queued_words(tab) == ["AFTERNOON", "AIRMAIL"]
}

test "a used word in the field is said to be used, before Enter is pressed" {
  tab = search_in("Back Garden", "cat cat")
  expect sentence(tab) == "CAT has been used, and words can't be repeated." and notice(tab) == ""
  expect listed(tab).join(" ")
    == "CAT CATCH CATNAP CATFISH CATNAPS CATEGORY CATAMARAN CATCHPHRASE CATERPILLAR"
  expect outcomes(tab, ["CAT", "CATCH", "CATNAP"]) == ["used", "0°", "18°"]
  expect tab.count(css(".line button")) == 0 and headings(tab) == ["9 words start like that"]
  for key in ["c", "h"] { tab.press_in("Next word", key) }
  expect sentence(tab) == "1 of 5 would help. Ends at 0°."
}

test "another word that's tried out has its forecast, and so has one that's taken back" {
  tab = search_in("Back Garden", "cat cat")
  tab.hover(option("CATCH"))
  expect sentence(tab) == "1 of 5 would help. Ends at 0°."
  tab.hover(option("CAT"))
  expect sentence(tab) == "CAT has been used, and words can't be repeated."
  tab.click("Take back")
  expect sentence(tab) == "3 of 3 would help. Ends at 18°."
}
