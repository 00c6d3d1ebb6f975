import test_tabs { css, role }
import ./helpers { choose, enter, notice, open_game, queued_words }

with test_tabs

test "changing playground leaves the search and the refusal behind" {
  tab = open_game()
  enter(tab, "pumpk")
  expect tab.value("Next word") == "PUMPK" and notice(tab) == "PUMPK isn't in her list."
  choose(tab, "Seaside")
  expect tab.value("Next word") == ""
  expect notice(tab) == ""
  expect tab.texts(role(:option))[0] == "LOLLIPOPS" and tab.count(css(".forecast")) == 0
}

test "changing playground leaves behind the word that was being tried out" {
  tab = open_game()
  tab.press("down")
  expect tab.texts(css(".forecast")) == ["6 of 6 would help. Reaches the apple. Ends at 36°."]
  choose(tab, "Seaside")
  expect tab.count(css(".forecast")) == 0
}

test "taking back clears the refusal, and starting over clears the search too" {
  tab = open_game()
  tab.paste("Next word", "cat emu emu ")
  expect notice(tab) == "EMU has been used, and words can't be repeated."
  tab.click("Take back")
  expect notice(tab) == "" and tab.value("Next word") == "EMU"
  enter(tab, "cat")
  expect notice(tab) == "CAT has been used, and words can't be repeated."
  tab.click("Start over")
  expect notice(tab) == "" and tab.value("Next word") == ""
}

test "once the queued words will finish the ride, she takes no more" {
  tab = open_game()
  tab.paste("Next word", "banana opera ")
  expect tab.is_visible("That will do it. She'll step off when she gets to the end.")
  enter(tab, "cat")
  expect notice(tab) == "She has all the words she needs."
  expect queued_words(tab) == ["BANANA", "OPERA"]
}
