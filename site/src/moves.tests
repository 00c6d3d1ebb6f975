import test_tabs
import ./helpers {
  choose, enter, forecast_shown, listed, notice, on_arrows, open_game, option, queued_words,
  search_in, wait_beats,
}

with test_tabs

test "a refused word stays in the field, with the reason" {
  tab = open_game()
  enter(tab, "bananarama")
  expect notice(tab) == "BANANARAMA isn't in her list." and tab.value("Next word") == "BANANARAMA"
  enter(tab, "banana")
  expect notice(tab) == ""
  enter(tab, "banana")
  expect notice(tab) == "BANANA has been used, and words can't be repeated."
  tab.type("Next word", "")
  tab.paste("Next word", "tomato lemon cat ")
  expect notice(tab) == "LEMON would take her past 90°, and the ropes would go slack."
  expect queued_words(tab) == ["BANANA", "TOMATO"] and tab.value("Next word") == "LEMON"
}

test "once the queued words will finish the ride, she takes no more" {
  tab = open_game()
  tab.paste("Next word", "banana opera ")
  expect tab.is_visible("That will do it. She'll step off when she gets to the end.")
  enter(tab, "cat")
  expect notice(tab) == "She has all the words she needs."
  expect queued_words(tab) == ["BANANA", "OPERA"]
}

test "changing playground leaves the search and the refusal behind" {
  tab = open_game()
  enter(tab, "pumpk")
  expect tab.value("Next word") == "PUMPK" and notice(tab) == "PUMPK isn't in her list."
  choose(tab, "Seaside")
  expect tab.value("Next word") == ""
  expect notice(tab) == ""
  expect listed(tab)[0] == "LOLLIPOPS" and forecast_shown(tab) == ""
}

test "taking back clears the refusal, and starting over clears the search too" {
  tab = open_game()
  tab.paste("Next word", "cat emu emu ")
  expect notice(tab) == "EMU has been used, and words can't be repeated."
  tab.click("Take back")
  expect notice(tab) == "" and tab.value("Next word") == "EMU"
  enter(tab, "cat")
  expect notice(tab) == "CAT has been used, and words can't be repeated."
  tab.click("Start over")
  expect notice(tab) == "" and tab.value("Next word") == ""
}

test "a refusal goes at the next move, even one that changes nothing" {
  tab = search_in("Back Garden", "banana cat animal moon pumpk ")
  expect notice(tab) == "PUMPK isn't in her list."
  match each("a digit", "an arrow", "the pointer", "a refused removal") {
    "a digit" => tab.press_in("Next word", "4")
    "an arrow" => tab.press_in("Next word", "down")
    "the pointer" => tab.hover(option("PUMPKIN"))
    else => tab.click("Remove CAT")
  }

  expect notice(tab) == "" and tab.value("Next word") == "PUMPK" and queued_words(tab).size == 4
}

test "a refusal stays through what isn't a move" {
  tab = search_in("Back Garden", "banana tomato ")
  tab.click(option("LEMON"))
  for key in ["enter", "escape", "ctrl+z", "ctrl+y"] { tab.press_in("Next word", key) }

  // A used word can't be tried out.
  tab.hover(option("BANANA"))
  tab.click("Hint")
  wait_beats(12)
  expect notice(tab) == "LEMON would take her past 90°, and the ropes would go slack."
}

test "a refusal goes when the pointer takes over the word that the arrows were on" {
  tab = search_in("Back Garden", "pumpk")
  for key in ["down", "space"] { tab.press_in("Next word", key) }
  expect notice(tab) == "PUMPK isn't in her list."
  tab.hover(option("PUMPKIN"))
  expect notice(tab) == ""
}

test "a pasted word's refusal stays, wherever the arrows were" {
  tab = search_in("Back Garden", "pump")
  for _ in 0..2 { tab.press_in("Next word", "down") }
  word = each("CATC", "PUMPI")
  tab.type("Next word", "{word} ")
  expect notice(tab) == "{word} isn't in her list." and on_arrows(tab).is_empty()
}
