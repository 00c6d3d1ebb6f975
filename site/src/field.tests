import random
import test_tabs { BrowserTab, css }
import ./helpers {
  choose, enter, forecast_shown, has_result, height, listed, notice, open_game, option, queued,
  queued_words, search_in, sentence, stars_shown, starting_like, title, wait_beats,
}

with test_tabs

test "what can't be in a word isn't kept, and an empty field queues nothing" {
  tab = open_game()
  tab.type("Next word", "c4t!")
  expect tab.value("Next word") == "CT"
  enter(tab, " ")
  expect queued(tab).is_empty() and notice(tab) == ""
}

test "typing goes to the field from anywhere" {
  tab = open_game()
  choose(tab, "Seaside")
  for key in ["s", "e", "a", "space"] { tab.press(key) }
  expect queued_words(tab) == ["SEA"]
}

test "a sign goes to the field from a button, but a shortcut or a digit doesn't" {
  tab = open_game()
  tab.focus("Hint")
  for key in ["ctrl+b", "4"] { tab.press(key) }
  expect tab.value("Next word") == "" and tab.is_focused("Hint")
  tab.press(",")
  expect tab.value("Next word") == "<" and tab.is_focused("Next word")
}

test "Backspace in an empty field takes back a word, but not by being held down" {
  tab = open_game()
  tab.paste("Next word", "cat emu o")
  tab.key_down("backspace")
  tab.key_repeat("backspace")
  tab.key_up("backspace")
  expect tab.value("Next word") == "" and queued_words(tab) == ["CAT", "EMU"]
  tab.press("backspace")
  expect queued_words(tab) == ["CAT"]
}

test "Space queues the whole word after a slip has been mended in the middle of it" {
  tab = open_game()
  tab.type("Next word", "suflower")
  for _ in 0..6 { tab.press("left") }
  tab.press("n")
  expect tab.value("Next word") == "SUNFLOWER"
  tab.press("space")
  expect queued_words(tab) == ["SUNFLOWER"] and tab.value("Next word") == ""
}

// Types the text, moves the caret back, and presses the key. Returns the words that are queued,
// what's left in the field, and the refusal.
fn after_key(tab: BrowserTab, typed: Str, lefts: Int, key: Str) -> (List<Text>, Text, Text) {
  if not tab.is_disabled("Start over") { tab.click("Start over") }
  tab.type("Next word", typed)
  for _ in 0..lefts { tab.press("left") }
  tab.press(key)
  (queued_words(tab), tab.value("Next word"), notice(tab))
}

test "Space does to what's typed just what Enter does, wherever the caret is" {
  set_time_limit(120s)
  tab = open_game()

  // These are a word of two words, a word that isn't, no word at all, a rhythm, nothing, and a word
  // with a letter too many.
  for typed in ["CATNAP", "EMU", "CATZ", "A<>", "", "NEIGHBORHOODS"] {
    expected = after_key(tab, typed, 0, "enter")
    for lefts in 0..=typed.size { expect after_key(tab, typed, lefts, "space") == expected }
  }
}

test "a word of thirteen letters is refused, and can be mended" {
  tab = open_game()
  choose(tab, "Autumn Orchard")
  enter(tab, "thunderstorms")
  expect queued_words(tab).is_empty() and tab.value("Next word") == "THUNDERSTORMS"
  expect notice(tab) == "THUNDERSTORMS isn't in her list."
  tab.press("backspace")
  tab.press("enter")
  wait_beats(12)
  expect queued_words(tab) == ["THUNDERSTORM"] and height(tab) == "43.9°"
}

test "pasting stops at a word that's too long" {
  tab = open_game()
  tab.paste("Next word", "banana neighborhoods animal ")
  expect queued_words(tab) == ["BANANA"] and tab.value("Next word") == "NEIGHBORHOODS"
}

test "more than twelve letters or signs match nothing, and get no forecast" {
  tab = open_game()
  tab.type("Next word", each("neighborhood", "><<>>><>><<>"))
  expect starting_like(tab) == ["NEIGHBORHOOD"] and forecast_shown(tab) != ""
  tab.hover(option("NEIGHBORHOOD"))
  tab.click("> any consonant")
  expect tab.value("Next word").size == 13 and listed(tab).is_empty()
  expect tab.texts(css(".feedback p")) == ["", "Her longest words have twelve letters."]
  tab.press_in("Next word", "backspace")
  expect starting_like(tab) == ["NEIGHBORHOOD"] and forecast_shown(tab) != ""
}

test "Enter, Space and Queue all refuse a word that's too long, and leave it in the field" {
  tab = open_game()
  word = each("NEIGHBORHOODS", "NEIGHBORHOODTHUNDERSTORM")
  tab.type("Next word", word)
  tab.press("down")
  match each("enter", "space", "Queue") {
    "Queue" => tab.click("Queue")
    key => tab.press(key)
  }

  expect queued_words(tab).is_empty() and tab.value("Next word") == word
  expect tab.texts(css(".feedback p"))
    == ["{word} isn't in her list.", "Her longest words have twelve letters."]
}

test "what was typed outlasts her stepping off, and isn't added to, but Try again empties it" {
  tab = search_in("Back Garden", "banana animal ")
  wait_beats(2)
  for key in ["c", "a", "t"] { tab.press_in("Next word", key) }
  wait_beats(10)
  expect has_result(tab)
  tab.press("s")
  if each(true, false) {
    tab.click("Take back")
    expect queued_words(tab) == ["BANANA"] and tab.value("Next word") == "CAT"
  } else {
    tab.click("Try again")
    expect tab.value("Next word") == "" and tab.is_focused("Next word")
    tab.press("ctrl+z")
    expect tab.value("Next word") == ""
  }

  expect stars_shown(tab, :garden) == "★★★"
}

// Presses the key so many times, and gives what the field holds after each.
fn texts_after(tab: BrowserTab, key: Str, count: Size) -> List<Text> {
  List.filled_by(count, _ => {
    tab.press(key)
    tab.value("Next word")
  })
}

test "Undo takes letters off and Redo puts them back, in either case, as far as a queued word" {
  tab = open_game()
  typed = each("cat moo", "CAT MOO")
  for at in 0..typed.size {
    tab.press(if typed[at] == ' ' { "space" } else { typed[at..at + 1] })
  }

  expect queued_words(tab) == ["CAT"] and tab.value("Next word") == "MOO"
  expect texts_after(tab, "ctrl+z", 3) == ["MO", "M", ""]
  expect texts_after(tab, "ctrl+shift+z", 3) == ["M", "MO", "MOO"]
  expect texts_after(tab, "ctrl+z", 8) == ["MO", "M", "", "", "", "", "", ""]
  expect texts_after(tab, "ctrl+shift+z", 8)
    == ["M", "MO", "MOO", "MOO", "MOO", "MOO", "MOO", "MOO"]
  expect queued_words(tab) == ["CAT"]
}

test "Command+Z undoes the letter that was refused, and Redo doesn't bring the refusal back" {
  tab = open_game()
  for key in ["C", "A", "T", "Z", "enter"] { tab.press(key) }
  expect notice(tab) == "CATZ isn't in her list."
  tab.press("meta+z")
  expect tab.value("Next word") == "CAT" and notice(tab) == ""
  expect sentence(tab) == "3 of 3 would help. Ends at 18°."
  tab.press("meta+shift+z")
  expect tab.value("Next word") == "CATZ" and notice(tab) == "" and queued_words(tab).is_empty()
}

test "Undo and Redo leave the caret where they changed the text" {
  tab = search_in("Back Garden", "sufl")
  for key in ["left", "left", "n", "ctrl+z", "x"] { tab.press_in("Next word", key) }
  expect tab.value("Next word") == "SUXFL"
  for key in ["end", "ctrl+z", "ctrl+y", "y"] { tab.press(key) }
  expect tab.value("Next word") == "SUXYFL"
}

expect up_to_change("SUFL", "SUNFL") == "SUN" and up_to_change("SUNFL", "SUFL") == "SU"
expect up_to_change("MO", "MOO") == "MOO" and up_to_change("MOO", "MO") == "MO"
expect up_to_change("", "CAT") == "CAT" and up_to_change("CAT", "") == ""

// Takes one of the steps that can change the field. Returns true if it's one that Undo stops at.
fn edit_at_random(tab: BrowserTab, edit dice: random.Rng) -> Bool {
  count = queued_words(tab).size
  keys = ["a", "B", "c", "D", ",", ">", "4", "left", "backspace", "space"]
  match dice.below(20) {
    0..=1 => tab.click(["Her signs", "< any vowel"][dice.below(2)])
    2..=3 => if not tab.is_disabled("Clear") { tab.click("Clear") }
    4..=5 => tab.paste("Next word", ["e-mu", "moon ", "noon c"][dice.below(3)])
    6 => for key in ["down", "enter"] { tab.press(key) }
    7 => {
      choose(tab, if title(tab) == "Seaside" { "Riverbank" } else { "Seaside" })
      return true
    }
    8 => if count > 0 {
      tab.click("Start over")
      return true
    }
    else => tab.press(keys[dice.below(keys.size)])
  }

  queued_words(tab).size > count
}

test "whatever was done to the field, Undo and Redo go through just what it has held" {
  set_time_limit(120s)
  tab = search_in("Seaside", "")
  var dice = random.new(each(1, 2)), held: List<Text> = [""], at = 0
  for _ in 0..150 {
    tab.focus("Next word")
    roll = dice.below(10)
    if roll < 5 {
      if edit_at_random(tab, edit dice) { (held, at) = ([""], 0) }
      if tab.value("Next word") != held[at] {
        held = held[..=at] + [tab.value("Next word")]
        at += 1
      }
    } else {
      before = queued_words(tab)
      tab.press(if roll < 8 { "ctrl+z" } else { "ctrl+shift+z" })
      at = if roll < 8 { max(at - 1, 0) } else { min(at + 1, held.size - 1) }
      expect tab.value("Next word") == held[at] and queued_words(tab) == before
    }
  }
}
