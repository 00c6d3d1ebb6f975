import test_tabs { css, role }
import ./helpers { choose, enter, open_game, search_in }

with test_tabs

test "a hint gives away one word at a time" {
  tab = open_game()
  tab.click("Hint")
  expect tab.texts(css(".advice p")) == ["One way to make par begins BANANA."]
  enter(tab, "banana")
  expect tab.has_text(css(".advice p"), "A short swing")
  tab.click("Hint")
  expect tab.texts(css(".advice p")) == ["One way to make par begins BANANA, ANIMAL."]
}

test "a hint in one playground doesn't give away the next" {
  tab = open_game()
  tab.click("Hint")
  choose(tab, "School Yard")
  expect tab.has_text(css(".advice p"), "This one waltzes.")
}

test "the instructions open and close, and keys pressed in them don't reach the field" {
  tab = open_game()
  tab.click("Help")
  expect tab.is_visible(role(:dialog, "How to play"))
  tab.press("a")
  tab.press("escape")
  expect not tab.is_visible(role(:dialog, "How to play")) and tab.value("Next word") == ""
}

test "the instructions say that the letter that wins the prize helps" {
  tab = open_game()
  tab.click("Help")
  expect tab.has_text(role(:dialog), "But the letter that wins the prize always helps.")
}

test "the instructions explain outcomes, rows, near fits and Her signs" {
  tab = open_game()
  tab.click("Help")
  for phrase in ["if you queued it next", "one row for each rhythm", "Near fits", "Her signs"] {
    expect tab.has_text(role(:dialog), phrase)
  }
}

test "the instructions explain removing a word" {
  tab = open_game()
  tab.click("Help")
  expect tab.has_text(role(:dialog), "The bin beside a queued word removes just that word.")
}

test "a hint goes away when Hint is pressed again, or when a word is removed" {
  tab = search_in("School Yard", "fantastic pencil ")
  hint = "One way to make par begins FANTASTIC, SPAGHETTI."
  own = "This one waltzes. A vowel on every third beat is FANTASTIC."
  for (button, shown) in [("Hint", hint), ("Hint", own), ("Hint", hint), ("Remove PENCIL", own)] {
    tab.click(button)
    expect tab.texts(css(".advice p")) == [shown]
  }
}
