import test_tabs { css, open_blank_tab, wait }
import ./helpers {
  enter, goals_done, has_result, height, letter_now, marks, notice, outcomes, queued, queued_words,
  search_in, stars_shown, title, wait_beats,
}

with test_tabs

test "removing a word that she hasn't started leaves her undisturbed" {
  tab = search_in("Back Garden", "banana moon apple ")
  wait_beats(2)
  tab.click("Remove MOON")
  expect letter_now(tab) == "N" and marks(tab) == ["✓✓", ""]
  expect queued_words(tab) == ["BANANA", "APPLE"]
  expect tab.texts(css(".queue h2")) == ["2 words Par 2"] and outcomes(tab, ["MOON"]) == ["18°"]
  wait(600ms * 8)
  expect letter_now(tab) == "E"
  wait(600ms)
  expect letter_now(tab) == "" and height(tab) == "18°" and marks(tab)[1] == "✓✓✕✓✓"
  enter(tab, "moon")
  expect queued_words(tab) == ["BANANA", "APPLE", "MOON"]
}

test "removing a word that she has performed sends her back, and the later marks come afresh" {
  tab = search_in("Back Garden", "banana cat tomato ")
  wait_beats(15)
  expect height(tab) == "18°" and marks(tab)[2] == "✓✓✓✓✓✓"
  tab.click("Remove CAT")
  expect height(tab) == "36°" and goals_done(tab) == 1 and marks(tab) == ["✓✓✓✓✓✓", ""]
  expect outcomes(tab, ["CAT"]) == ["90°"]
  tab.click("Her signs")
  expect tab.value("Next word") == "<><><><><><"
  wait_beats(6)
  expect marks(tab) == ["✓✓✓✓✓✓", "✕✕✕✕✕✕"] and height(tab) == "72°" and letter_now(tab) == ""
}

test "removing the word that won the prize puts the prize back" {
  tab = search_in("School Yard", "gnu fantastic pencil ")
  wait_beats(18)
  expect goals_done(tab) == 1 and height(tab) == "63.5°"
  tab.click("Remove FANTASTIC")
  expect goals_done(tab) == 0 and height(tab) == "13.9°"
  wait_beats(6)
  expect marks(tab)[1] == "✓✕✕✓✓✕" and height(tab) == "24°" and goals_done(tab) == 0
}

test "removing a word after she has stepped off can better the score, once she steps off again" {
  tab = search_in("Back Garden", "banana moon animal ")
  wait_beats(16)
  expect stars_shown(tab, :garden) == "★★☆" and tab.is_visible("1 over par")
  tab.click("Remove MOON")
  expect height(tab) == "36°" and not has_result(tab)
  wait_beats(5)
  expect stars_shown(tab, :garden) == "★★☆"
  wait(600ms)
  expect tab.is_visible("She got the apple and stepped off in 2 words.")
  expect stars_shown(tab, :garden) == "★★★"
}

test "removing a word costs no score, and the ride comes back after a reload" {
  tab = search_in("Back Garden", "banana animal ")
  wait_beats(12)
  expect stars_shown(tab, :garden) == "★★★"
  tab.click("Remove BANANA")
  expect height(tab) == "0°" and letter_now(tab) == "A" and marks(tab) == [""]
  wait_beats(6)
  expect height(tab) == "36°" and goals_done(tab) == 0

  tab.reload()
  expect title(tab) == "Back Garden" and queued_words(tab) == ["ANIMAL"] and height(tab) == "36°"
  expect stars_shown(tab, :garden) == "★★★"
  tab.press_in("Remove ANIMAL", "enter")
  expect queued(tab).is_empty() and tab.is_focused("Next word")
}

test "removing the word that she's on keeps what's typed, and is saved at once" {
  tab = search_in("Riverbank", "springboard cat courteous >><")
  wait_beats(12)
  expect letter_now(tab) == "A"
  tab.press_in("Remove CAT", each("enter", "space"))
  expect height(tab) == "35.1°" and tab.value("Next word") == ">><"
  expect tab.is_focused("Remove COURTEOUS")

  tab.reload()
  expect queued_words(tab) == ["SPRINGBOARD", "COURTEOUS"]
  expect letter_now(tab) == "C" and marks(tab)[1] == "" and height(tab) == "35.1°"
  wait_beats(9)
  expect goals_done(tab) == 1 and height(tab) == "63.1°" and letter_now(tab) == ""
}

test "removing the last word is the same as Take back" {
  tab = search_in("Back Garden", "cat emu zzz ")
  wait_beats(4)
  expect notice(tab) == "ZZZ isn't in her list."
  tab.click(each("Take back", "Remove EMU"))
  expect marks(tab) == ["✓✓✓"] and height(tab) == "18°" and letter_now(tab) == ""
  expect notice(tab) == "" and tab.value("Next word") == "ZZZ"
  expect tab.stored(:local, "pumping-the-swing-ride-garden") == `{"words":["CAT"],"words_done":1}`
}

test "a removal that would cost another word changes nothing, and says why" {
  (typed, reason) = each(
    ("banana cat tomato lemon ", "LEMON would then take her past 90°."),
    ("banana cat animal moon ", "she'd then step off after ANIMAL, with words still to come."),
  )
  tab = search_in("Back Garden", typed)
  wait_beats(10)
  before = (queued(tab), height(tab), tab.stored(:local, "pumping-the-swing-ride-garden"))
  tab.press_in("Remove CAT", "enter")
  expect tab.is_visible("CAT can't be removed: {reason}") and tab.is_focused("Remove CAT")
  expect (queued(tab), height(tab), tab.stored(:local, "pumping-the-swing-ride-garden")) == before

  tab.click("Take back")
  tab.click("Remove CAT")
  expect queued_words(tab).size == 2
}

test "the reason for a refusal shows after she has stepped off too" {
  tab = search_in("Back Garden", "banana cat lemon opera ")
  wait_beats(19)
  expect has_result(tab)
  tab.click("Remove CAT")
  expect tab.count(css("[data-kind=warning]"), showing: "CAT can't be removed") == 1
  expect has_result(tab)
}

test "the keyboard's focus goes to the next word's button, or the previous one's, or the field" {
  tab = search_in("Back Garden", "cat moon emu owl ")
  tab.focus("Remove CAT")
  tab.press("tab")
  for next in ["Remove EMU", "Remove OWL", "Remove CAT", "Next word"] {
    tab.press("enter")
    expect tab.is_focused(next)
  }

  expect queued(tab).is_empty()
}

test "Enter held down removes one word, and doesn't queue what's typed" {
  (typed, left) = each(("cat emu owl moon", 2), ("cat moon", 0))
  tab = search_in("Back Garden", typed)
  tab.focus("Remove CAT")
  tab.key_down("enter")
  for _ in 0..3 { tab.key_repeat("enter") }
  tab.key_up("enter")
  expect queued(tab).size == left and tab.value("Next word") == "MOON"
}

test "a double click removes one word, and the next Enter removes none" {
  tab = search_in("Back Garden", "cat emu owl ")
  tab.double_click("Remove CAT")
  tab.press("enter")
  expect queued_words(tab) == ["EMU", "OWL"]
  tab.press("a")
  expect tab.value("Next word") == "A"
}

test "a tap removes a word, and leaves the field without the focus" {
  tab = open_blank_tab()
  tab.add_touch_screen()
  tab.visit("/")
  tab.paste("Next word", "cat ")
  tab.tap("Next word")
  expect tab.is_focused("Next word")
  tab.tap("Remove CAT")
  expect queued(tab).is_empty() and not tab.is_focused("Next word")
}

test "on a small phone, a longest word and its button can be seen whole" {
  tab = search_in("School Yard", "thunderstorm ")
  tab.resize(320, 568)
  wait_beats(12)
  expect not tab.overflows_horizontally(css("html, .queue, .queue li, .tile"))
  (panel, button) = (tab.bounding_box(css(".queue")), tab.bounding_box("Remove THUNDERSTORM"))
  boxes = tab.bounding_boxes(css(".tile")) + [button]
  expect boxes.size == 13 and button.width >= 24.0 and button.height >= 24.0
  expect panel.x <= boxes[0].x and button.x + button.width <= panel.x + panel.width
  for at in 1..boxes.size { expect boxes[at - 1].x + boxes[at - 1].width <= boxes[at].x }
}
