import test_tabs { BrowserTab, css, open_blank_tab, wait }
import ./helpers {
  choose, dismiss_warnings, enter, height, letter_now, marks, notice, open_game, queued_words,
  stars_shown, title, wait_beats,
}

with test_tabs

test "after a reload she takes up from the start of the word that she was on" {
  tab = open_game()
  choose(tab, "Midnight Oak")
  tab.paste("Next word", "queueing dragonfly screeching ")
  tab.click("Take back")
  wait_beats(11)
  expect letter_now(tab) == "G"
  first_marks = marks(tab)[0]

  tab.reload()
  expect title(tab) == "Midnight Oak" and queued_words(tab) == ["QUEUEING", "DRAGONFLY"]
  expect marks(tab) == [first_marks, ""] and first_marks.char_count() == 8
  expect letter_now(tab) == "D" and height(tab) == "31.4°"
  wait_beats(8)
  expect letter_now(tab) == "Y"
  wait(600ms)
  expect letter_now(tab) == "" and height(tab) == "54.6°"

  tab.click("Start over")
  tab.reload()
  expect title(tab) == "Back Garden"
  choose(tab, "Midnight Oak")
  expect queued_words(tab).is_empty()
}

test "a winning ride that was left behind outlasts a reload, and scores once she has stepped off" {
  tab = open_game()
  tab.paste("Next word", "banana animal ")
  wait_beats(3)
  choose(tab, "School Yard")
  enter(tab, "fantastic")
  wait_beats(9)

  tab.reload()
  expect title(tab) == "School Yard" and height(tab) == "41.6°" and marks(tab) == ["✓".repeat(9)]
  enter(tab, "fantastic")
  expect notice(tab) == "FANTASTIC has been used, and words can't be repeated."
  expect stars_shown(tab, :garden) == "☆☆☆"

  choose(tab, "Back Garden")
  expect letter_now(tab) == "B" and marks(tab) == ["", ""]
  wait_beats(11)
  expect stars_shown(tab, :garden) == "☆☆☆"
  wait(600ms)
  expect stars_shown(tab, :garden) == "★★★" and tab.is_visible("Right on par!")

  tab.reload()
  expect title(tab) == "School Yard" and queued_words(tab) == ["FANTASTIC"]
  expect tab.value("Next word") == ""
  choose(tab, "Back Garden")
  expect queued_words(tab).is_empty() and stars_shown(tab, :garden) == "★★★"
}

fn open_with_school_ride(saved: Str) -> BrowserTab {
  tab = open_blank_tab()
  tab.store(:local, "pumping-the-swing", `{"best":{"garden":["BANANA","ANIMAL"]}}`)
  tab.store(:local, "pumping-the-swing-ride-seaside", `{"words":["CORAL"],"words_done":1}`)
  tab.store(:local, "pumping-the-swing-ride-school", saved)
  tab.visit("/")
  tab.set_frame_rate(4)
  tab
}

test "a saved ride comes back as far as the first word that she'd refuse, and goes on from there" {
  tab = open_with_school_ride(`{"words":["FANTASTIC","FANTASTIC","PENCIL"],"words_done":0}`)
  expect title(tab) == "School Yard" and queued_words(tab) == ["FANTASTIC"]
  expect stars_shown(tab, :garden) == "★★★"
  wait_beats(10)
  tab.reload()
  expect marks(tab) == ["✓".repeat(9)]
}

test "a saved ride that can't be read costs no score and no other ride" {
  tab = open_with_school_ride(
    each("nonsense", `{"words":7}`, `{"words":["PENCIL"],"words_done":-1}`)
  )
  expect title(tab) == "School Yard" and queued_words(tab).is_empty()
  expect stars_shown(tab, :garden) == "★★★"
  choose(tab, "Seaside")
  expect queued_words(tab) == ["CORAL"]
}

test "a ride outlasts its tab, and what's typed in the field doesn't" {
  tab = open_game()
  choose(tab, "Seaside")
  tab.paste("Next word", "coral peli")
  expect tab.stored(:local, "pumping-the-swing-ride-seaside")
    == `{"words":["CORAL"],"words_done":0}`
  expect tab.stored(:local, "pumping-the-swing-place") == "seaside"
  tab.close()
  later = open_game()
  expect title(later) == "Seaside" and queued_words(later) == ["CORAL"]
  expect later.value("Next word") == ""
}

test "a saved playground that doesn't exist is ignored" {
  tab = open_blank_tab()
  tab.store(:local, "pumping-the-swing-place", "moon")
  tab.visit("/")
  expect title(tab) == "Back Garden"
}

test "a ride that's being watched again doesn't come back, unless a word is taken back" {
  tab = open_game()
  tab.paste("Next word", "banana opera ")
  wait_beats(11)
  tab.click("Watch again")
  wait_beats(7)
  takes_back = each(false, true)
  if takes_back { tab.click("Take back") }
  tab.reload()
  choose(tab, "Back Garden")
  expect stars_shown(tab, :garden) == "★★★"
  expect marks(tab).join(" ") == if takes_back { "✓✓✓✓✓✓" } else { "" }
}

test "two windows in different playgrounds keep each other's words" {
  (one, other) = (open_game(), open_game())
  enter(one, "moon")
  choose(other, "School Yard")
  enter(other, "pencil")
  one.reload()
  expect title(one) == "Back Garden" and queued_words(one) == ["MOON"]
  choose(one, "School Yard")
  expect queued_words(one) == ["PENCIL"]
}

test "in one playground the later change wins, though the other window performs or steps off" {
  (one, other) = (open_game(), open_game())
  one.paste("Next word", "banana opera ")
  enter(other, "cat")
  wait_beats(11)
  expect one.is_visible("Right on par!")
  one.reload()
  expect title(one) == "Back Garden" and queued_words(one) == ["CAT"] and height(one) == "18°"
  expect stars_shown(one, :garden) == "★★★"
}

test "a window that changes no words wipes out none" {
  (one, other) = (open_game(), open_game())
  enter(one, "moon")
  other.press_in("Next word", "backspace")
  enter(other, "zzz")
  choose(other, "Seaside")
  choose(other, "Back Garden")
  one.reload()
  expect queued_words(one) == ["MOON"]
}

test "removing a word is a change that wins over another window's, unless it's refused" {
  (word, left) = each(("MOON", "BANANA CAT ANIMAL"), ("CAT", "OWL"))
  (one, other) = (open_game(), open_game())
  one.paste("Next word", "banana cat animal moon ")
  enter(other, "owl")
  one.click("Remove {word}")
  other.reload()
  expect queued_words(other).join(" ") == left
}

const warning = "This browser wouldn't save her words, so a reload would lose them."

test "if her words can't be saved, the player is told once and can play on" {
  tab = open_game()
  tab.set_storage_full(true)
  tab.paste("Next word", "cat emu ")
  expect queued_words(tab) == ["CAT", "EMU"]
    and tab.count(css("[data-kind=error]"), showing: warning) == 1
  tab.set_storage_full(false)
  enter(tab, "moon")
  tab.reload()
  expect queued_words(tab) == ["CAT", "EMU", "MOON"]
}

test "a run of failures to save her words gets one warning, and the next run gets another" {
  tab = open_game()
  tab.set_storage_full(true)
  tab.paste("Next word", "cat emu ")
  expect tab.count(css("[data-kind=error]"), showing: warning) == 1
  dismiss_warnings(tab)
  enter(tab, "owl")
  tab.set_storage_full(false)
  enter(tab, "moon")
  expect tab.count(css("[data-kind=error]")) == 0
  tab.set_storage_full(true)
  enter(tab, "noon")
  expect tab.count(css("[data-kind=error]"), showing: warning) == 1
  tab.reload()
  expect queued_words(tab) == ["CAT", "EMU", "OWL", "MOON"]
}
