import test_tabs { BrowserTab, css, open_blank_tab, role }
import ./helpers {
  choose, enter, height, marks, open_game, queued_words, stars_shown, title, wait_beats,
}

with test_tabs

const warning = "This browser wouldn't save her words, so a reload would lose them."

fn open_with_school_ride(saved: Str) -> BrowserTab {
  tab = open_blank_tab()
  tab.store(:local, "pumping-the-swing", `{"best":{"garden":["BANANA","ANIMAL"]}}`)
  tab.store(:local, "pumping-the-swing-ride-seaside", `{"words":["CORAL"],"words_done":1}`)
  tab.store(:local, "pumping-the-swing-ride-school", saved)
  tab.visit("/")
  tab.set_frame_rate(4)
  tab
}

test "a saved ride comes back as far as the first word that she'd refuse, and goes on from there" {
  tab = open_with_school_ride(`{"words":["FANTASTIC","FANTASTIC","PENCIL"],"words_done":0}`)
  expect title(tab) == "School Yard" and queued_words(tab) == ["FANTASTIC"]
  expect stars_shown(tab)[0] == "★★★"
  wait_beats(10)
  tab.reload()
  expect marks(tab) == ["✓".repeat(9)]
}

test "a saved ride that can't be read costs no score and no other ride" {
  tab = open_with_school_ride(
    each("nonsense", `{"words":7}`, `{"words":["PENCIL"],"words_done":-1}`)
  )
  expect title(tab) == "School Yard" and queued_words(tab).is_empty()
  expect stars_shown(tab)[0] == "★★★"
  choose(tab, "Seaside")
  expect queued_words(tab) == ["CORAL"]
}

test "a ride outlasts its tab, and what's typed in the field doesn't" {
  tab = open_game()
  choose(tab, "Seaside")
  tab.paste("Next word", "coral peli")
  expect tab.stored(:local, "pumping-the-swing-ride-seaside")
    == `{"words":["CORAL"],"words_done":0}`
  expect tab.stored(:local, "pumping-the-swing-place") == "seaside"
  tab.close()
  later = open_game()
  expect title(later) == "Seaside" and queued_words(later) == ["CORAL"]
  expect later.value("Next word") == ""
}

test "a saved playground that doesn't exist is ignored" {
  tab = open_blank_tab()
  tab.store(:local, "pumping-the-swing-place", "moon")
  tab.visit("/")
  expect title(tab) == "Back Garden"
}

test "a ride that's being watched again doesn't come back, unless a word is taken back" {
  tab = open_game()
  tab.paste("Next word", "banana opera ")
  wait_beats(11)
  tab.click("Watch again")
  wait_beats(7)
  takes_back = each(false, true)
  if takes_back { tab.click("Take back") }
  tab.reload()
  choose(tab, "Back Garden")
  expect stars_shown(tab)[0] == "★★★"
  expect marks(tab).join(" ") == if takes_back { "✓✓✓✓✓✓" } else { "" }
}

test "in one playground the later change wins, though the other window performs or steps off" {
  (one, other) = (open_game(), open_game())
  one.paste("Next word", "banana opera ")
  enter(other, "cat")
  wait_beats(11)
  expect one.is_visible("Right on par!")
  one.reload()
  expect title(one) == "Back Garden" and queued_words(one) == ["CAT"] and height(one) == "18°"
  expect stars_shown(one)[0] == "★★★"
}

test "a window that changes no words wipes out none" {
  (one, other) = (open_game(), open_game())
  enter(one, "moon")
  other.press_in("Next word", "backspace")
  enter(other, "zzz")
  choose(other, "Seaside")
  choose(other, "Back Garden")
  one.reload()
  expect queued_words(one) == ["MOON"]
}

test "removing a word is a change that wins over another window's, unless it's refused" {
  (word, left) = each(("MOON", "BANANA CAT ANIMAL"), ("CAT", "OWL"))
  (one, other) = (open_game(), open_game())
  one.paste("Next word", "banana cat animal moon ")
  enter(other, "owl")
  one.click("Remove {word}")
  other.reload()
  expect queued_words(other).join(" ") == left
}

test "if her words can't be saved, the player is told once and can play on" {
  tab = open_game()
  tab.set_storage_full(true)
  tab.paste("Next word", "cat emu ")
  expect queued_words(tab) == ["CAT", "EMU"]
    and tab.count(css("[data-kind=error]"), showing: warning) == 1
  tab.set_storage_full(false)
  enter(tab, "moon")
  tab.reload()
  expect queued_words(tab) == ["CAT", "EMU", "MOON"]
}

test "a ride whose score couldn't be saved comes back, and scores then" {
  tab = open_game()
  tab.paste("Next word", "banana opera ")
  wait_beats(7)
  tab.set_storage_full(true)
  wait_beats(4)
  tab.set_storage_full(false)
  tab.reload()
  expect queued_words(tab) == ["BANANA", "OPERA"] and stars_shown(tab)[0] == "☆☆☆"
  wait_beats(6)
  expect stars_shown(tab)[0] == "★★★"
}

const school_par = "fantastic spaghetti important"

// Queues the words, and waits until she has stepped off.
fn win(tab: BrowserTab, words: Str) {
  tab.set_frame_rate(2)
  tab.paste("Next word", "{words} ")
  wait_beats(words.replace(" ", "").size + 2)
  expect tab.count(css(".result")) == 1
}

fn is_warning_of_score(tab: BrowserTab) -> Bool { tab.screen().contains("couldn't be saved") }

fn dismiss_warnings(tab: BrowserTab) {
  while tab.count(role(:button, "Dismiss")) > 0 {
    is_toast = tab.count(css("[data-kind]")) > 0
    tab.press_in(
      if is_toast { css("[data-kind]:last-child [aria-label=Dismiss]") } else { "Dismiss" },
      "enter",
    )
  }
}

// The first window's Back Garden score can't be saved. Then there's room, and that ride comes back
// in a second window, where it scores.
fn fail_and_score_elsewhere() -> (BrowserTab, BrowserTab) {
  one = open_game()
  one.paste("Next word", "banana animal ")
  one.set_storage_full(true)
  wait_beats(13)
  expect is_warning_of_score(one)
  dismiss_warnings(one)
  one.set_storage_full(false)
  other = open_game()
  wait_beats(13)
  expect stars_shown(other)[0] == "★★★"
  (one, other)
}

test "a win is saved after a score that wasn't, though another window has saved since" {
  (one, other) = fail_and_score_elsewhere()
  other.close()
  one.click("Next playground")
  win(one, school_par)
  expect not is_warning_of_score(one)
  one.click("Try again")
  one.reload()
  expect stars_shown(one)[..2] == ["★★★", "★★★"]
}

test "a window that couldn't save a score still shows, and keeps, another window's better one" {
  (one, other) = fail_and_score_elsewhere()
  other.click("Next playground")
  win(other, school_par)
  other.close()
  one.click("Next playground")
  win(one, "banana {school_par}")
  expect one.texts(css(".result h3")) == ["1 over par"] and one.texts(css(".result dd"))[1] == "3"
  expect stars_shown(one)[1] == "★★★"
  one.click("Try again")
  one.reload()
  expect stars_shown(one)[..2] == ["★★★", "★★★"]
}

test "each win that can't be saved gets a warning, and the next that can be saves them all" {
  tab = open_game()
  tab.set_storage_full(true)
  win(tab, "banana animal")
  expect is_warning_of_score(tab)
  dismiss_warnings(tab)
  tab.click("Next playground")
  expect not is_warning_of_score(tab)
  win(tab, school_par)
  expect is_warning_of_score(tab)
  tab.set_storage_full(false)
  tab.click("Try again")
  win(tab, "banana {school_par}")
  expect not is_warning_of_score(tab)
  tab.reload()
  expect stars_shown(tab)[..2] == ["★★★", "★★★"]
}
