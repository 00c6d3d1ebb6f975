import random
import test_tabs { BrowserTab, css, open_blank_tab, wait }
import ./helpers {
  choose, dismiss_warnings, enter, height, marks, open_game, queued_words, stars_shown, title,
  wait_beats, win,
}
import ./progress { Progress, stars }

with test_tabs

const warning = "This browser wouldn't save her words, so a reload would lose them."

fn open_with_school_ride(saved: Str) -> BrowserTab {
  tab = open_blank_tab()
  tab.store(:local, "pumping-the-swing", `{"best":{"garden":["BANANA","ANIMAL"]}}`)
  tab.store(:local, "pumping-the-swing-ride-seaside", `{"words":["CORAL"],"words_done":1}`)
  tab.store(:local, "pumping-the-swing-ride-school", saved)
  tab.visit("/")
  tab.set_frame_rate(4)
  tab
}

test "a saved ride comes back as far as the first word that she'd refuse, and goes on from there" {
  tab = open_with_school_ride(`{"words":["FANTASTIC","FANTASTIC","PENCIL"],"words_done":0}`)
  expect title(tab) == "School Yard" and queued_words(tab) == ["FANTASTIC"]
  expect stars_shown(tab, :garden) == "★★★"
  wait_beats(10)
  tab.reload()
  expect marks(tab) == ["✓".repeat(9)]
}

test "a saved ride that can't be read costs no score and no other ride" {
  tab = open_with_school_ride(
    each("nonsense", `{"words":7}`, `{"words":["PENCIL"],"words_done":-1}`)
  )
  expect title(tab) == "School Yard" and queued_words(tab).is_empty()
  expect stars_shown(tab, :garden) == "★★★"
  choose(tab, "Seaside")
  expect queued_words(tab) == ["CORAL"]
}

test "a ride outlasts its tab, and what's typed in the field doesn't" {
  tab = open_game()
  choose(tab, "Seaside")
  tab.paste("Next word", "coral peli")
  expect tab.stored(:local, "pumping-the-swing-ride-seaside")
    == `{"words":["CORAL"],"words_done":0}`
  expect tab.stored(:local, "pumping-the-swing-place") == "seaside"
  tab.close()
  later = open_game()
  expect title(later) == "Seaside" and queued_words(later) == ["CORAL"]
  expect later.value("Next word") == ""
}

test "a saved playground that doesn't exist is ignored" {
  tab = open_blank_tab()
  tab.store(:local, "pumping-the-swing-place", "moon")
  tab.visit("/")
  expect title(tab) == "Back Garden"
}

test "a ride that's being watched again doesn't come back, unless a word is taken back" {
  tab = open_game()
  tab.paste("Next word", "banana opera ")
  wait_beats(11)
  tab.click("Watch again")
  wait_beats(7)
  takes_back = each(false, true)
  if takes_back { tab.click("Take back") }
  tab.reload()
  choose(tab, "Back Garden")
  expect stars_shown(tab, :garden) == "★★★"
  expect marks(tab).join(" ") == if takes_back { "✓✓✓✓✓✓" } else { "" }
}

test "in one playground the later change wins, though the other window performs or steps off" {
  (one, other) = (open_game(), open_game())
  one.paste("Next word", "banana opera ")
  enter(other, "cat")
  wait_beats(11)
  expect one.is_visible("Right on par!")
  one.reload()
  expect title(one) == "Back Garden" and queued_words(one) == ["CAT"] and height(one) == "18°"
  expect stars_shown(one, :garden) == "★★★"
}

test "a window that changes no words wipes out none" {
  (one, other) = (open_game(), open_game())
  enter(one, "moon")
  other.press_in("Next word", "backspace")
  enter(other, "zzz")
  choose(other, "Seaside")
  choose(other, "Back Garden")
  one.reload()
  expect queued_words(one) == ["MOON"]
}

test "removing a word is a change that wins over another window's, unless it's refused" {
  (word, left) = each(("MOON", "BANANA CAT ANIMAL"), ("CAT", "OWL"))
  (one, other) = (open_game(), open_game())
  one.paste("Next word", "banana cat animal moon ")
  enter(other, "owl")
  one.click("Remove {word}")
  other.reload()
  expect queued_words(other).join(" ") == left
}

test "if her words can't be saved, the player is told once and can play on" {
  tab = open_game()
  tab.set_storage_full(true)
  tab.paste("Next word", "cat emu ")
  expect queued_words(tab) == ["CAT", "EMU"]
    and tab.count(css("[data-kind=error]"), showing: warning) == 1
  tab.set_storage_full(false)
  enter(tab, "moon")
  tab.reload()
  expect queued_words(tab) == ["CAT", "EMU", "MOON"]
}

test "a ride whose score couldn't be saved comes back, and scores then" {
  tab = open_game()
  tab.paste("Next word", "banana opera ")
  wait_beats(7)
  tab.set_storage_full(true)
  wait_beats(4)
  tab.set_storage_full(false)
  tab.reload()
  expect queued_words(tab) == ["BANANA", "OPERA"] and stars_shown(tab, :garden) == "☆☆☆"
  wait_beats(6)
  expect stars_shown(tab, :garden) == "★★★"
}

const school_par = "fantastic spaghetti important"

fn is_warning_of_score(tab: BrowserTab) -> Bool { tab.screen().contains("couldn't be saved") }

// The first window's Back Garden score can't be saved. Then there's room, and that ride comes back
// in a second window, where it scores.
fn fail_and_score_elsewhere() -> (BrowserTab, BrowserTab) {
  one = open_game()
  one.paste("Next word", "banana animal ")
  one.set_storage_full(true)
  wait_beats(13)
  expect is_warning_of_score(one)
  dismiss_warnings(one)
  one.set_storage_full(false)
  other = open_game()
  wait_beats(13)
  expect stars_shown(other, :garden) == "★★★"
  (one, other)
}

test "a win is saved after a score that wasn't, though another window has saved since" {
  set_time_limit(120s)
  (one, other) = fail_and_score_elsewhere()
  other.close()
  one.click("Next playground")
  win(one, school_par, frame_rate: 2)
  expect not is_warning_of_score(one)
  one.click("Try again")
  one.reload()
  expect window_stars(one) == [3, 3]
}

test "a window that couldn't save a score still shows, and keeps, another window's better one" {
  set_time_limit(120s)
  (one, other) = fail_and_score_elsewhere()
  other.click("Next playground")
  win(other, school_par, frame_rate: 2)
  other.close()
  one.click("Next playground")
  win(one, "banana {school_par}", frame_rate: 2)
  expect one.texts(css(".result h3")) == ["1 over par"] and one.texts(css(".result dd"))[1] == "3"
  expect stars_shown(one, :school) == "★★★"
  one.click("Try again")
  one.reload()
  expect window_stars(one) == [3, 3]
}

test "each win that can't be saved gets a warning, and the next that can be saves them all" {
  set_time_limit(120s)
  tab = open_game()
  tab.set_storage_full(true)
  win(tab, "banana animal", frame_rate: 2)
  expect is_warning_of_score(tab)
  dismiss_warnings(tab)
  tab.click("Next playground")
  expect not is_warning_of_score(tab)
  win(tab, school_par, frame_rate: 2)
  expect is_warning_of_score(tab)
  tab.set_storage_full(false)
  tab.click("Try again")
  win(tab, "banana {school_par}", frame_rate: 2)
  expect not is_warning_of_score(tab)
  tab.reload()
  expect window_stars(tab) == [3, 3]
}

// Rides that earn three stars, two and one, in the first two playgrounds.
const winners: List<List<Text>> = [
  ["banana opera", "cat emu opera", "moon noon cat emu opera"],
  ["chimpanzee aquarium", "banana {school_par}", "banana tomato potato {school_par}"],
]

// The stars that a new window would show in those playgrounds.
fn saved_stars(tab: BrowserTab) -> List<Int> {
  best = json.decode<Progress>(tab.stored(:local, "pumping-the-swing") else "\{}")
  Place.all[..2].map(place => {
    best.fewest(place).map(fewest => stars(fewest, playgrounds.at(place).par())) else 0
  })
}

// The stars that this window shows there.
fn window_stars(tab: BrowserTab) -> List<Int> {
  Place.all[..2].map(place => stars_shown(tab, place).replace("☆", "").char_count())
}

fn most_stars(one: [Int], other: [Int]) -> List<Int> {
  List.filled_by(2, at => max(one[at], other[at]))
}

// This drops a ride that has come back, so that the only wins are the test's.
fn clear_ride(tab: BrowserTab) {
  if not tab.is_disabled("Start over") { tab.click("Start over") }
  dismiss_warnings(tab)
}

test "whatever two windows win and whenever storage is full, stars are saved or warned of" {
  set_time_limit(120s)
  var dice = random.new(each(1, 2, 3))
  tabs = [open_game(), open_game()]

  // The most stars that each window has won since it was loaded, and that any has.
  var won: List<List<Int>> = [[0, 0], [0, 0]], ever: List<Int> = [0, 0]
  for round in 0..12 {
    (window, place, is_full) = (dice.below(2), dice.below(2), dice.below(2) == 0)
    tab = tabs[window]
    before = saved_stars(tab)
    for other in tabs { other.set_storage_full(is_full) }
    if dice.below(6) == 0 {
      tab.reload()
      won[window] = [0, 0]
    }

    // The rides tend to get better, so that most are worth saving.
    earned = 1 + dice.below(1 + round / 4)
    choose(tab, playgrounds.at(Place.all[place]).title)
    clear_ride(tab)
    win(tab, winners[place][3 - earned], frame_rate: 2)
    won[window][place] = max(won[window][place], earned)
    ever = most_stars(ever, won[window])

    saved = saved_stars(tab)
    is_all_saved = most_stars(saved, won[window]) == saved
    expect is_full or is_all_saved
    expect is_warning_of_score(tab) == not is_all_saved
    expect most_stars(saved, before) == saved and most_stars(saved, ever) == ever
    for at, other in tabs { expect window_stars(other) == most_stars(saved, won[at]) }
  }
}

// A browser has no lock on its storage, so a window can save over what it hasn't yet heard of.
test "no score is lost when two windows save without having heard of each other's" {
  tab = open_game()
  is_theirs_first = each(true, false)
  theirs = `{"best":{"garden":["CAT","EMU","OPERA"],"school":["CHIMPANZEE","AQUARIUM"]}}`
  if is_theirs_first {
    tab.store(:local, "pumping-the-swing", theirs, is_heard: false)
  }

  win(tab, "banana opera")
  if not is_theirs_first { tab.store(:local, "pumping-the-swing", theirs) }
  expect saved_stars(tab) == [3, 3] and window_stars(tab) == [3, 3]
}

test "scores that are cleared while the page is open stay cleared" {
  tab = open_game()
  win(tab, "banana opera")
  tab.store(:local, "pumping-the-swing", none)
  expect stars_shown(tab, :garden) == "☆☆☆" and tab.stored(:local, "pumping-the-swing") is none
}

test "a win is saved though the scores were cleared without this window's hearing of it" {
  tab = open_game()
  win(tab, "banana opera")
  tab.store(:local, "pumping-the-swing", none, is_heard: false)
  tab.click("Next playground")
  win(tab, "chimpanzee aquarium")
  expect saved_stars(tab) == [0, 3] and window_stars(tab) == [0, 3]
}

test "the warning stays for as long as the score is unsaved" {
  tab = open_game()
  tab.set_storage_full(true)
  win(tab, "banana opera")
  wait(30s)
  expect is_warning_of_score(tab)
  tab.set_storage_full(false)
  win(open_game(), "cat emu opera")
  expect saved_stars(tab) == [3, 0] and not is_warning_of_score(tab)
}

test "scores that can't be read are set aside when a win replaces them" {
  tab = open_blank_tab()
  tab.store(:local, "pumping-the-swing", `{"best":{"scho`)
  tab.visit("/")
  win(tab, "banana opera")
  expect saved_stars(tab) == [3, 0]
  expect tab.stored(:local, "pumping-the-swing.unread") == `{"best":{"scho`
}

test "a run of failures to save her words gets one warning, and the next run gets another" {
  tab = open_game()
  tab.set_storage_full(true)
  tab.paste("Next word", "cat emu ")
  expect tab.count(css("[data-kind=error]"), showing: warning) == 1
  dismiss_warnings(tab)
  enter(tab, "owl")
  tab.set_storage_full(false)
  enter(tab, "moon")
  expect tab.count(css("[data-kind=error]")) == 0
  tab.set_storage_full(true)
  enter(tab, "noon")
  expect tab.count(css("[data-kind=error]"), showing: warning) == 1
  tab.reload()
  expect queued_words(tab) == ["CAT", "EMU", "OWL", "MOON"]
}
