import random
import test_tabs { BrowserTab, css, open_blank_tab, wait }
import ./best_rides { stars }
import ./helpers {
  choose, dismiss_warnings, height, open_game, queued_words, stars_shown, title, wait_beats, win,
}

with test_tabs

test "a ride that's taken back before she steps off earns nothing" {
  tab = open_game()
  tab.paste("Next word", "banana opera ")
  wait_beats(10)
  tab.click("Take back")
  wait_beats(2)
  expect stars_shown(tab, :garden) == "☆☆☆" and height(tab) == "36°"
}

test "saved scores that are damaged or made up are ignored" {
  tab = open_blank_tab()
  tab.store(:local, "pumping-the-swing", each("not json", `{"best":{"garden":["BANANA"]}}`))
  tab.visit("/")
  expect title(tab) == "Back Garden" and stars_shown(tab, :garden) == "☆☆☆"
}

// The garden's ride is three over par, the school's is one over, and the rest are at par or under.
const saved_everywhere = """
  \{"best": \{
    "garden": ["MOON", "NOON", "CAT", "EMU", "OPERA"],
    "school": ["BANANA", "FANTASTIC", "SPAGHETTI", "IMPORTANT"],
    "green": ["MOONBEAM", "OUTDOORS", "GREEN", "PLAYGROUND"],
    "seaside": ["HOUSEKEEPER", "STREAMLINE", "ANALOGUE"],
    "orchard": ["AFTERNOON", "HARVEST", "WHEELBARROW", "GREENHOUSE"],
    "river": ["SPRINGBOARD", "STEAMBOAT", "OTTER", "EIGHTEEN", "SQUIGGLE"],
    "hill": ["QUIETLY", "EARTHBOUND", "IGLOO", "SIGHTSEEING", "BEAUTY"],
    "midnight": ["ARCHAEOLOGY", "BLUEBERRY", "QUESTIONING", "QUEUEING", "ADIEU"]
  }}
  """

test "rides that were saved on an earlier visit keep their stars, in every playground" {
  tab = open_blank_tab()
  tab.store(:local, "pumping-the-swing", saved_everywhere)
  tab.visit("/")
  expect Place.all.map(place => stars_shown(tab, place))
    == ["★☆☆", "★★☆", "★★★", "★★★", "★★★", "★★★", "★★★", "★★★"]

  // With nothing left to finish, the page opens at the first.
  expect title(tab) == "Back Garden"
}

test "two windows that finish at once keep both scores" {
  (one, other) = (open_game(), open_game())
  choose(other, "School Yard")
  other.paste("Next word", "chimpanzee aquarium ")
  win(one, "moon banana noon opera")
  one.reload()
  expect title(one) == "Village Green"
}

test "a ride whose score couldn't be saved comes back, and scores then" {
  tab = open_game()
  tab.paste("Next word", "banana opera ")
  wait_beats(7)
  tab.set_storage_full(true)
  wait_beats(4)
  tab.set_storage_full(false)
  tab.reload()
  expect queued_words(tab) == ["BANANA", "OPERA"] and stars_shown(tab, :garden) == "☆☆☆"
  wait_beats(6)
  expect stars_shown(tab, :garden) == "★★★"
}

const school_par = "fantastic spaghetti important"

fn is_warning_of_score(tab: BrowserTab) -> Bool { tab.screen().contains("couldn't be saved") }

// The first window's Back Garden score can't be saved. Then there's room, and that ride comes back
// in a second window, where it scores.
fn fail_and_score_elsewhere() -> (BrowserTab, BrowserTab) {
  one = open_game()
  one.paste("Next word", "banana animal ")
  one.set_storage_full(true)
  wait_beats(13)
  expect is_warning_of_score(one)
  dismiss_warnings(one)
  one.set_storage_full(false)
  other = open_game()
  wait_beats(13)
  expect stars_shown(other, :garden) == "★★★"
  (one, other)
}

test "a win is saved after a score that wasn't, though another window has saved since" {
  set_time_limit(120s)
  (one, other) = fail_and_score_elsewhere()
  other.close()
  one.click("Next playground")
  win(one, school_par, frame_rate: 2)
  expect not is_warning_of_score(one)
  one.click("Try again")
  one.reload()
  expect window_stars(one) == [3, 3]
}

test "a window that couldn't save a score still shows, and keeps, another window's better one" {
  set_time_limit(120s)
  (one, other) = fail_and_score_elsewhere()
  other.click("Next playground")
  win(other, school_par, frame_rate: 2)
  other.close()
  one.click("Next playground")
  win(one, "banana {school_par}", frame_rate: 2)
  expect one.texts(css(".result h3")) == ["1 over par"] and one.texts(css(".result dd"))[1] == "3"
  expect stars_shown(one, :school) == "★★★"
  one.click("Try again")
  one.reload()
  expect window_stars(one) == [3, 3]
}

test "each win that can't be saved gets a warning, and the next that can be saves them all" {
  set_time_limit(120s)
  tab = open_game()
  tab.set_storage_full(true)
  win(tab, "banana animal", frame_rate: 2)
  expect is_warning_of_score(tab)
  dismiss_warnings(tab)
  tab.click("Next playground")
  expect not is_warning_of_score(tab)
  win(tab, school_par, frame_rate: 2)
  expect is_warning_of_score(tab)
  tab.set_storage_full(false)
  tab.click("Try again")
  win(tab, "banana {school_par}", frame_rate: 2)
  expect not is_warning_of_score(tab)
  tab.reload()
  expect window_stars(tab) == [3, 3]
}

// Rides that earn three stars, two and one, in the first two playgrounds.
const winners: List<List<Text>> = [
  ["banana opera", "cat emu opera", "moon noon cat emu opera"],
  ["chimpanzee aquarium", "banana {school_par}", "banana tomato potato {school_par}"],
]

// The stars that a new window would show in those playgrounds.
fn saved_stars(tab: BrowserTab) -> List<Int> {
  rides = json.decode<BestRides>(tab.stored(:local, "pumping-the-swing") else "\{}")
  Place.all[..2].map(place => {
    rides.fewest(place).map(fewest => stars(fewest, playgrounds.at(place).par())) else 0
  })
}

// The stars that this window shows there.
fn window_stars(tab: BrowserTab) -> List<Int> {
  Place.all[..2].map(place => stars_shown(tab, place).replace("☆", "").char_count())
}

fn most_stars(one: [Int], other: [Int]) -> List<Int> {
  List.filled_by(2, at => max(one[at], other[at]))
}

// This drops a ride that has come back, so that the only wins are the test's.
fn clear_ride(tab: BrowserTab) {
  if not tab.is_disabled("Start over") { tab.click("Start over") }
  dismiss_warnings(tab)
}

test "whatever two windows win and whenever storage is full, stars are saved or warned of" {
  set_time_limit(120s)
  var dice = random.new(each(1, 2, 3))
  tabs = [open_game(), open_game()]

  // The most stars that each window has won since it was loaded, and that any has.
  var won: List<List<Int>> = [[0, 0], [0, 0]], ever: List<Int> = [0, 0]
  for round in 0..12 {
    (window, place, is_full) = (dice.below(2), dice.below(2), dice.below(2) == 0)
    tab = tabs[window]
    before = saved_stars(tab)
    for other in tabs { other.set_storage_full(is_full) }
    if dice.below(6) == 0 {
      tab.reload()
      won[window] = [0, 0]
    }

    // The rides tend to get better, so that most are worth saving.
    earned = 1 + dice.below(1 + round / 4)
    choose(tab, playgrounds.at(Place.all[place]).title)
    clear_ride(tab)
    win(tab, winners[place][3 - earned], frame_rate: 2)
    won[window][place] = max(won[window][place], earned)
    ever = most_stars(ever, won[window])

    stored = saved_stars(tab)
    is_all_saved = most_stars(stored, won[window]) == stored
    expect is_full or is_all_saved
    expect is_warning_of_score(tab) == not is_all_saved
    expect most_stars(stored, before) == stored and most_stars(stored, ever) == ever
    for at, other in tabs { expect window_stars(other) == most_stars(stored, won[at]) }
  }
}

// A browser has no lock on its storage, so a window can save over what it hasn't yet heard of.
test "no score is lost when two windows save without having heard of each other's" {
  tab = open_game()
  is_theirs_first = each(true, false)
  theirs = `{"best":{"garden":["CAT","EMU","OPERA"],"school":["CHIMPANZEE","AQUARIUM"]}}`
  if is_theirs_first {
    tab.store(:local, "pumping-the-swing", theirs, is_heard: false)
  }

  win(tab, "banana opera")
  if not is_theirs_first { tab.store(:local, "pumping-the-swing", theirs) }
  expect saved_stars(tab) == [3, 3] and window_stars(tab) == [3, 3]
}

test "scores that are cleared while the page is open stay cleared" {
  tab = open_game()
  win(tab, "banana opera")
  tab.store(:local, "pumping-the-swing", none)
  expect stars_shown(tab, :garden) == "☆☆☆" and tab.stored(:local, "pumping-the-swing") is none
}

test "a win is saved though the scores were cleared without this window's hearing of it" {
  tab = open_game()
  win(tab, "banana opera")
  tab.store(:local, "pumping-the-swing", none, is_heard: false)
  tab.click("Next playground")
  win(tab, "chimpanzee aquarium")
  expect saved_stars(tab) == [0, 3] and window_stars(tab) == [0, 3]
}

test "the warning stays for as long as the score is unsaved" {
  tab = open_game()
  tab.set_storage_full(true)
  win(tab, "banana opera")
  wait(30s)
  expect is_warning_of_score(tab)
  tab.set_storage_full(false)
  win(open_game(), "cat emu opera")
  expect saved_stars(tab) == [3, 0] and not is_warning_of_score(tab)
}

test "scores that can't be read are set aside when a win replaces them" {
  tab = open_blank_tab()
  tab.store(:local, "pumping-the-swing", `{"best":{"scho`)
  tab.visit("/")
  win(tab, "banana opera")
  expect saved_stars(tab) == [3, 0]
  expect tab.stored(:local, "pumping-the-swing.unread") == `{"best":{"scho`
}
