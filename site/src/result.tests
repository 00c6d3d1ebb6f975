import test_tabs { css, wait }
import ./helpers {
  choose, goals_done, height, marks, open_game, queued, queued_words, stars_shown, title,
  wait_beats, win,
}

with test_tabs

test "a finished ride is scored, and the next visit starts at the next playground" {
  tab = open_game()
  win(tab, "moon banana animal")
  expect tab.texts(css(".result h3")) == ["1 over par"]
  expect tab.is_visible("She got the apple and stepped off in 3 words.")
  expect tab.texts(css(".result dd")) == ["2", "3", "14 of 16"]
  expect stars_shown(tab, :garden) == "★★☆"
  tab.reload()
  expect title(tab) == "School Yard" and stars_shown(tab, :garden) == "★★☆"
}

test "a worse ride doesn't spoil the best" {
  tab = open_game()
  win(tab, "banana opera")
  expect tab.texts(css(".result h3")) == ["Right on par!"]
  tab.click("Try again")
  expect queued(tab).is_empty() and tab.is_focused("Next word")
  win(tab, "cat emu opera")
  expect tab.texts(css(".result dd")) == ["2", "2", "11 of 11"]
  expect tab.name_of(css(".result .stars")) == "2 of 3 stars" and stars_shown(tab, :garden) == "★★★"
}

test "a ride can be watched again, and then leads on to the next playground" {
  tab = open_game()
  win(tab, "banana opera")
  tab.click("Watch again")
  wait_beats(2)
  expect height(tab) == "12°" and queued_words(tab) == ["BANANA", "OPERA"]
  wait_beats(9)
  tab.click("Next playground")
  expect tab.texts(css(".goals .current")) == ["Reach the kite at 40°"]
    and tab.is_focused("Next word")
  win(tab, "chimpanzee aquarium")
  expect tab.texts(css(".result h3")) == ["1 under par!"]
}

test "the last playground is scored under its own name, and leads on to no other" {
  tab = open_game()
  tab.set_frame_rate(2)
  choose(tab, "Midnight Oak")
  tab.paste("Next word", "archaeology blueberry questioning queueing adieu ")
  wait_beats(45)
  expect tab.is_visible("She got the star and stepped off in 5 words.")
  expect tab.is_visible("That was the last playground. Most of them can be done in less than par.")
  expect not tab.is_visible("Next playground")
  expect tab.stored(:local, "pumping-the-swing")
    == `{"best":{"midnight":["ARCHAEOLOGY","BLUEBERRY","QUESTIONING","QUEUEING","ADIEU"]}}`
}

test "a result is copied as marks, with a line for each word" {
  tab = open_game()
  win(tab, "moon banana opera")
  tab.click("Copy result")
  expect tab.copied()
    == "Pumping the Swing: Back Garden in 3 words, par 2\n🟩🟩🟥🟥\n🟩🟩🟩🟩🟩🟩\n🟩🟩🟩🟩🟩"
  expect tab.is_visible("Copied, without giving away your words.")
}

test "the letter that takes the pear is counted and copied as helping, though her height falls" {
  tab = open_game()
  tab.set_frame_rate(4)
  choose(tab, "Autumn Orchard")
  tab.paste("Next word", "afternoon harvest wheelbarrow greenhouse ")
  wait_beats(14)
  expect height(tab) == "59°" and goals_done(tab) == 0
  wait(600ms)
  expect height(tab) == "55.2°" and goals_done(tab) == 1
  wait_beats(22)
  expect marks(tab)[1] == "✓✓✓✓✓✓✕"
  expect tab.name_of(css(".result .stars")) == "3 of 3 stars"
  expect tab.texts(css(".result dd")) == ["4", "4", "30 of 37"]
  tab.click("Copy result")
  expect tab.copied()?.lines()[2] == "🟩🟩🟩🟩🟩🟩🟥"
}
