import test_tabs { css, wait }
import ./helpers { choose, enter, goals_done, height, open_game, title, wait_beats }

with test_tabs

test "each playground shows its own goals and par" {
  tab = open_game()
  for (name, reach, step_off, par) in [
    ("School Yard", "kite at 40°", "6°", 3),
    ("Village Green", "balloon at 40°", "6°", 4),
    ("Seaside", "sun hat at 48°", "6°", 4),
    ("Autumn Orchard", "pear at 54°", "6°", 4),
    ("Riverbank", "feather at 60°", "6°", 5),
    ("Snowy Hill", "mitten at 62°", "7°", 5),
    ("Midnight Oak", "star at 66°", "8°", 6),
    ("Back Garden", "apple at 36°", "6°", 2),
  ] {
    choose(tab, name)
    expect title(tab) == name
    expect tab.texts(css(".goals li"))
      == ["Reach the {reach}", "Step off: end a word at {step_off} or less"]
    expect tab.texts(css(".queue h2")) == ["0 words Par {par}"]
  }
}

test "the goals are ticked off in turn" {
  tab = open_game()
  expect tab.texts(css(".goals li"))
    == ["Reach the apple at 36°", "Step off: end a word at 6° or less"]
  tab.paste("Next word", "banana opera ")
  wait_beats(5)
  expect goals_done(tab) == 0
  wait(600ms)
  expect tab.texts(css(".goals .current")) == ["Step off: end a word at 6° or less"]
  expect goals_done(tab) == 1 and height(tab) == "36°"
  wait_beats(5)
  expect goals_done(tab) == 2 and height(tab) == "6°"
}

test "being high enough on the backswing doesn't tick off the branch" {
  tab = open_game()
  enter(tab, "animal")
  wait_beats(6)
  expect height(tab) == "36°" and goals_done(tab) == 0
  expect tab.texts(css(".goals .current")) == ["Reach the apple at 36°"]
}
