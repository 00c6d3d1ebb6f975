import random
import test_tabs { BrowserTab, css, role }
import ./helpers {
  choose, enter, goals_done, height, letter_now, listed, notice, open_game, option, outcomes,
  queued, queued_words, search_in, wait_beats,
}

with test_tabs

test "an idea is queued by a click, once" {
  tab = open_game()
  expect listed(tab)[..3] == ["BANANA", "MOON", "PUMPKIN"]
  tab.double_click(option("BANANA"))
  expect queued_words(tab) == ["BANANA"] and tab.is_focused("Next word")
  expect tab.texts(css("[aria-disabled=true] .spelling")) == ["BANANA"]
  tab.click("Take back")
  expect tab.count(css("[aria-disabled=true]")) == 0
}

test "a double click on a match doesn't also queue the idea that takes its place" {
  tab = open_game()
  tab.type("Next word", "pump")
  tab.double_click(option("PUMP"))
  expect queued_words(tab) == ["PUMP"]
}

test "Tab reaches a row's button, and then the words that it opens" {
  tab = search_in("School Yard", ">><")
  tab.focus("Clear")
  tab.press("tab")
  expect tab.is_focused("5 more like GNU")
  key = each("enter", "space")
  tab.press(key)
  expect queued_words(tab).is_empty() and listed(tab)[1] == "SHE"
  for next in ["tab", "tab", key] { tab.press(next) }
  expect queued_words(tab) == ["SKI"] and tab.is_focused("Next word")
}

test "on a small phone, every row's word and outcome can be read whole" {
  tab = search_in("Riverbank", "springboard ")
  tab.resize(320, 568)
  tab.click("Her signs")
  tab.click("5 more like BOATHOUSE")
  expect not tab.overflows_horizontally(
    css("html, .desk, .words, .line, [role=option], .line button")
  )
  outcome_boxes = tab.bounding_boxes(css(".outcome"))
  word_boxes = tab.bounding_boxes(css(".spelling"))
  expect word_boxes.size == 64
  for at, whole in tab.bounding_boxes(css("[role=option]")) {
    expect not word_boxes[at].overlaps(outcome_boxes[at])
    for part in [word_boxes[at], outcome_boxes[at]] {
      expect whole.x <= part.x and part.x + part.width <= whole.x + whole.width <= 320.0
      expect whole.y <= part.y and part.y + part.height <= whole.y + whole.height
    }
  }
}

test "each idea shows what it would do after the queued words, however far she has got" {
  tab = open_game()
  expect listed(tab).join(" ")
    == "BANANA MOON PUMPKIN TOMATO APPLE CAT ORIGAMI SPLASH LEMON ANIMAL EMU OPERA"
  expect outcomes(tab, ["BANANA", "ORIGAMI", "ANIMAL", "MOON"])
    == ["wins the apple, 36°", "wins the apple, 42°", "36°", "0°"]

  enter(tab, "banana")
  expect letter_now(tab) == "B"
  expect outcomes(tab, ["BANANA", "ANIMAL", "OPERA", "TOMATO"])
    == ["used", "steps off at 0°", "steps off at 6°", "72°"]
}

test "outcomes follow a reload, Take back and a change of playground, and end with the ride" {
  tab = open_game()
  tab.paste("Next word", "banana tomato ")
  asked: List<Text> = ["CAT", "LEMON", "PUMPKIN", "BANANA", "TOMATO"]
  expect outcomes(tab, asked) == ["90°", "too high", "too high", "used", "used"]
  tab.reload()
  expect outcomes(tab, asked) == ["90°", "too high", "too high", "used", "used"]

  choose(tab, "School Yard")
  expect outcomes(tab, ["BANANA", "FANTASTIC"]) == ["0°", "41.6°"]
  choose(tab, "Back Garden")
  tab.click("Take back")
  expect outcomes(tab, ["CAT", "LEMON"]) == ["54°", "66°"]

  enter(tab, "animal")
  expect listed(tab).size == 12 and tab.count(css(".outcome")) == 0
  expect tab.count(role(:option, "BANANA")) == 1
}

test "a row's word that's shown as too high is refused for that" {
  tab = search_in("Back Garden", "banana tomato ><><><")
  word = listed(tab)[0]
  expect outcomes(tab, [word]) == ["too high"]
  tab.click(option(word))
  expect notice(tab) == "{word} would take her past 90°, and the ropes would go slack."
  expect queued_words(tab) == ["BANANA", "TOMATO"] and tab.value("Next word") == "><><><"
}

// Looks for a word by Her signs or at random, and opens a row. None of that may change her ride.
fn browse(tab: BrowserTab, edit dice: random.Rng) {
  before = (queued(tab), tab.stored(:local, "pumping-the-swing-ride-seaside"))
  tab.type("Next word", List.filled_by(5, _ => Text(["<", ">"][dice.below(2)])).join(""))
  if dice.below(3) > 0 and not tab.is_disabled("Her signs") { tab.click("Her signs") }
  for key in ["down", "right"] { tab.press_in("Next word", key) }
  expect (queued(tab), tab.stored(:local, "pumping-the-swing-ride-seaside")) == before
}

test "whatever the list shows for a word is what happens once it's picked" {
  set_time_limit(120s)
  tab = search_in("Seaside", "")
  tab.set_frame_rate(2)
  var dice = random.new(1), seen = Set<Text>()
  for _ in 0..14 {
    browse(tab, edit dice)
    (before, done_before) = (queued_words(tab), goals_done(tab))
    word = listed(tab)[dice.below(3)]
    caption = outcomes(tab, [word])[0]
    tab.click(option(word))
    wait_beats(word.size + 2)

    expect queued_words(tab) == before + [word]
    expect caption == match goals_done(tab) {
      2 => "steps off at {height(tab)}"
      1 if done_before == 0 => "wins the sun hat, {height(tab)}"
      else => height(tab)
    }

    seen.add(caption.cut(' ').0)
    if caption.starts_with("steps off") { tab.click("Take back") }
    if dice.below(4) == 0 { tab.reload() }
  }

  expect seen.has("wins") and seen.has("steps")
}
