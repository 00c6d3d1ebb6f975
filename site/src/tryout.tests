import random
import test_tabs { BrowserTab, css, wait }
import ./helpers {
  choose, enter, forecast_shown, headings, listed, notice, on_arrows, open_game, option,
  queued_words, search_in, sentence,
}
import ./samples { after }

with test_tabs

test "pointing at a word tries it out, and leaving it goes back to what's typed" {
  tab = open_game()
  tab.type("Next word", "pump")
  expect listed(tab) == ["PUMP", "PUMPING", "PUMPKIN", "PUMPKINS"]
  expect headings(tab) == ["4 words start like that"]
  tab.hover(option("PUMPKIN"))
  expect forecast_shown(tab) == "6 of 7 would help. Ends at 30°."
  tab.hover(css("h1"))
  expect forecast_shown(tab) == "3 of 4 would help. Ends at 12°."
}

test "the arrow keys try words out, and Enter queues the one that they're on" {
  tab = open_game()
  tab.press("down")
  tab.press("down")
  expect forecast_shown(tab) == "2 of 4 would help. Ends at 0°."
  tab.press("enter")
  expect queued_words(tab) == ["MOON"] and forecast_shown(tab) == ""
  tab.press("enter")
  expect queued_words(tab) == ["MOON"]
}

test "Enter queues just what was typed, and never a longer word that starts with it" {
  tab = open_game()
  tab.press("down")
  enter(tab, "pumpk")
  expect queued_words(tab).is_empty() and notice(tab) == "PUMPK isn't in her list."
}

test "Escape or the pointer lets go of the word that the arrows are on" {
  tab = search_in("Back Garden", "cat")
  for _ in 0..2 { tab.press_in("Next word", "down") }
  expect on_arrows(tab) == ["CATCH"] and sentence(tab) == "4 of 5 would help. Ends at 18°."
  if each(true, false) { tab.press("escape") } else { tab.hover(option("CAT")) }
  expect on_arrows(tab).is_empty() and tab.attribute("Next word", "aria-activedescendant") is none
  expect tab.value("Next word") == "CAT" and sentence(tab) == "3 of 3 would help. Ends at 18°."
  if each(false, true) {
    tab.press("down")
    expect on_arrows(tab) == ["CAT"]
  }

  tab.press("enter")
  expect queued_words(tab) == ["CAT"]
}

test "changing playground leaves behind the word that was being tried out" {
  tab = open_game()
  tab.press("down")
  expect forecast_shown(tab) == "6 of 6 would help. Reaches the apple. Ends at 36°."
  choose(tab, "Seaside")
  expect forecast_shown(tab) == ""
}

test "Right opens the row that the arrows are on, and Left closes it and keeps their place" {
  tab = search_in("School Yard", "grandmother >><")
  for key in ["down", "down", "down", "right"] { tab.press_in("Next word", key) }
  expect listed(tab)[2..6] == ["GRANDFATHER", "GRANDMOTHER", "GRASSHOPPER", "STORYTELLER"]
  expect on_arrows(tab) == ["GRANDFATHER"]
  for _ in 0..each(0, 1, 2) { tab.press("down") }
  tab.press("left")
  expect on_arrows(tab) == ["GRANDFATHER"] and listed(tab)[3] == "SPONTANEOUS"
  expect queued_words(tab) == ["GRANDMOTHER"]
  for key in ["right", "down", "enter"] { tab.press(key) }
  expect queued_words(tab) == ["GRANDMOTHER", "GRASSHOPPER"]
}

test "Left and Right still move the caret when they have no row to open or close" {
  tab = search_in("School Yard", ">><")
  for key in ["down", "left", "left", "a"] { tab.press_in("Next word", key) }
  expect tab.value("Next word") == ">A><"
}

test "closing a row by the keys tries out its word, wherever the pointer was left" {
  tab = search_in("School Yard", ">><")
  tab.hover(option("GNU"))
  for key in ["down", "down", "down", "right", "down", "left"] { tab.press_in("Next word", key) }
  expect forecast_shown(tab).ends_with("Ends at 25°.")
}

test "Left has no row to close once the pointer has moved onto a word" {
  tab = search_in("School Yard", ">><")
  for key in ["down", "down", "down", "right"] { tab.press_in("Next word", key) }
  tab.hover(option("GNU"))
  tab.press("left")
  expect listed(tab)[3] == "GRANDMOTHER" and forecast_shown(tab).ends_with("Ends at 13.9°.")
}

test "the forecast is for the word that the wheel brings under the pointer" {
  tab = open_game()
  tab.hover(option("BANANA"))
  expect sentence(tab) == "6 of 6 would help. Reaches the apple. Ends at 36°."
  row_height = tab.bounding_box(option("MOON")).y - tab.bounding_box(option("BANANA")).y
  tab.scroll_by(option("BANANA"), 0.0, row_height)
  expect sentence(tab) == "2 of 4 would help. Ends at 0°."
  chart = tab.name_of(css("#chart"))
  tab.pointer_down()
  tab.pointer_up()
  expect queued_words(tab) == ["MOON"] and tab.name_of(css("#chart")) == chart
}

test "the forecast also follows when the wheel scrolls the whole page under the pointer" {
  tab = search_in("Back Garden", "pump")
  tab.resize(600, 700)
  tab.hover(option("PUMP"))
  row_height = tab.bounding_box(option("PUMPING")).y - tab.bounding_box(option("PUMP")).y
  tab.scroll_by(option("PUMP"), 0.0, 2.0 * row_height)
  expect sentence(tab) == "6 of 7 would help. Ends at 30°."
}

test "the forecast stays with the arrows when they scroll the list under the pointer" {
  tab = search_in("Back Garden", "b")
  tab.hover(option("BE"))
  if each(false, true) { tab.scroll_by(option("BE"), 0.0, 60.0) }
  for _ in 0..20 { tab.press("down") }
  wait(500ms)
  expect on_arrows(tab) == ["BUT"] and sentence(tab) == "3 of 3 would help. Ends at 18°."
  tab.press("enter")
  expect queued_words(tab) == ["BUT"]
}

test "the arrows keep their word when the wheel scrolls the page with the pointer outside the list" {
  tab = open_game()
  tab.resize(600, 700)
  tab.type("Next word", "pump")
  for _ in 0..2 { tab.press("down") }
  tab.hover(css("#chart"))
  before = tab.bounding_box(css("#chart"))
  tab.scroll_by(css("#chart"), 0.0, 20.0)
  expect tab.bounding_box(css("#chart")).y == before.y - 20.0
  expect on_arrows(tab) == ["PUMPING"] and sentence(tab) == "4 of 7 would help. Ends at 6°."
  tab.press("enter")
  expect queued_words(tab) == ["PUMPING"]
}

// What the player has last picked out, each way. No words are queued between steps.
data Aim { typed: Text = "BE", arrowed: Text? = none, pointed: Text? = none }

fn Aim.take_step(edit self, tab: BrowserTab, edit dice: random.Rng) {
  match dice.below(13) {
    0..=3 => {
      // The arrows go round the words, by way of the field.
      var ring = listed(tab).map(word => some(word))
      ring.push(none)
      at = ring.find(@arrowed) else panic("the arrows' word isn't listed")
      (key, step) = if dice.below(3) == 0 { ("up", -1) } else { ("down", 1) }
      tab.press(key)
      self = Aim { typed: @typed, arrowed: ring[(at + step).floor_mod(ring.size)] }
    }
    4 => {
      tab.press("escape")
      @arrowed = none
    }
    5..=6 => {
      (list, rows) = (tab.bounding_box(css(".words")), tab.bounding_boxes(css("[role=option]")))
      top = rows.count(row => row.y < list.y)
      at = top + dice.below(min(5, rows.size - top))
      tab.point_at(css(".words"), F64(20 + dice.below(200)), rows[at].y + 10.0 - list.y)
      self = Aim { typed: @typed, pointed: listed(tab)[at] }
    }
    7 => {
      tab.hover(css("h1"))
      @pointed = none
    }
    8 => {
      tab.press(if @typed == "BE" { "e" } else { "backspace" })
      self = Aim { typed: if @typed == "BE" { "BEE" } else { "BE" } }
    }
    9..=11 => if @typed == "BE" {
      // The wheel turns in the middle of the list, and brings a word there, or the gap above it.
      (list, rows) = (tab.bounding_box(css(".words")), tab.bounding_boxes(css("[role=option]")))
      (at, is_on_word) = (8 + dice.below(rows.size - 16), dice.below(3) > 0)
      distance = rows[at].y + (if is_on_word { 10.0 } else { -1.5 }) - list.y - list.height / 2.0
      if distance.abs() < 1.0 { return }
      tab.scroll_by(css(".words"), 0.0, distance.round())
      self = Aim { typed: @typed, pointed: if is_on_word { listed(tab)[at] } else { none } }
    }
    else => {
      tab.press("enter")
      expect queued_words(tab) == [@arrowed else @typed]
      for key in ["backspace", "b", "e"] { tab.press(key) }
      self = Aim {}
    }
  }
}

test "whatever keys, pointer and wheel do, the outline, the forecast and Enter agree" {
  set_time_limit(120s)
  tab = search_in("School Yard", "be")
  rest = after(:school, [])
  var dice = random.new(each(1, 2)), aim = Aim {}
  for _ in 0..80 {
    aim.take_step(tab, edit dice)
    expect tab.value("Next word") == aim.typed and on_arrows(tab).first() == aim.arrowed
    expect sentence(tab)
      == forecast.describe(rest, aim.arrowed else aim.pointed else aim.typed, "kite")
  }
}
