import random
import test_tabs { BrowserTab, css, open_blank_tab, role, wait }
import ./helpers {
  choose, enter, forecast_shown, goals_done, headings, height, letter_now, lines, listed,
  marked_letters, notice, on_arrows, open_game, option, outcomes, queued, queued_words, search_in,
  sentence, starting_like, wait_beats,
}
import ./samples { after }

with test_tabs

test "an idea is queued by a click, once" {
  tab = open_game()
  expect listed(tab)[..3] == ["BANANA", "MOON", "PUMPKIN"]
  tab.double_click(option("BANANA"))
  expect queued_words(tab) == ["BANANA"] and tab.is_focused("Next word")
  expect tab.texts(css("[aria-disabled=true] .spelling")) == ["BANANA"]
  tab.click("Take back")
  expect tab.count(css("[aria-disabled=true]")) == 0
}

test "a double click on a match doesn't also queue the idea that takes its place" {
  tab = open_game()
  tab.type("Next word", "pump")
  tab.double_click(option("PUMP"))
  expect queued_words(tab) == ["PUMP"]
}

test "pointing at a word tries it out, and leaving it goes back to what's typed" {
  tab = open_game()
  tab.type("Next word", "pump")
  expect listed(tab) == ["PUMP", "PUMPING", "PUMPKIN", "PUMPKINS"]
  expect headings(tab) == ["4 words start like that"]
  tab.hover(option("PUMPKIN"))
  expect forecast_shown(tab) == "6 of 7 would help. Ends at 30°."
  tab.hover(css("h1"))
  expect forecast_shown(tab) == "3 of 4 would help. Ends at 12°."
}

test "the arrow keys try words out, and Enter queues the one that they're on" {
  tab = open_game()
  tab.press("down")
  tab.press("down")
  expect forecast_shown(tab) == "2 of 4 would help. Ends at 0°."
  tab.press("enter")
  expect queued_words(tab) == ["MOON"] and forecast_shown(tab) == ""
  tab.press("enter")
  expect queued_words(tab) == ["MOON"]
}

test "Enter queues just what was typed, and never a longer word that starts with it" {
  tab = open_game()
  tab.press("down")
  enter(tab, "pumpk")
  expect queued_words(tab).is_empty() and notice(tab) == "PUMPK isn't in her list."
}

test "the rhythm keys find words by their pattern" {
  tab = open_game()
  tab.click("> any consonant")
  for _ in 0..5 { tab.click("< any vowel") }
  expect tab.value("Next word") == "><<<<<" and starting_like(tab) == ["QUEUEING"]
  tab.click("Queue")
  expect notice(tab) == "That's a rhythm. Pick a word below that has it."
  tab.click("< any vowel")
  expect headings(tab)[0] == "No word in her list starts like that"
    and starting_like(tab).is_empty()
  tab.click("Clear")
  expect listed(tab).size == 12
}

test "a long list is shown a part at a time" {
  tab = open_game()
  tab.type("Next word", "b")
  expect listed(tab).size == 60
  tab.click("Show more")
  expect listed(tab).size == 120
  tab.type("Next word", "s")
  expect listed(tab).size == 60
}

test "each idea shows what it would do after the queued words, however far she has got" {
  tab = open_game()
  expect listed(tab).join(" ")
    == "BANANA MOON PUMPKIN TOMATO APPLE CAT ORIGAMI SPLASH LEMON ANIMAL EMU OPERA"
  expect outcomes(tab, ["BANANA", "ORIGAMI", "ANIMAL", "MOON"])
    == ["wins the apple, 36°", "wins the apple, 42°", "36°", "0°"]

  enter(tab, "banana")
  expect letter_now(tab) == "B"
  expect outcomes(tab, ["BANANA", "ANIMAL", "OPERA", "TOMATO"])
    == ["used", "steps off at 0°", "steps off at 6°", "72°"]
}

test "outcomes follow a reload, Take back and a change of playground, and end with the ride" {
  tab = open_game()
  tab.paste("Next word", "banana tomato ")
  asked: List<Text> = ["CAT", "LEMON", "PUMPKIN", "BANANA", "TOMATO"]
  expect outcomes(tab, asked) == ["90°", "too high", "too high", "used", "used"]
  tab.reload()
  expect outcomes(tab, asked) == ["90°", "too high", "too high", "used", "used"]

  choose(tab, "School Yard")
  expect outcomes(tab, ["BANANA", "FANTASTIC"]) == ["0°", "41.6°"]
  choose(tab, "Back Garden")
  tab.click("Take back")
  expect outcomes(tab, ["CAT", "LEMON"]) == ["54°", "66°"]

  enter(tab, "animal")
  expect listed(tab).size == 12 and tab.count(css(".outcome")) == 0
  expect tab.count(role(:option, "BANANA")) == 1
}

test "a search of signs has a row for each rhythm, sixty at a time" {
  tab = search_in("School Yard", ">><")
  expect headings(tab) == ["90 rhythms start like that (509 words)"] and lines(tab).size == 60
  expect lines(tab)[..4]
    == ["GNU 13.9° 5 more", "THUNDERSTORM 24°", "GRANDFATHER 25° 3 more", "SPONTANEOUS 34.6°"]
  expect tab.count(role(:option, "GNU, 13.9°, 5 more")) == 1

  // An open row counts as one.
  tab.click("5 more like GNU")
  expect lines(tab).size == 60 and listed(tab).size == 65
  tab.click("Show more")
  expect lines(tab).size == 90 and listed(tab).last() == "BLUE"
  expect tab.is_visible("10 more like BLUE") and not tab.is_visible("Show more")
}

test "a row shows its first unused word, and opens to pick from the others" {
  tab = search_in("School Yard", ">><")
  tab.click(option("GNU"))
  tab.type("Next word", ">><")
  expect lines(tab)[0] == "SHE 27.7° 5 more"
  tab.click("5 more like SHE")
  expect tab.attribute("5 more like SHE", "aria-expanded") == "true"
  expect listed(tab)[..7] == ["SHE", "GNU", "SKI", "THE", "TWO", "WHO", "THUNDERSTORM"]
  expect outcomes(tab, ["GNU", "SKI", "THE", "TWO", "WHO"])
    == ["used", "27.7°", "27.7°", "27.7°", "27.7°"]
  expect queued_words(tab) == ["GNU"] and tab.value("Next word") == ">><"
  tab.hover(option("TWO"))
  expect forecast_shown(tab).ends_with("Ends at 27.7°.")
  tab.click(option("TWO"))
  expect queued_words(tab) == ["GNU", "TWO"]
}

test "Right opens the row that the arrows are on, and Left closes it and keeps their place" {
  tab = search_in("School Yard", "grandmother >><")
  for key in ["down", "down", "down", "right"] { tab.press_in("Next word", key) }
  expect listed(tab)[2..6] == ["GRANDFATHER", "GRANDMOTHER", "GRASSHOPPER", "STORYTELLER"]
  expect on_arrows(tab) == ["GRANDFATHER"]
  for _ in 0..each(0, 1, 2) { tab.press("down") }
  tab.press("left")
  expect on_arrows(tab) == ["GRANDFATHER"] and listed(tab)[3] == "SPONTANEOUS"
  expect queued_words(tab) == ["GRANDMOTHER"]
  for key in ["right", "down", "enter"] { tab.press(key) }
  expect queued_words(tab) == ["GRANDMOTHER", "GRASSHOPPER"]
}

test "Left and Right still move the caret when they have no row to open or close" {
  tab = search_in("School Yard", ">><")
  for key in ["down", "left", "left", "a"] { tab.press_in("Next word", key) }
  expect tab.value("Next word") == ">A><"
}

test "Tab reaches a row's button, and then the words that it opens" {
  tab = search_in("School Yard", ">><")
  tab.focus("Clear")
  tab.press("tab")
  expect tab.is_focused("5 more like GNU")
  key = each("enter", "space")
  tab.press(key)
  expect queued_words(tab).is_empty() and listed(tab)[1] == "SHE"
  for next in ["tab", "tab", key] { tab.press(next) }
  expect queued_words(tab) == ["SKI"] and tab.is_focused("Next word")
}

test "a row whose words are all used shows its first, and still opens" {
  tab = search_in("School Yard", "steamroller wheelbarrow >><<>><>><>")
  expect lines(tab)[0] == "STEAMROLLER used 1 more"
  tab.click("1 more like STEAMROLLER")
  expect outcomes(tab, ["WHEELBARROW"]) == ["used"]
}

test "a new search closes the rows, and goes back to the top of the list" {
  tab = search_in("School Yard", ">><")
  top = tab.bounding_box(option("GNU"))
  tab.click("5 more like GNU")
  tab.scroll_by(css(".words"), 0.0, 500.0)
  expect tab.bounding_box(option("GNU")).y < top.y
  tab.type("Next word", ">>")
  tab.type("Next word", ">><")
  expect listed(tab).size == 60 and tab.bounding_box(option("GNU")) == top
}

test "the list holds still while she performs" {
  tab = search_in("School Yard", "fantastic pencil >><")
  tab.click("Show more")
  tab.click("10 more like BLUE")
  tab.press_in("Next word", "up")
  before = (lines(tab), on_arrows(tab), tab.bounding_boxes(css(".line")))
  expect before.1.size == 1
  for _ in 0..4 {
    wait_beats(4)
    expect (lines(tab), on_arrows(tab), tab.bounding_boxes(css(".line"))) == before
  }

  expect marked_letters(tab) == 15
}

test "near fits follow under their own heading, and count toward the sixty" {
  tab = search_in("Midnight Oak", "queue ><<<<")
  expect headings(tab) == ["4 rhythms start like that (5 words)", "Near fits: 58 rhythms"]
  expect lines(tab)[..4] == ["QUEUE used", "QUEUEING 24.2°", "QUEUING 12.2°", "QUEUED 10.3° 1 more"]
  expect listed(tab)[4..7] == ["BEAU", "KALEIDOSCOPE", "CAULIFLOWER"]
  expect outcomes(tab, listed(tab)[4..7]) == ["9.6°", "24.7°", "9.3°"]
  expect tab.count(css(".words h3 ~ .line")) == 56
  tab.click("Show more")
  expect tab.count(css(".words h3 ~ .line")) == 58 and not tab.is_visible("Show more")

  tab.type("Next word", "><<<<" + "><>><><>")
  expect lines(tab).is_empty() and headings(tab) == ["No word in her list starts like that"]
}

test "Her signs replaces what's typed with the signs after the queued words" {
  tab = search_in("Riverbank", "springboard cat")
  tab.press_in("Next word", "down")
  tab.click("Her signs")
  expect tab.value("Next word") == "><<>><<<<<<>" and queued_words(tab) == ["SPRINGBOARD"]
  expect tab.is_focused("Next word")
  expect headings(tab) == ["No word in her list starts like that", "Near fits: 59 rhythms"]
  expect lines(tab)[..3]
    == ["MOUNTAINEER 46.1°", "BOATHOUSE 49.8° 5 more", "COURTEOUS wins the feather, 63.1°"]
  expect lines(tab).size == 59
    and listed(tab)[58] == "STATUE"
    and tab.is_visible("1 more like STATUE")

  tab.click(option("COURTEOUS"))
  wait_beats(20)
  expect height(tab) == "63.1°" and goals_done(tab) == 1
}

test "on a small phone, every row's word and outcome can be read whole" {
  tab = search_in("Riverbank", "springboard ")
  tab.resize(320, 568)
  tab.click("Her signs")
  tab.click("5 more like BOATHOUSE")
  expect not tab.overflows_horizontally(
    css("html, .desk, .words, .line, [role=option], .line button")
  )
  outcome_boxes = tab.bounding_boxes(css(".outcome"))
  word_boxes = tab.bounding_boxes(css(".spelling"))
  expect word_boxes.size == 64
  for at, whole in tab.bounding_boxes(css("[role=option]")) {
    expect not word_boxes[at].overlaps(outcome_boxes[at])
    for part in [word_boxes[at], outcome_boxes[at]] {
      expect whole.x <= part.x and part.x + part.width <= whole.x + whole.width <= 320.0
      expect whole.y <= part.y and part.y + part.height <= whole.y + whole.height
    }
  }
}

test "no search button is alone on its line" {
  tab = open_blank_tab()
  if each(false, true) { tab.add_touch_screen() }
  tab.visit("/")
  for width in [320, 360, 390, 412, 440, 600, 1280] {
    tab.resize(width, 800)
    boxes = tab.bounding_boxes(css(".keys button"))
    expect boxes.size == 4 and boxes.all(box => boxes.count(other => other.y == box.y) >= 2)
    expect not tab.overflows_horizontally(css("html, .keys, .keys button"))
  }
}

test "a tap on Her signs leaves the field without the focus, which would bring up a keyboard" {
  tab = open_blank_tab()
  tab.add_touch_screen()
  tab.visit("/")
  if each(false, true) { tab.tap("Next word") }
  tab.tap("Her signs")
  expect tab.value("Next word") == "><><><<><><" and not tab.is_focused("Next word")
}

test "Her signs works whatever is in the field, even if the chart has no signs after that" {
  tab = search_in("Back Garden", "banana tomato ")
  tab.type("Next word", each("lemon", "neighborhoods"))
  tab.press_in("Next word", "enter")
  tab.click("Her signs")
  expect tab.value("Next word") == "<><><><><><" and notice(tab) == ""
  expect queued_words(tab) == ["BANANA", "TOMATO"]
}

test "Her signs is disabled once she has all her words" {
  tab = search_in("Back Garden", "banana ")
  expect not tab.is_disabled("Her signs")
  enter(tab, "animal")
  expect tab.is_disabled("Her signs")
}

test "Her signs is disabled while she has no safe way" {
  tab = search_in("Autumn Orchard", "afternoon airmail carrots ")
  expect tab.is_disabled("Her signs") and listed(tab)[0] == "AFTERNOON"
  expect outcomes(tab, listed(tab)) == ["used"] + List.filled(11, Text("too high"))
  tab.click("Take back")
  tab.click("Her signs")
  expect tab.value("Next word").size == 12 and queued_words(tab) == ["AFTERNOON", "AIRMAIL"]
}

test "a used word in the field is said to be used, before Enter is pressed" {
  tab = search_in("Back Garden", "cat cat")
  expect sentence(tab) == "CAT has been used, and words can't be repeated." and notice(tab) == ""
  expect listed(tab).join(" ")
    == "CAT CATCH CATNAP CATFISH CATNAPS CATEGORY CATAMARAN CATCHPHRASE CATERPILLAR"
  expect outcomes(tab, ["CAT", "CATCH", "CATNAP"]) == ["used", "0°", "18°"]
  expect tab.count(css(".line button")) == 0 and headings(tab) == ["9 words start like that"]
  for key in ["c", "h"] { tab.press_in("Next word", key) }
  expect sentence(tab) == "1 of 5 would help. Ends at 0°."
}

test "another word that's tried out has its forecast, and so has one that's taken back" {
  tab = search_in("Back Garden", "cat cat")
  tab.hover(option("CATCH"))
  expect sentence(tab) == "1 of 5 would help. Ends at 0°."
  tab.hover(option("CAT"))
  expect sentence(tab) == "CAT has been used, and words can't be repeated."
  tab.click("Take back")
  expect sentence(tab) == "3 of 3 would help. Ends at 18°."
}

test "closing a row by the keys tries out its word, wherever the pointer was left" {
  tab = search_in("School Yard", ">><")
  tab.hover(option("GNU"))
  for key in ["down", "down", "down", "right", "down", "left"] { tab.press_in("Next word", key) }
  expect forecast_shown(tab).ends_with("Ends at 25°.")
}

test "Left has no row to close once the pointer has moved onto a word" {
  tab = search_in("School Yard", ">><")
  for key in ["down", "down", "down", "right"] { tab.press_in("Next word", key) }
  tab.hover(option("GNU"))
  tab.press("left")
  expect listed(tab)[3] == "GRANDMOTHER" and forecast_shown(tab).ends_with("Ends at 13.9°.")
}

// Looks for a word by Her signs or at random, and opens a row. None of that may change her ride.
fn browse(tab: BrowserTab, edit dice: random.Rng) {
  before = (queued(tab), tab.stored(:local, "pumping-the-swing-ride-seaside"))
  tab.type("Next word", List.filled_by(5, _ => Text(["<", ">"][dice.below(2)])).join(""))
  if dice.below(3) > 0 and not tab.is_disabled("Her signs") { tab.click("Her signs") }
  for key in ["down", "right"] { tab.press_in("Next word", key) }
  expect (queued(tab), tab.stored(:local, "pumping-the-swing-ride-seaside")) == before
}

test "whatever the list shows for a word is what happens once it's picked" {
  set_time_limit(120s)
  tab = search_in("Seaside", "")
  tab.set_frame_rate(2)
  var dice = random.new(1), seen = Set<Text>()
  for _ in 0..14 {
    browse(tab, edit dice)
    (before, done_before) = (queued_words(tab), goals_done(tab))
    word = listed(tab)[dice.below(3)]
    caption = outcomes(tab, [word])[0]
    tab.click(option(word))
    wait_beats(word.size + 2)

    expect queued_words(tab) == before + [word]
    expect caption == match goals_done(tab) {
      2 => "steps off at {height(tab)}"
      1 if done_before == 0 => "wins the sun hat, {height(tab)}"
      else => height(tab)
    }

    seen.add(caption.cut(' ').0)
    if caption.starts_with("steps off") { tab.click("Take back") }
    if dice.below(4) == 0 { tab.reload() }
  }

  expect seen.has("wins") and seen.has("steps")
}

test "a row's word that's shown as too high is refused for that" {
  tab = search_in("Back Garden", "banana tomato ><><><")
  word = listed(tab)[0]
  expect outcomes(tab, [word]) == ["too high"]
  tab.click(option(word))
  expect notice(tab) == "{word} would take her past 90°, and the ropes would go slack."
  expect queued_words(tab) == ["BANANA", "TOMATO"] and tab.value("Next word") == "><><><"
}

test "Escape or the pointer lets go of the word that the arrows are on" {
  tab = search_in("Back Garden", "cat")
  for _ in 0..2 { tab.press_in("Next word", "down") }
  expect on_arrows(tab) == ["CATCH"] and sentence(tab) == "4 of 5 would help. Ends at 18°."
  if each(true, false) { tab.press("escape") } else { tab.hover(option("CAT")) }
  expect on_arrows(tab).is_empty() and tab.attribute("Next word", "aria-activedescendant") is none
  expect tab.value("Next word") == "CAT" and sentence(tab) == "3 of 3 would help. Ends at 18°."
  if each(false, true) {
    tab.press("down")
    expect on_arrows(tab) == ["CAT"]
  }

  tab.press("enter")
  expect queued_words(tab) == ["CAT"]
}

test "the forecast is for the word that the wheel brings under the pointer" {
  tab = open_game()
  tab.hover(option("BANANA"))
  expect sentence(tab) == "6 of 6 would help. Reaches the apple. Ends at 36°."
  row_height = tab.bounding_box(option("MOON")).y - tab.bounding_box(option("BANANA")).y
  tab.scroll_by(option("BANANA"), 0.0, row_height)
  expect sentence(tab) == "2 of 4 would help. Ends at 0°."
  chart = tab.name_of(css("#chart"))
  tab.pointer_down()
  tab.pointer_up()
  expect queued_words(tab) == ["MOON"] and tab.name_of(css("#chart")) == chart
}

test "the forecast also follows when the wheel scrolls the whole page under the pointer" {
  tab = search_in("Back Garden", "pump")
  tab.resize(600, 700)
  tab.hover(option("PUMP"))
  row_height = tab.bounding_box(option("PUMPING")).y - tab.bounding_box(option("PUMP")).y
  tab.scroll_by(option("PUMP"), 0.0, 2.0 * row_height)
  expect sentence(tab) == "6 of 7 would help. Ends at 30°."
}

test "the forecast stays with the arrows when they scroll the list under the pointer" {
  tab = search_in("Back Garden", "b")
  tab.hover(option("BE"))
  if each(false, true) { tab.scroll_by(option("BE"), 0.0, 60.0) }
  for _ in 0..20 { tab.press("down") }
  wait(500ms)
  expect on_arrows(tab) == ["BUT"] and sentence(tab) == "3 of 3 would help. Ends at 18°."
  tab.press("enter")
  expect queued_words(tab) == ["BUT"]
}

// What the player has last picked out, each way. No words are queued between steps.
data Aim { typed: Text = "BE", arrowed: Text? = none, pointed: Text? = none }

fn Aim.take_step(edit self, tab: BrowserTab, edit dice: random.Rng) {
  match dice.below(13) {
    0..=3 => {
      // The arrows go round the words, by way of the field.
      var ring = listed(tab).map(word => some(word))
      ring.push(none)
      at = ring.find(@arrowed) else panic("the arrows' word isn't listed")
      (key, step) = if dice.below(3) == 0 { ("up", -1) } else { ("down", 1) }
      tab.press(key)
      self = Aim { typed: @typed, arrowed: ring[(at + step).floor_mod(ring.size)] }
    }
    4 => {
      tab.press("escape")
      @arrowed = none
    }
    5..=6 => {
      (list, rows) = (tab.bounding_box(css(".words")), tab.bounding_boxes(css("[role=option]")))
      top = rows.count(row => row.y < list.y)
      at = top + dice.below(min(5, rows.size - top))
      tab.point_at(css(".words"), F64(20 + dice.below(200)), rows[at].y + 10.0 - list.y)
      self = Aim { typed: @typed, pointed: listed(tab)[at] }
    }
    7 => {
      tab.hover(css("h1"))
      @pointed = none
    }
    8 => {
      tab.press(if @typed == "BE" { "e" } else { "backspace" })
      self = Aim { typed: if @typed == "BE" { "BEE" } else { "BE" } }
    }
    9..=11 => if @typed == "BE" {
      // The wheel turns in the middle of the list, and brings a word there, or the gap above it.
      (list, rows) = (tab.bounding_box(css(".words")), tab.bounding_boxes(css("[role=option]")))
      (at, is_on_word) = (8 + dice.below(rows.size - 16), dice.below(3) > 0)
      distance = rows[at].y + (if is_on_word { 10.0 } else { -1.5 }) - list.y - list.height / 2.0
      if distance.abs() < 1.0 { return }
      tab.scroll_by(css(".words"), 0.0, distance.round())
      self = Aim { typed: @typed, pointed: if is_on_word { listed(tab)[at] } else { none } }
    }
    else => {
      tab.press("enter")
      expect queued_words(tab) == [@arrowed else @typed]
      for key in ["backspace", "b", "e"] { tab.press(key) }
      self = Aim {}
    }
  }
}

test "whatever keys, pointer and wheel do, the outline, the forecast and Enter agree" {
  set_time_limit(120s)
  tab = search_in("School Yard", "be")
  rest = after(:school, [])
  var dice = random.new(each(1, 2)), aim = Aim {}
  for _ in 0..80 {
    aim.take_step(tab, edit dice)
    expect tab.value("Next word") == aim.typed and on_arrows(tab).first() == aim.arrowed
    expect sentence(tab)
      == forecast.describe(rest, aim.arrowed else aim.pointed else aim.typed, "kite")
  }
}

test "the list's heading counts her words, or those that were found" {
  tab = open_game()
  expect headings(tab) == ["Ideas, from her list of 3,214 words"]
  tab.type("Next word", "PUMPKINS")
  expect headings(tab) == ["1 word starts like that"]
  tab.type("Next word", "><<<<<")
  expect headings(tab) == ["1 rhythm starts like that (1 word)", "Near fits: 127 rhythms"]
}

test "the arrows keep their word when the wheel scrolls the page with the pointer outside the list" {
  tab = open_game()
  tab.resize(600, 700)
  tab.type("Next word", "pump")
  for _ in 0..2 { tab.press("down") }
  tab.hover(css("#chart"))
  before = tab.bounding_box(css("#chart"))
  tab.scroll_by(css("#chart"), 0.0, 20.0)
  expect tab.bounding_box(css("#chart")).y == before.y - 20.0
  expect on_arrows(tab) == ["PUMPING"] and sentence(tab) == "4 of 7 would help. Ends at 6°."
  tab.press("enter")
  expect queued_words(tab) == ["PUMPING"]
}

test "the list begins afresh when a ride is watched again" {
  tab = search_in("Back Garden", "banana animal >><")
  tab.click("Show more")
  tab.click("5 more like GNU")
  tab.press_in("Next word", "down")
  expect on_arrows(tab) == ["GNU"] and listed(tab).size == 95
  wait_beats(12)
  tab.click("Watch again")
  expect on_arrows(tab).is_empty() and listed(tab).size == 60 and tab.value("Next word") == ">><"
}
