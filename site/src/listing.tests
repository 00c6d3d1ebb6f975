import test_tabs { css, role }
import ./helpers {
  forecast_shown, headings, lines, listed, marked_letters, on_arrows, open_game, option, outcomes,
  queued_words, search_in, wait_beats,
}

with test_tabs

test "the list's heading counts her words, or those that were found" {
  tab = open_game()
  expect headings(tab) == ["Ideas, from her list of 3,214 words"]
  tab.type("Next word", "PUMPKINS")
  expect headings(tab) == ["1 word starts like that"]
  tab.type("Next word", "><<<<<")
  expect headings(tab) == ["1 rhythm starts like that (1 word)", "Near fits: 127 rhythms"]
}

test "a long list is shown a part at a time" {
  tab = open_game()
  tab.type("Next word", "b")
  expect listed(tab).size == 60
  tab.click("Show more")
  expect listed(tab).size == 120
  tab.type("Next word", "s")
  expect listed(tab).size == 60
}

test "a search of signs has a row for each rhythm, sixty at a time" {
  tab = search_in("School Yard", ">><")
  expect headings(tab) == ["90 rhythms start like that (509 words)"] and lines(tab).size == 60
  expect lines(tab)[..4]
    == ["GNU 13.9° 5 more", "THUNDERSTORM 24°", "GRANDFATHER 25° 3 more", "SPONTANEOUS 34.6°"]
  expect tab.count(role(:option, "GNU, 13.9°, 5 more")) == 1

  // An open row counts as one.
  tab.click("5 more like GNU")
  expect lines(tab).size == 60 and listed(tab).size == 65
  tab.click("Show more")
  expect lines(tab).size == 90 and listed(tab).last() == "BLUE"
  expect tab.is_visible("10 more like BLUE") and not tab.is_visible("Show more")
}

test "a row shows its first unused word, and opens to pick from the others" {
  tab = search_in("School Yard", ">><")
  tab.click(option("GNU"))
  tab.type("Next word", ">><")
  expect lines(tab)[0] == "SHE 27.7° 5 more"
  tab.click("5 more like SHE")
  expect tab.attribute("5 more like SHE", "aria-expanded") == "true"
  expect listed(tab)[..7] == ["SHE", "GNU", "SKI", "THE", "TWO", "WHO", "THUNDERSTORM"]
  expect outcomes(tab, ["GNU", "SKI", "THE", "TWO", "WHO"])
    == ["used", "27.7°", "27.7°", "27.7°", "27.7°"]
  expect queued_words(tab) == ["GNU"] and tab.value("Next word") == ">><"
  tab.hover(option("TWO"))
  expect forecast_shown(tab).ends_with("Ends at 27.7°.")
  tab.click(option("TWO"))
  expect queued_words(tab) == ["GNU", "TWO"]
}

test "a row whose words are all used shows its first, and still opens" {
  tab = search_in("School Yard", "steamroller wheelbarrow >><<>><>><>")
  expect lines(tab)[0] == "STEAMROLLER used 1 more"
  tab.click("1 more like STEAMROLLER")
  expect outcomes(tab, ["WHEELBARROW"]) == ["used"]
}

test "near fits follow under their own heading, and count toward the sixty" {
  tab = search_in("Midnight Oak", "queue ><<<<")
  expect headings(tab) == ["4 rhythms start like that (5 words)", "Near fits: 58 rhythms"]
  expect lines(tab)[..4] == ["QUEUE used", "QUEUEING 24.2°", "QUEUING 12.2°", "QUEUED 10.3° 1 more"]
  expect listed(tab)[4..7] == ["BEAU", "KALEIDOSCOPE", "CAULIFLOWER"]
  expect outcomes(tab, listed(tab)[4..7]) == ["9.6°", "24.7°", "9.3°"]
  expect tab.count(css(".words h3 ~ .line")) == 56
  tab.click("Show more")
  expect tab.count(css(".words h3 ~ .line")) == 58 and not tab.is_visible("Show more")

  tab.type("Next word", "><<<<" + "><>><><>")
  expect lines(tab).is_empty() and headings(tab) == ["No word in her list starts like that"]
}

test "a new search closes the rows, and goes back to the top of the list" {
  tab = search_in("School Yard", ">><")
  top = tab.bounding_box(option("GNU"))
  tab.click("5 more like GNU")
  tab.scroll_by(css(".words"), 0.0, 500.0)
  expect tab.bounding_box(option("GNU")).y < top.y
  tab.type("Next word", ">>")
  tab.type("Next word", ">><")
  expect listed(tab).size == 60 and tab.bounding_box(option("GNU")) == top
}

test "the list begins afresh when a ride is watched again" {
  tab = search_in("Back Garden", "banana animal >><")
  tab.click("Show more")
  tab.click("5 more like GNU")
  tab.press_in("Next word", "down")
  expect on_arrows(tab) == ["GNU"] and listed(tab).size == 95
  wait_beats(12)
  tab.click("Watch again")
  expect on_arrows(tab).is_empty() and listed(tab).size == 60 and tab.value("Next word") == ">><"
}

test "the list holds still while she performs" {
  tab = search_in("School Yard", "fantastic pencil >><")
  tab.click("Show more")
  tab.click("10 more like BLUE")
  tab.press_in("Next word", "up")
  before = (lines(tab), on_arrows(tab), tab.bounding_boxes(css(".line")))
  expect before.1.size == 1
  for _ in 0..4 {
    wait_beats(4)
    expect (lines(tab), on_arrows(tab), tab.bounding_boxes(css(".line"))) == before
  }

  expect marked_letters(tab) == 15
}
