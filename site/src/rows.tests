fn on_show(rows: [Row]) -> List<Text> { rows.map(row => row.shown) }

expect is_all_signs("<") and is_all_signs("><<")
expect not is_all_signs("") and not is_all_signs("><A") and not is_all_signs("M<<")

test "the row that's as long as the search leads, and the rest go longest first" {
  rows = fitting(">><", Set())
  expect rows.size == 90 and rows.sum(row => row.words.size) == 509
  expect on_show(rows[..4]) == ["GNU", "THUNDERSTORM", "GRANDFATHER", "SPONTANEOUS"]
  expect rows[89].shown == "BLUE" and rows[89].others().size == 10
}

test "a row shows its first unused word, or its first if all are used" {
  row = fitting(">><", Set.of(["GNU", "SKI"]))[0]
  expect row.shown == "SHE" and row.others() == ["GNU", "SKI", "THE", "TWO", "WHO"]
  expect fitting(">><", Set.of(row.words))[0].shown == "GNU"
}

test "rows of one length go by the word on show, so using a word can move its row" {
  used: Set<Text> = Set.of(["GRANDFATHER", "GRANDMOTHER", "GRASSHOPPER"])
  expect on_show(fitting(">><", Set())[2..5]) == ["GRANDFATHER", "SPONTANEOUS", "STEAMROLLER"]
  expect on_show(fitting(">><", used)[2..5]) == ["SPONTANEOUS", "STEAMROLLER", "STORYTELLER"]
}
