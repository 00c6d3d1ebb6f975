import random

fn on_show(rows: [Row]) -> List<Text> { rows.map(row => row.shown) }

expect is_all_signs("<") and is_all_signs("><<")
expect not is_all_signs("") and not is_all_signs("><A") and not is_all_signs("M<<")

test "the row that's as long as the search leads, and the rest go longest first" {
  rows = fitting(">><", Set())
  expect rows.size == 90 and rows.sum(row => row.words.size) == 509
  expect on_show(rows[..4]) == ["GNU", "THUNDERSTORM", "GRANDFATHER", "SPONTANEOUS"]
  expect rows[89].shown == "BLUE" and rows[89].others().size == 10
}

test "a row shows its first unused word, or its first if all are used" {
  row = fitting(">><", Set.of(["GNU", "SKI"]))[0]
  expect row.shown == "SHE" and row.others() == ["GNU", "SKI", "THE", "TWO", "WHO"]
  expect fitting(">><", Set.of(row.words))[0].shown == "GNU"
}

test "rows of one length go by the word on show, so using a word can move its row" {
  used: Set<Text> = Set.of(["GRANDFATHER", "GRANDMOTHER", "GRASSHOPPER"])
  expect on_show(fitting(">><", Set())[2..5]) == ["GRANDFATHER", "SPONTANEOUS", "STEAMROLLER"]
  expect on_show(fitting(">><", used)[2..5]) == ["SPONTANEOUS", "STEAMROLLER", "STORYTELLER"]
}

test "a near fit needs four letters that agree, and may have two that don't" {
  near = near_fits("><<>><<<<<<>", Set()).flat_map(row => row.words)

  // Of these, four agree and none don't, four and two, three and none, three and one, and six and
  // three.
  expect near.has("MOON") and near.has("STATUE")
  for word in ["BEE", "BEAU", "FOOTPRINT"] { expect words.is_listed(word) and not near.has(word) }
}

test "three signs are too few for a near fit, and thirteen find nothing" {
  expect near_fits(">><", Set()).is_empty()
  expect not near_fits("><<>>><>><<>", Set()).is_empty()
  expect near_fits("><<>>><>><<>>", Set()).is_empty() and fitting("><<>>><>><<>>", Set()).is_empty()
}

// The near fits' heading is drawn above the first of them, so it would be missing if sixty rows
// came before that. It takes five signs to have any, and more signs only leave fewer rows before
// them.
test "near fits always begin within the first sixty rows" (leans: [Lean; 5]) {
  signs = leans.map(lean => Text(words.sign_of(lean))).join("")
  expect near_fits(signs[..4], Set()).is_empty() and fitting(signs, Set()).size < 60
}

// The rest is a slow model of the rules under "The list" in README.md, which goes word by word.
fn pattern_of(word: Str) -> Text {
  word.bytes.map(letter => Text(if "AEIOU".has(letter) { "<" } else { ">" })).join("")
}

// Which part a word is in, and its place there before the alphabet decides.
fn model_rank(word: Str, signs: Str) -> (Int, Int, Int)? {
  pattern = pattern_of(word)
  if signs.size >= 13 { return none }
  if pattern.starts_with(signs) {
    return (0, if pattern == signs { 0 } else { 1 }, -word.size)
  }

  var agree = 0, disagree = 0
  for at, sign in signs.bytes {
    if at >= pattern.size { break }
    if pattern[at] == sign { agree += 1 } else { disagree += 1 }
  }

  if agree < 4 or disagree > 2 { none } else { (1, -(agree - disagree), -word.size) }
}

fn model_part(part: Int, signs: Str, used: Set<Text>) -> List<Row> {
  var rows = Map<Text, Row>()
  for word in words.all.sorted() {
    if model_rank(word, signs)?.0 != part { continue }
    edit row = rows.get_or_insert(pattern_of(word), Row { words: [], shown: word })
    row.words.push(word)
    if used.has(row.shown) and not used.has(word) { row.shown = word }
  }

  rows.values().sorted_by(row => {
    (model_rank(row.shown, signs) else panic("it was found"), row.shown[..])
  })
}

test "rows agree with a slow model, whichever words are used" (leans: [Lean; 13], seed: u8) {
  var dice = random.new(seed)
  signs = leans[..1 + dice.below(13)].map(lean => Text(words.sign_of(lean))).join("")
  share = dice.below(5)
  used = Set.of(words.all.filter(_ => dice.below(4) < share))
  expect fitting(signs, used) == model_part(0, signs, used)
  expect near_fits(signs, used) == model_part(1, signs, used)
}
