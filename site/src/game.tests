import random
import test_tabs { BrowserTab, css, wait }
import ./helpers {
  choose, enter, has_result, height, marked_letters, marks, open_game, queued, queued_words,
  stars_shown, title, wait_beats,
}
import ./ride { Ride, ride_of }
import ./swing { degrees }

with test_tabs

test "a slow typist gets the same ride as a quick one" {
  tab = open_game()
  enter(tab, "cat")
  wait(each(0ms, 700ms, 5s))
  enter(tab, "emu")
  wait_beats(6)
  expect queued(tab) == ["CAT, C helps, A helps, T helps", "EMU, E helps, M helps, U helps"]
  expect height(tab) == "36°"
}

test "a hidden tab skips no letters" {
  tab = open_game()
  enter(tab, "banana")
  wait_beats(1)
  tab.hide()
  wait(1m)
  tab.show()
  wait(100ms)
  expect tab.count(css(".tile.helps")) == 2
}

test "taking back a word puts her where it began, and starting over stops her" {
  tab = open_game()
  expect tab.is_disabled("Take back") and tab.is_disabled("Start over")
  tab.paste("Next word", "cat emu ")
  wait_beats(5)
  expect tab.texts(css(".queue h2")) == ["2 words Par 2"]
  tab.click("Take back")
  expect queued_words(tab) == ["CAT"] and height(tab) == "18°"
  enter(tab, "emu")
  wait_beats(1)
  expect height(tab) == "24°"
  tab.click("Start over")
  wait_beats(1)
  expect queued(tab).is_empty() and height(tab) == "0°"
}

test "each playground keeps its own ride, which waits while the player is away" {
  tab = open_game()
  enter(tab, "banana")
  wait_beats(2)
  choose(tab, "Seaside")
  expect queued(tab).is_empty() and height(tab) == "0°"
  enter(tab, "banana")
  wait_beats(6)
  expect queued_words(tab) == ["BANANA"]
  choose(tab, "Back Garden")
  expect queued(tab) == ["BANANA, B helps, A helps"] and height(tab) == "12°"
  wait_beats(4)
  expect height(tab) == "36°"
}

// The swing's rules are proved, so this model borrows them. It checks the page's bookkeeping: which
// words each playground has, how many letters she has performed, and the best score.
data Visit {
  queued: List<Text> = [],
  performed: Int = 0,
  // She has stepped off after these very words, though they may be playing again.
  is_scored: Bool = false,
  fewest: Int? = none,
}

data Model { here: Place = :garden, visits: List<Visit> = [Visit {}, Visit {}] }

type Step =
  | say(Text)
  | perform(beats: Int)
  | take_back
  | remove(at: Int)
  | start_over
  | watch_again
  | switch
  | reload

fn Visit.letters(self) -> Int { @queued.sum(word => word.size) }

fn Visit.after_reload(self) -> Visit {
  if @is_scored { return Visit { fewest: @fewest } }
  var performed = 0
  for word in @queued {
    if performed + word.size > @performed { break }
    performed += word.size
  }

  Visit { ..self, performed }
}

fn Model.ride(self, queued: [Text]) -> Ride? { ride_of(playgrounds.at(@here).course, queued) }

fn Model.is_off(self, visit: Visit) -> Bool {
  visit.performed == visit.letters() and @ride(visit.queued)?.is_finished() == true
}

fn Model.opening_place(self) -> Place {
  if not @visits[Int(@here)].queued.is_empty() { return @here }
  Place.all[@visits.find_where(visit => visit.fewest is none) else @visits.size]
}

// Takes the step on the page and in the model, unless the page has no control for it just now.
fn Model.take_step(edit self, tab: BrowserTab, step: Step) {
  var visit = @visits[Int(@here)]
  is_off = @is_off(visit)
  match step {
    :say(word) => if not is_off {
      enter(tab, word)
      if @ride(visit.queued + [word]) is not none { visit.queued.push(word) }
    }
    :perform(beats) => {
      // With so few frames, she may be a letter either side of where the time would put her.
      wait_beats(min(beats, visit.letters() - visit.performed + 1))
      (due, seen) = (visit.performed + beats, marked_letters(tab))
      expect min(due - 1, visit.letters()) <= seen <= min(due + 1, visit.letters())
      visit.performed = seen
      if @is_off(visit) {
        visit.is_scored = true
        visit.fewest = min(visit.queued.size, visit.fewest else visit.queued.size)
      }
    }
    :take_back => if visit.queued.pop() is not none { tab.click("Take back") }
    :remove(at) => if copy visit.queued.get(at) is some(word) {
      tab.click("Remove {word}")
      others = visit.queued.filter(other => other != word)
      if @ride(others) is not none {
        visit.performed = min(visit.performed, visit.queued[..at].sum(earlier => earlier.size))
        visit.queued = others
      }
    }
    :start_over => if not visit.queued.is_empty() {
      tab.click("Start over")
      visit.queued = []
    }
    :watch_again => if is_off {
      tab.click("Watch again")
      visit.performed = 0
    }
    :switch => {
      @here = if @here == :garden { :school } else { :garden }
      choose(tab, playgrounds.at(@here).title)
      return
    }
    :reload => {
      tab.reload()
      @visits = @visits.map(other => other.after_reload())
      expect title(tab) == playgrounds.at(@opening_place()).title
      choose(tab, playgrounds.at(@here).title)
      return
    }
  }

  if visit.queued != @visits[Int(@here)].queued { visit.is_scored = false }
  visit.performed = min(visit.performed, visit.letters())
  @visits[Int(@here)] = visit
}

fn Model.expect_shown(self, tab: BrowserTab) {
  visit = @visits[Int(@here)]
  ride = @ride(visit.queued) else panic("a word was refused")
  performed = ride.beats()[..visit.performed]
  expect queued_words(tab) == visit.queued
  expect height(tab) == degrees(performed.last()?.after.motion.height() else 0)
  expect marks(tab).join("")
    == performed.map(beat => if beat.mark == :helps { "✓" } else { "✕" }).join("")
  expect marked_letters(tab) == visit.performed
  expect has_result(tab) == @is_off(visit)

  for at, par in [2, 3] {
    expect stars_shown(tab, Place.all[at]) == match @visits[at].fewest.map(fewest => fewest - par) {
      none => "☆☆☆"
      some(over) => if over <= 0 { "★★★" } else if over <= 2 { "★★☆" } else { "★☆☆" }
    }
  }
}

// Most words lead toward stepping off, or else a random player would never score. The others leave
// her where she was if she's at rest, and so only spoil the score.
fn Model.choose_step(self, edit dice: random.Rng, removes_words: Bool) -> Step {
  (spare, useful) = if @here == :garden {
    ("MOON", ["BANANA", "OPERA"])
  } else {
    ("BANANA", ["CHIMPANZEE", "AQUARIUM"])
  }

  // The rolls after the last of the other steps are removals.
  roll = dice.below(if removes_words { 31 } else { 25 })
  match roll {
    0..=6 => :say(useful.first_where(word => not @visits[Int(@here)].queued.has(word)) else spare)
    7 => :say(spare)
    8..=11 => :perform(100)
    12 => :take_back
    13 => :start_over
    14..=15 => :watch_again
    16..=18 => :switch
    19..=21 => :perform(4)
    22..=24 => :reload
    else => :remove(roll % max(@visits[Int(@here)].queued.size, 1))
  }
}

fn play_at_random(seed: u64, removes_words: Bool = false) {
  tab = open_game()
  tab.set_frame_rate(2)
  var model = Model {}, dice = random.new(seed)
  for _ in 0..60 {
    model.take_step(tab, model.choose_step(edit dice, removes_words))
    model.expect_shown(tab)
  }

  expect model.visits.any(visit => visit.fewest is not none)
}

test "rides and scores in two playgrounds agree with a plain model, whatever the player does" {
  set_time_limit(120s)
  play_at_random(each(1, 2, 3))
}

test "rides and scores agree with the plain model when the player also removes words" {
  set_time_limit(120s)
  play_at_random(each(1, 4), removes_words: true)
}
