// The player's best ride in each playground.
import json { Json }
import ./playgrounds { Place }
import ./ride { ride_of }

// The words are saved, and not their count, so that a score is only believed if it still works.
pub data Progress { best: Map<Text, List<Text>> = Map() }
Progress is Json

fn finishes(place: Place, words: [Text]) -> Bool {
  ride_of(playgrounds.at(place).course, words)?.is_finished() else false
}

// The fewest words that the player has finished this playground with.
pub fn Progress.fewest(self, place: Place) -> Int? {
  words = try @best.get(place.name)
  if finishes(place, words) { words.size } else { none }
}

pub fn Progress.record(edit self, place: Place, words: List<Text>) {
  // A finished ride counts unless there's a better one, and no score ever gets worse.
  claim if finishes(place, words) {
    @fewest(place) == min(words.size, old @fewest(place) else words.size)
  }

  claim if not finishes(place, words) { identical(self, old self) }
  claim every name, kept in old @best { name == place.name or @best.get(name) == kept }

  if not finishes(place, words) { return }
  if @fewest(place) is some(fewest) and fewest <= words.size { return }
  @best[place.name] = words
}

pub fn stars(words: Int, par: Int) -> Int {
  if words <= par { 3 } else if words <= par + 2 { 2 } else { 1 }
}
