// The player's best ride in each playground.
import json { Json }
import ./playgrounds { Place }
import ./ride { Ride, is_made_of, ride_of }

// The words are saved, and not their count, so that a score is only believed if it still works.
pub data BestRides { best: Map<Text, List<Text>> = Map() }
BestRides is Json

fn finishes(place: Place, words: [Text]) -> Bool {
  // The words of every ride that finishes in this playground count, and no others do.
  spec course = playgrounds.at(place).course
  claim result == any ride: Ride { is_made_of(ride, course, words) and ride.is_finished() }

  ride_of(playgrounds.at(place).course, words)?.is_finished() else false
}

// The fewest words that the player has finished this playground with.
pub fn BestRides.fewest(self, place: Place) -> Int? {
  claim result
    == if @best.get(place.name) is some(kept) and finishes(place, kept) {
      some(kept.size)
    } else {
      none
    }

  words = try @best.get(place.name)
  if finishes(place, words) { words.size } else { none }
}

pub fn BestRides.record(edit self, place: Place, words: List<Text>) {
  // A finished ride counts unless there's a better one, and no score ever gets worse.
  claim if finishes(place, words) {
    @fewest(place) == min(words.size, old @fewest(place) else words.size)
  }

  claim if not finishes(place, words) { identical(self, old self) }
  claim every name: Text { name == place.name or @best.get(name) == old @best.get(name) }

  if not finishes(place, words) { return }
  if @fewest(place) is some(fewest) and fewest <= words.size { return }
  @best[place.name] = words
}

pub fn BestRides.merged(self, other: BestRides) -> BestRides {
  // Each playground has the better of its two scores, or the only one that it has.
  claim every place: Place {
    result.fewest(place) == better(@fewest(place), other.fewest(place))
  }

  var both = self
  for at, place in Place.all {
    invariant every it: Place {
      both.fewest(it)
        == if Int(it) < at { better(@fewest(it), other.fewest(it)) } else { @fewest(it) }
    }

    if other.best.get(place.name) is some(words) { both.record(place, words) }
  }

  both
}

spec fn better(one: Int?, other: Int?) -> Int? {
  first = one else return other
  min(first, other else first)
}

pub fn stars(words: Int, par: Int) -> Int {
  claim 1 <= result <= 3
  claim (result == 3) == (words <= par) and (result == 1) == (words - par > 2)

  if words <= par { 3 } else if words <= par + 2 { 2 } else { 1 }
}
