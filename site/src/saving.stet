// Keeps unfinished rides in the browser. Each has a key of its own, so that neither damage nor
// another window's save can touch a ride in another playground.
import json
import ./bookmark { Bookmark }
import ./performance { Performance }
import ./playgrounds { Place }

const place_key = "pumping-the-swing-place"

fn ride_key(place: Place) -> Text { "pumping-the-swing-ride-{place.name}" }

// A ride that's missing, or can't be read, is an empty one.
pub fn load_ride(place: Place) -> Performance {
  text = Storage.get(:local, ride_key(place)) else ""
  bookmark = json.try_decode<Bookmark>(text) else Bookmark {}
  bookmark.resume(playgrounds.at(place).course)
}

// Returns false if the browser wouldn't save it.
pub fn save_ride(place: Place, show: Performance) -> Bool {
  Storage.set(:local, ride_key(place), json.encode(Bookmark(show)))
}

// Saves how far she has got, and forgets the ride once she has stepped off. Performing changes no
// words, so it mustn't undo another window's change, or bring back a ride that's being watched
// again.
pub fn save_progress(place: Place, show: Performance) {
  if load_ride(place).ride.words() != show.ride.words() { return }

  // If this fails, she only has more to perform after a reload.
  if show.has_stepped_off() {
    _ = Storage.set(:local, ride_key(place), none)
  } else {
    _ = save_ride(place, show)
  }
}

// A window that's reloaded goes by its own playground, and a new one by the last in any window.
pub fn load_place() -> Place? {
  name = Storage.get(:session, place_key) else try Storage.get(:local, place_key)
  Place.from_name(name)
}

pub fn save_place(place: Place) {
  _ = Storage.set(:session, place_key, place.name)
  _ = Storage.set(:local, place_key, place.name)
}
