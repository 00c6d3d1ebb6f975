// Saves the unfinished rides, and which playground is on show. Scores are in scorebook.stet. Each
// ride has a key of its own, so that neither damage nor another window's save can touch a ride in
// another playground.
import json
import widgets/toasts
import ./bookmark { Bookmark }
import ./performance { Performance }
import ./playgrounds { Place }

const place_key = "pumping-the-swing-place"

fn ride_key(place: Place) -> Text { "pumping-the-swing-ride-{place.name}" }

// Whether the last change of words was saved, so that a run of failures gets just one warning.
var was_saved = true

// A ride that's missing, or can't be read, is an empty one.
pub fn load(place: Place) -> Performance {
  text = Storage.get(:local, ride_key(place)) else ""
  bookmark = json.try_decode<Bookmark>(text) else Bookmark {}
  bookmark.resume(playgrounds.at(place).course)
}

// For each change of her words. This takes the place of whatever any window has saved there.
pub fn save_words(place: Place, show: Performance) {
  save_place(place)
  is_saved = write(place, show)
  if @was_saved and not is_saved {
    toasts.show("This browser wouldn't save her words, so a reload would lose them.", kind: :error)
  }

  @was_saved = is_saved
}

// For the end of each word. If this fails, she only has more to perform after a reload.
pub fn save_words_done(place: Place, show: Performance) {
  if has_same_words(place, show) { _ = write(place, show) }
}

// For when she has stepped off, and the score is saved.
pub fn forget(place: Place, show: Performance) {
  if has_same_words(place, show) { _ = Storage.set(:local, ride_key(place), none) }
}

// Performing changes no words, so it mustn't undo another window's change, or bring back a ride
// that's being watched again.
fn has_same_words(place: Place, show: Performance) -> Bool {
  load(place).ride.words() == show.ride.words()
}

// Returns false if the browser wouldn't save it.
fn write(place: Place, show: Performance) -> Bool {
  Storage.set(:local, ride_key(place), json.encode(Bookmark(show)))
}

// A window that's reloaded goes by its own playground, and a new one by the last in any window.
pub fn load_place() -> Place? {
  name = Storage.get(:session, place_key) else try Storage.get(:local, place_key)
  Place.from_name(name)
}

// For each change of playground, or of her words.
pub fn save_place(place: Place) {
  _ = Storage.set(:session, place_key, place.name)
  _ = Storage.set(:local, place_key, place.name)
}
