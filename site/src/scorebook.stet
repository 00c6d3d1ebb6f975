// Saves the best ride in each playground, as she steps off. The scores on show are the better of
// those that any window has saved, and those that were won in this one.
import json
import storage
import widgets/toasts
import ./best_rides { BestRides }
import ./playgrounds { Place }

const scores_key = "pumping-the-swing"

// This is only read. Once a slot has failed to save, it stops taking in other windows' scores, and
// after one of those it saves no more.
live saved = storage.slot(scores_key, BestRides {}, on.outside_change: hear_change())

// What has been won in this window, whether or not it could be saved.
var wins = BestRides {}

live best = @saved.value.merged(@wins)

// The fewest words that each playground has been finished with, in the playgrounds' order.
pub live scores = Place.all.map(place => @best.fewest(place))

var has_unsaved_win = false

// Returns false, and warns, if the browser wouldn't save it.
pub fn save_win(place: Place, words: List<Text>) -> Bool {
  @saved.read_again()
  @wins.record(place, words)
  save_best()
}

// Runs when the saved scores have changed.
fn hear_change() {
  // Scores that have been cleared stay cleared, unless a win is still waiting for room.
  were_cleared = @saved.found is none
  if were_cleared and not @has_unsaved_win {
    @wins = BestRides {}
    return
  }

  // Storage has no lock, so another window may have saved over a win that it hadn't yet heard of.
  _ = save_best()
}

// Returns whether all this window's wins are now saved, and warns if they aren't.
fn save_best() -> Bool {
  is_saved = @best == @saved.value or write(@best)
  @has_unsaved_win = not is_saved
  if is_saved { warn.stop() } else { warn() }
  is_saved
}

// Scores that couldn't be read are set aside, under a key of their own.
fn write(rides: BestRides) -> Bool {
  unreadable = if @saved.is_unreadable { Storage.get(:local, scores_key) } else { none }
  if not Storage.set(:local, scores_key, json.encode(rides)) { return false }
  if unreadable is some(text) { _ = Storage.set(:local, "{scores_key}.unread", text) }
  true
}

// The toast stays until it's dismissed, or this is stopped.
action warn() {
  restart if running

  text = "Your score couldn't be saved on this device, so a reload could lose its stars."
  _ = await toasts.show_with_button(text, "OK", kind: :error, duration: 0s)
}
