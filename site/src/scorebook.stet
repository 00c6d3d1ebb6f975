// The player's best scores: those that any window has saved, and those that were won in this one.
import json
import storage
import widgets/toasts
import ./playgrounds { Place }
import ./progress { Progress }

const scores_key = "pumping-the-swing"

// This is only read. Once a slot has failed to save, it stops taking in other windows' scores, and
// after one of those it saves no more.
live saved = storage.slot(scores_key, Progress {}, on.outside_change: hear_change())

var wins = Progress {}

live best = @saved.value.merged(@wins)

// The fewest words that each playground has been finished with, in the playgrounds' order.
pub live scores = Place.all.map(place => @best.fewest(place))

var are_wins_saved = true

// Returns false, and warns, if the browser wouldn't save it.
pub fn record(place: Place, words: List<Text>) -> Bool {
  @saved.read_again()
  @wins.record(place, words)
  save()
  @are_wins_saved
}

// Storage has no lock, so another window may have saved over a win that it hadn't yet heard of. But
// scores that have been cleared stay cleared.
fn hear_change() {
  if @saved.found is none and @are_wins_saved { @wins = Progress {} } else { save() }
}

fn save() {
  @are_wins_saved = @best == @saved.value or write(@best)
  if @are_wins_saved { warn.stop() } else { warn() }
}

fn write(progress: Progress) -> Bool {
  unreadable = if @saved.is_unreadable { Storage.get(:local, scores_key) } else { none }
  if not Storage.set(:local, scores_key, json.encode(progress)) { return false }
  if unreadable is some(text) { _ = Storage.set(:local, "{scores_key}.unread", text) }
  true
}

// The toast stays until it's dismissed, or this is stopped.
action warn() {
  restart if running

  text = "Your score couldn't be saved on this device, so a reload could lose its stars."
  _ = await toasts.show_with_button(text, "OK", kind: :error, duration: 0s)
}
