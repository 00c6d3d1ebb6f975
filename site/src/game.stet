// The playground on show, her ride in it, and the clock that she performs by. The player's changes
// come by way of moves.stet.
import ./course { Position, start }
import ./performance { Performance, beat_ms }
import ./playgrounds { Place }
import ./saved_rides
import ./scorebook

pub var place = opening_place()
pub var show = saved_rides.load(@place)

// The rides that were left in other playgrounds, to come back to.
var parked = Map<Place, Performance>()

pub live playground = playgrounds.at(@place)

// The goals and the picture go by the playground, and the swing by the ride, so they have to agree.
tested claim @show.ride.course == @playground.course

// These change far less often than `show`, which changes on every frame.
pub live current = @show.ride
pub live beats = @current.beats()
pub live letters_done = @show.letters_done()
pub live is_playing = @show.is_playing()
pub live has_stepped_off = @show.has_stepped_off()

// Where the letters that she has finished have left her.
pub live position: Position = if @letters_done == 0 {
  start
} else {
  @beats[@letters_done - 1].after
}

task keep_time {
  run while @is_playing

  var last_frame = await next_frame_ms()
  loop {
    now = await next_frame_ms()
    words_done = @show.words_done()

    // A hidden tab gets no frames. Counting a long gap as one beat means that no letter is skipped.
    @show.advance(min(now - last_frame, beat_ms).to_size_clamped())
    last_frame = now
    if @show.words_done() != words_done { save_at_end_of_word() }
  }
}

fn next_frame_ms() -> Int { (await Window.next_frame()).to_int_clamped() }

fn save_at_end_of_word() {
  if not @show.has_stepped_off() {
    saved_rides.save_words_done(@place, @show)
    return
  }

  // A ride whose score couldn't be saved is kept, so that it can score after a reload.
  is_score_saved = scorebook.save_win(@place, @current.words())
  if is_score_saved { saved_rides.forget(@place, @show) }
}

// The playground that was last on show, if it has words waiting, or else the first that hasn't been
// finished.
fn opening_place() -> Place {
  if saved_rides.load_place() is some(last) and not saved_rides.load(last).ride.turns.is_empty() {
    return last
  }

  Place.all.first_where(other => scorebook.scores[Int(other)] is none) else Place.garden
}

pub fn go_to(next: Place) {
  @parked[@place] = @show
  @place = next
  @show = @parked.get(next) else saved_rides.load(next)
  saved_rides.save_place(next)
}

pub fn watch_again() { @show.rewind() }

pub fn queue(word: Str) {
  @show.add(word)
  saved_rides.save_words(@place, @show)
}

pub fn take_back() { keep_first((@current.turns.size - 1).to_size_clamped()) }

pub fn start_over() { keep_first(0) }

fn keep_first(count: Size) {
  // Backspace with nothing to take back is no change, so it mustn't wipe out another window's
  // words.
  if count >= @current.turns.size { return }
  @show.keep_first(count)
  saved_rides.save_words(@place, @show)
}

pub fn remove(at: Size) {
  @show.remove(at)
  saved_rides.save_words(@place, @show)
}
