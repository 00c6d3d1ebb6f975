// The words that have been queued, with a mark on each letter that she has performed.
import icons { Icon }
import ./field
import ./game
import ./moves
import ./ride { Turn }

pub view Queue() {
  live turns = game.current.turns

  <section class="queue" aria-label="Her words">
    <header>
      <h2>"{@turns.size.with_noun("word")} " <small>"Par {game.playground.par()}"</small></h2>
      <button class="ghost small" disabled={@turns.is_empty()} on.click={moves.make(:take_back)}>
        <Icon name={icons.undo_2}/>
        "Take back"
      </button>
      <button class="ghost small" disabled={@turns.is_empty()} on.click={moves.make(:start_over)}>
        <Icon name={icons.rotate_ccw}/>
        "Start over"
      </button>
    </header>
    if @turns.is_empty() {
      <p class="muted">"Nobody is coming to push her. Give her a word."</p>
    }
    <ol>
      for at, turn in @turns key turn.word {
        <Word
          turn={turn}
          done={game.letters_done - @turns[..at].sum(earlier => earlier.word.size)}
          on.remove={remove(at, value)}
        />
      }
    </ol>
  </section>
}

// Only the keyboard moves the focus on. After a tap the field would bring up a phone's keyboard,
// and after a click the next Enter would remove another word.
fn remove(at: Size, is_by_keyboard: Bool) {
  count = game.current.turns.size
  moves.make(:remove(at))
  is_removed = game.current.turns.size < count
  if not is_removed or not is_by_keyboard { return }
  neighbor = game.current.turns.get(at) else game.current.turns.last()
  Window.focus(if neighbor is some(turn) { button_id(turn.word) } else { field.id })
}

fn button_id(word: Str) -> HtmlName { "remove-{word}" }

// `done` counts from this word's first letter, and so is negative until she gets to it. `on.remove`
// tells whether the button was pressed by the keyboard.
view Word(turn: Turn, done: Int, on.remove: Bool) {
  <li>
    <span class="sr-only">{spoken(turn, done)}</span>
    for at, beat in turn.beats key at {
      <span
        class="tile {beat.lean.name}"
        class.now={at == done}
        class.helps={at < done and beat.mark == :helps}
        class.hinders={at < done and beat.mark == :hinders}
        aria-hidden="true"
      >
        {turn.word[at..at + 1]}
      </span>
    }

    // The second half of a double click lands on the next word's button, and mustn't focus it.
    <button
      id={button_id(turn.word)}
      class="ghost small icon"
      aria-label="Remove {turn.word}"
      on.mousedown={if event.click_count > 1 { event.prevent_default() }}
      on.click={on.remove(event.click_count == 0)}
    >
      <Icon name={icons.trash_2}/>
    </button>
  </li>
}

fn spoken(turn: Turn, done: Int) -> Text {
  var parts = [turn.word].list()
  for at, beat in turn.beats {
    if at < done { parts.push("{turn.word[at..at + 1]} {beat.mark.name}") }
  }

  parts.join(", ")
}
