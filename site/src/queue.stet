// The words that have been queued, with a mark on each letter that she has performed.
import icons { Icon }
import ./game
import ./ride { Turn }

pub view Queue() {
  live turns = game.current.turns

  <section class="queue" aria-label="Her words">
    <header>
      <h2>"{@turns.size.with_noun("word")} " <small>"Par {game.playground.par()}"</small></h2>
      <button class="ghost small" disabled={@turns.is_empty()} on.click={game.take_back()}>
        <Icon name={icons.undo_2}/>
        "Take back"
      </button>
      <button class="ghost small" disabled={@turns.is_empty()} on.click={game.start_over()}>
        <Icon name={icons.rotate_ccw}/>
        "Start over"
      </button>
    </header>
    if @turns.is_empty() {
      <p class="muted">"Nobody is coming to push her. Give her a word."</p>
    }
    <ol>
      for at, turn in @turns key turn.word {
        <Word
          turn={turn}
          done={game.letters_done - @turns[..at].sum(earlier => earlier.word.size)}
        />
      }
    </ol>
  </section>
}

// `done` counts from this word's first letter, and so is negative until she gets to it.
view Word(turn: Turn, done: Int) {
  <li>
    <span class="sr-only">{spoken(turn, done)}</span>
    for at, beat in turn.beats key at {
      <span
        class="tile {beat.lean.name}"
        class.now={at == done}
        class.helps={at < done and beat.mark == :helps}
        class.hinders={at < done and beat.mark == :hinders}
        aria-hidden="true"
      >
        {turn.word[at..at + 1]}
      </span>
    }
  </li>
}

fn spoken(turn: Turn, done: Int) -> Text {
  var parts = [turn.word].list()
  for at, beat in turn.beats {
    if at < done { parts.push("{turn.word[at..at + 1]} {beat.mark.name}") }
  }

  parts.join(", ")
}
