// Where the player types the next word, or finds it in the list.
import widgets/combobox
import ./forecast
import ./game
import ./outcome { outcome_of }
import ./rhythm { Lean, lean_of }
import ./words

const page_size = 60

// On a phone, focusing the field would bring up a keyboard over the swing.
pub fn offer_field() {
  if not Window.matches_media("(pointer: coarse)") { Window.focus("word") }
}

pub view Finder() {
  var shown_count = page_size
  var hovered: Text? = none

  live found = if game.search.is_empty() {
    game.playground.ideas
  } else {
    words.matching(game.search)
  }

  live shown: List<Text> = @found[..min(@shown_count, @found.size)]
  live used = game.current.words()
  live list = combobox.choices(@shown, disabled: @used, on.pick: game.queue(value))
  live active: Text? = if @list.active is some(at) and @list.is_open {
    @shown.get(at)
  } else {
    none
  }

  task try_out {
    restart on @hovered, @active

    game.try_out(@hovered else @active)
  }

  task begin_again {
    restart on game.search, game.current

    @shown_count = page_size
    @hovered = none
    @list.close()
  }

  fn press(key: KeyEvent) {
    if key.key is "ArrowDown" | "ArrowUp" { @hovered = none }
    if @list.press(key) { return }
    if key.key == "Backspace" and game.search.is_empty() and not key.repeat { game.take_back() }
  }

  <form on.submit={game.submit()}>
    <input
      id="word"
      role="combobox"
      aria-label="Next word"
      aria-expanded="true"
      aria-controls={@list.id}
      aria-activedescendant={@list.active_id}
      placeholder="Type a word"
      autocomplete="off"
      autocapitalize="characters"
      spellcheck="false"
      value={game.search}
      on.input={game.type_text(value)}
      on.keydown={press(event)}
      on.blur={@list.close()}
    />
    <button class="primary" disabled={game.search.is_empty()}>"Queue"</button>
  </form>
  <RhythmKeys/>
  <Feedback/>
  <h3>{heading(@found.size)}</h3>
  <div class="words">
    <ul
      id={@list.id}
      role="listbox"
      aria-label="Words"
      on.mousedown.prevent={}
      on.pointerleave={@hovered = none}
    >
      for at, word in @shown key word {
        <Option
          word={word}
          id={@list.option_id(at)}
          aria-selected={@active == word}
          on.pointermove={if not event.touch { @hovered = word }}
        />
      }
    </ul>
    if @found.size > @shown.size {
      <button class="link" on.click={@shown_count += page_size}>"Show more"</button>
    }
  </div>
}

fn heading(found: Int) -> Text {
  if game.search.is_empty() {
    return "Ideas, from her list of {words.all.size.with_commas()} words"
  }

  match found {
    0 => "No word in her list starts like that"
    1 => "1 word starts like that"
    else => "{found.with_commas()} words start like that"
  }
}

// These type the signs, which are awkward to reach on a phone.
view RhythmKeys() {
  <div class="keys" role="group" aria-label="Search by rhythm" on.mousedown.prevent={}>
    for lean in Lean.all {
      <button
        class="small {lean.name}"
        on.click={game.type_text(game.search + words.sign_of(lean))}
      >
        if lean == :back { "< any vowel" } else { "> any consonant" }
      </button>
    }
    <button class="small ghost" disabled={game.search.is_empty()} on.click={game.type_text("")}>
      "Clear"
    </button>
  </div>
}

view Feedback() {
  <div class="feedback">
    <p class="notice" role="alert">{game.notice}</p>
    if game.is_overlong {
      <p>"Her longest words have twelve letters."</p>
    } else if game.notice.is_empty() {
      if game.current.is_finished() {
        <p>"That will do it. She'll step off when she gets to the end."</p>
      } else if game.draft.is_empty() and game.guidance == :no_safe_way {
        <p>"She has no safe way from here, so take back a word."</p>
      } else if game.draft.is_empty() {
        <p class="muted">"Type a word, or copy the signs from the chart to find one that fits."</p>
      } else {
        <p class="forecast">{forecast.describe(game.current, game.draft, game.playground.prize)}</p>
      }
    }
  </div>
}

view Option(word: Str, ...li) {
  live outcome = outcome_of(game.current, word)
  live caption: Text? = @outcome.map(it => it.describe(game.playground.prize))

  <li
    role="option"
    aria-label={if @caption is some(caption) { "{word}, {caption}" } else { word }}
    aria-disabled={game.current.has_used(word)}
    on.click={game.queue(word)}
    ...
  >
    <span class="spelling"><Spelling word={word}/></span>
    if @caption is some(caption) {
      <span
        class="outcome"
        class.goal={@outcome is some(:steps_off(_) | :wins_prize(_))}
        class.refused={@outcome is some(:used | :too_high)}
      >
        {caption}
      </span>
    }
  </li>
}

view Spelling(word: Str) {
  for at, letter in word.bytes key at {
    <span class={lean_of(letter).name}>{word[at..at + 1]}</span>
  }
}
