// The list under the field, where each word shows what would come of queueing it.
import icons { Icon }
import ./field
import ./game
import ./listing
import ./moves
import ./outcome { outcome_of }
import ./rhythm { lean_of }
import ./rows { Row }
import ./tryout
import ./wheel
import ./words

pub view WordList() {
  live scrolling = wheel.watch(on.scroll: tryout.scroll_onto(value))

  task back_to_top {
    restart on field.text, game.current

    @scrolling.forget()
    Window.scroll("words", 0, 0)
  }

  <h3>{heading(listing.found)}</h3>
  <div id="words" class="words">
    <div
      id={tryout.arrows.id}
      role="listbox"
      aria-label="Words"
      class.by-rhythm={listing.is_by_rhythm}
      on.mousedown.prevent={}
      on.pointerleave={tryout.let_go_of_visited()}
    >
      for place, row in listing.shown key row.shown {
        if place == listing.found.size {
          <h3>"Near fits: {listing.near.size.with_noun("rhythm")}"</h3>
        }
        <Line row={row} is_near_fit={place >= listing.found.size}/>
      }
    </div>
    if listing.has_more {
      <button class="link" on.click={listing.show_more()}>"Show more"</button>
    }
  </div>
}

fn heading(found: [Row]) -> Text {
  if field.text.is_empty() {
    return "Ideas, from her list of {words.all.size.with_commas()} words"
  }

  if found.is_empty() { return "No word in her list starts like that" }
  verb = if found.size == 1 { "starts" } else { "start" }
  counted = found.sum(row => row.words.size).with_noun("word")
  if listing.is_by_rhythm {
    "{found.size.with_noun("rhythm")} {verb} like that ({counted})"
  } else {
    "{counted} {verb} like that"
  }
}

view Line(row: Row, is_near_fit: Bool) {
  live is_open = listing.is_open(row)

  <div class="line">
    for at, word in row.on_offer(@is_open) key word {
      more = if at == 0 { row.words.size - 1 } else { 0 }

      // Tab goes on from a row's button to the words that it has opened.
      <Option
        word={word}
        more={more}
        aria-description={if is_near_fit { "near fit" } else { none }}
        id={listing.offered.find(word).map(index => tryout.arrows.option_id(index))}
        aria-selected={tryout.arrowed == word}
        tabindex={if at > 0 { 0 } else { none }}
        on.pointermove={if not event.touch { tryout.visit(word) }}
        on.focus={tryout.visit(word)}
        on.blur={tryout.let_go_of_visited()}
      />
      if more > 0 {
        <button
          class="ghost small"
          aria-label="{more} more like {word}"
          aria-expanded={@is_open}
          on.pointermove={tryout.let_go_of_visited()}
          on.click={tryout.toggle(row)}
        >
          "{more} more"
          <Icon name={if @is_open { icons.chevron_up } else { icons.chevron_down }}/>
        </button>
      }
    }
  </div>
}

// `more` is how many other words are in its row.
view Option(word: Str, more: Int, ...div) {
  live outcome = outcome_of(game.current, word)
  live caption: Text? = @outcome.map(it => it.describe(game.playground.prize))

  <div
    role="option"
    data-word={word}
    aria-label={spoken(word, @caption, more)}
    aria-disabled={game.current.has_used(word)}
    on.click={moves.make(:pick(word))}
    on.keydown={
      if event.key is not "Enter" | " " { return }
      event.prevent_default()
      moves.make(:pick(word))
      field.focus()
    }
    ...
  >
    <span class="spelling"><Spelling word={word}/></span>
    if @caption is some(caption) {
      <span
        class="outcome"
        class.goal={@outcome is some(:steps_off(_) | :wins_prize(_))}
        class.refused={@outcome is some(:used | :too_high)}
      >
        {caption}
      </span>
    }
  </div>
}

fn spoken(word: Str, caption: Text?, more: Int) -> Text {
  var name = Text(word)
  if caption is some(it) { name.add(", {it}") }
  if more > 0 { name.add(", {more} more") }
  name
}

view Spelling(word: Str) {
  for at, letter in word.bytes key at {
    <span class={lean_of(letter).name}>{word[at..at + 1]}</span>
  }
}
