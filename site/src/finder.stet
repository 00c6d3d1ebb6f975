// Where the player types the next word, or finds it in the list.
import browser
import icons { Icon }
import widgets/combobox
import ./field
import ./forecast
import ./game
import ./moves
import ./outcome { outcome_of }
import ./refusals
import ./rhythm { Lean, lean_of }
import ./rows { Row }
import ./tryout
import ./wheel
import ./words

const page_size = 60

pub view Finder() {
  var shown_count = page_size
  var hovered: Text? = none

  // An open row is known by the word that it has on show.
  var opened = List<Text>()

  live used = game.current.words()
  live is_by_rhythm = rows.is_all_signs(field.text)
  live found: List<Row> = if @is_by_rhythm {
    rows.fitting(field.text, Set.of(@used))
  } else if field.text.is_empty() {
    game.playground.ideas.map(rows.alone)
  } else {
    words.matching(field.text).map(rows.alone)
  }

  live near: List<Row> = if @is_by_rhythm { rows.near_fits(field.text, Set.of(@used)) } else { [] }
  live shown: List<Row> = (@found + @near).first_items(@shown_count)
  live offered = @shown.flat_map(row => row.on_offer(@opened.has(row.shown)))
  live list = combobox.choices(@offered, disabled: @used, on.pick: moves.make(:pick(value)))
  live active: Text? = if @list.active is some(at) and @list.is_open {
    @offered.get(at)
  } else {
    none
  }

  live scrolling = wheel.watch(on.scroll: scroll_onto(value))

  task try_out {
    restart on @hovered, @active

    tryout.try_out(@active else @hovered)
  }

  task begin_again {
    restart on field.text, game.current

    @shown_count = page_size
    @hovered = none
    @opened = []
    @list.close()
    @scrolling.forget()
    Window.scroll("words", 0, 0)
  }

  // The arrows let go, so that Enter can't queue one word while the forecast is for another.
  fn point_at(word: Text?) {
    @hovered = word
    @list.close()
  }

  // Outside the list, this leaves alone a word that the arrows or Tab have got to.
  fn scroll_onto(element: Element) {
    if element.closest("#words") is not none {
      point_at(element.closest("[role=option]")?.get_attribute("data-word"))
    } else if document.query_selector("[role=option]:focus") is none {
      @hovered = none
    }
  }

  fn toggle(row: Row) {
    @hovered = none
    if @opened.find(row.shown) is some(at) {
      _ = @opened.remove(at)
    } else {
      @opened.push(row.shown)
    }
  }

  // Right opens the row that the arrows are on, and Left closes it. Otherwise they move the caret.
  fn toggle_by_key(key: KeyEvent) -> Bool {
    word = copy (@active else return false)
    row = copy (@shown.first_where(it => it.others().size > 0 and it.words.has(word))
      else return false)
    wanted = if @opened.has(row.shown) { "ArrowLeft" } else { "ArrowRight" }
    if key.key != wanted { return false }

    // The arrows would lose their place on a word that's hidden, so they go up to the row's own.
    for other in row.others() {
      if other <= word and not @used.has(other) {
        _ = @list.press(KeyEvent { ..key, key: "ArrowUp" })
      }
    }

    key.prevent_default()
    toggle(row)
    true
  }

  fn press(key: KeyEvent) {
    if key.key is "ArrowDown" | "ArrowUp" { @hovered = none }
    if key.key == "Escape" { @list.close() }
    if undo_or_redo_by_key(key) or toggle_by_key(key) or @list.press(key) { return }
    if key.key == "Backspace" and field.text.is_empty() and not key.repeat {
      moves.make(:take_back)
    }
  }

  <form on.submit={moves.make(:submit)}>
    <input
      id={field.id}
      role="combobox"
      aria-label="Next word"
      aria-expanded="true"
      aria-controls={@list.id}
      aria-activedescendant={@list.active_id}
      placeholder="Type a word"
      autocomplete="off"
      autocapitalize="characters"
      spellcheck="false"
      value={field.text}
      on.input={
        // A browser's menu has Undo and Redo too.
        match event.input_type {
          "historyUndo" => moves.make(:undo)
          "historyRedo" => moves.make(:redo)
          else => moves.make(:type_in(value))
        }
      }
      on.keydown={press(event)}
      on.blur={@list.close()}
    />
    <button class="primary" disabled={field.text.is_empty()}>"Queue"</button>
  </form>
  <RhythmKeys/>
  <Feedback/>
  <h3>{heading(@found)}</h3>
  <div id="words" class="words">
    <div
      id={@list.id}
      role="listbox"
      aria-label="Words"
      class.by-rhythm={@is_by_rhythm}
      on.mousedown.prevent={}
      on.pointerleave={@hovered = none}
    >
      for place, row in @shown key row.shown {
        if place == @found.size { <h3>"Near fits: {@near.size.with_noun("rhythm")}"</h3> }
        is_open = @opened.has(row.shown)
        <div class="line">
          for at, word in row.on_offer(is_open) key word {
            more = if at == 0 { row.words.size - 1 } else { 0 }

            // Tab goes on from a row's button to the words that it has opened.
            <Option
              word={word}
              more={more}
              aria-description={if place >= @found.size { "near fit" } else { none }}
              id={@offered.find(word).map(index => @list.option_id(index))}
              aria-selected={@active == word}
              tabindex={if at > 0 { 0 } else { none }}
              on.pointermove={if not event.touch { point_at(word) }}
              on.focus={@hovered = word}
              on.blur={@hovered = none}
            />
            if more > 0 {
              <button
                class="ghost small"
                aria-label="{more} more like {word}"
                aria-expanded={is_open}
                on.pointermove={@hovered = none}
                on.click={toggle(row)}
              >
                "{more} more"
                <Icon name={if is_open { icons.chevron_up } else { icons.chevron_down }}/>
              </button>
            }
          }
        </div>
      }
    </div>
    if @found.size + @near.size > @shown.size {
      <button class="link" on.click={@shown_count += page_size}>"Show more"</button>
    }
  </div>
}

// The browser sends no input for these keys unless its own record has a step to take.
fn undo_or_redo_by_key(key: KeyEvent) -> Bool {
  if key.alt or not (key.ctrl or key.meta) { return false }
  match key.key.lower_ascii() {
    "z" => moves.make(if key.shift { :redo } else { :undo })
    "y" if key.ctrl => moves.make(:redo)
    else => return false
  }

  key.prevent_default()
  true
}

fn heading(found: [Row]) -> Text {
  if field.text.is_empty() {
    return "Ideas, from her list of {words.all.size.with_commas()} words"
  }

  if found.is_empty() { return "No word in her list starts like that" }
  verb = if found.size == 1 { "starts" } else { "start" }
  counted = found.sum(row => row.words.size).with_noun("word")
  if rows.is_all_signs(field.text) {
    "{found.size.with_noun("rhythm")} {verb} like that ({counted})"
  } else {
    "{counted} {verb} like that"
  }
}

// These type the signs, which are awkward to reach on a phone.
view RhythmKeys() {
  live signs = forecast.next_signs(game.current)

  <div class="keys" role="group" aria-label="Search by rhythm">
    <div class="pair">
      for lean in Lean.all {
        <button
          class="small {lean.name}"
          on.mousedown.prevent={}
          on.click={moves.make(:type_in(field.text + words.sign_of(lean)))}
        >
          if lean == :back { "< any vowel" } else { "> any consonant" }
        </button>
      }
    </div>
    <div class="pair">
      // This one takes the focus, since any tap can bring a phone's keyboard back while the field
      // has it.
      <button
        class="small signs"
        disabled={@signs.is_empty()}
        on.click={
          moves.make(:type_in(@signs))
          if not event.touch and not event.pen { field.offer_focus() }
        }
      >
        "Her signs"
      </button>
      <button
        class="small ghost"
        disabled={field.text.is_empty()}
        on.mousedown.prevent={}
        on.click={moves.make(:type_in(""))}
      >
        "Clear"
      </button>
    </div>
  </div>
}

view Feedback() {
  <div class="feedback">
    <p class="notice" role="alert">{moves.notice}</p>
    if field.is_overlong {
      <p>"Her longest words have twelve letters."</p>
    } else if moves.notice.is_empty() {
      if game.current.is_finished() {
        <p>"That will do it. She'll step off when she gets to the end."</p>
      } else if tryout.draft.is_empty() and tryout.guidance == :no_safe_way {
        <p>"She has no safe way from here, so take back a word."</p>
      } else if tryout.draft.is_empty() {
        <p class="muted">"Type a word, or copy the signs from the chart to find one that fits."</p>
      } else if game.current.has_used(tryout.draft) {
        <p>{refusals.explain(:repeated, tryout.draft)}</p>
      } else {
        <p class="forecast">
          {forecast.describe(game.current, tryout.draft, game.playground.prize)}
        </p>
      }
    }
  </div>
}

// `more` is how many other words are in its row.
view Option(word: Str, more: Int, ...div) {
  live outcome = outcome_of(game.current, word)
  live caption: Text? = @outcome.map(it => it.describe(game.playground.prize))

  <div
    role="option"
    data-word={word}
    aria-label={spoken(word, @caption, more)}
    aria-disabled={game.current.has_used(word)}
    on.click={moves.make(:pick(word))}
    on.keydown={
      if event.key is not "Enter" | " " { return }
      event.prevent_default()
      moves.make(:pick(word))
      field.focus()
    }
    ...
  >
    <span class="spelling"><Spelling word={word}/></span>
    if @caption is some(caption) {
      <span
        class="outcome"
        class.goal={@outcome is some(:steps_off(_) | :wins_prize(_))}
        class.refused={@outcome is some(:used | :too_high)}
      >
        {caption}
      </span>
    }
  </div>
}

fn spoken(word: Str, caption: Text?, more: Int) -> Text {
  var name = Text(word)
  if caption is some(it) { name.add(", {it}") }
  if more > 0 { name.add(", {more} more") }
  name
}

view Spelling(word: Str) {
  for at, letter in word.bytes key at {
    <span class={lean_of(letter).name}>{word[at..at + 1]}</span>
  }
}
