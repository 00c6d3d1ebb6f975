// Where the player types the next word, or finds it in the list.
import ./field
import ./forecast
import ./game
import ./moves
import ./refusals
import ./rhythm { Lean }
import ./signs
import ./tryout
import ./word_list { WordList }
import ./words

pub view Finder() {
  <Field/>
  <RhythmKeys/>
  <Feedback/>
  <WordList/>
}

view Field() {
  <form on.submit={moves.make(:submit)}>
    <input
      id={field.id}
      role="combobox"
      aria-label="Next word"
      aria-expanded="true"
      aria-controls={tryout.arrows.id}
      aria-activedescendant={tryout.arrows.active_id}
      placeholder="Type a word"
      autocomplete="off"
      autocapitalize="characters"
      spellcheck="false"
      value={field.text}
      on.input={
        // A browser's menu has Undo and Redo too.
        match event.input_type {
          "historyUndo" => moves.make(:undo)
          "historyRedo" => moves.make(:redo)
          else => moves.make(:type_in(value))
        }
      }
      on.keydown={press(event)}
      on.blur={tryout.let_go_of_arrowed()}
    />
    <button class="primary" disabled={field.text.is_empty()}>"Queue"</button>
  </form>
}

fn press(key: KeyEvent) {
  if undo_or_redo_by_key(key) or tryout.press(key) { return }
  if key.key == "Backspace" and field.text.is_empty() and not key.repeat { moves.make(:take_back) }
}

// The browser sends no input for these keys unless its own record has a step to take.
fn undo_or_redo_by_key(key: KeyEvent) -> Bool {
  if key.alt or not (key.ctrl or key.meta) { return false }
  match key.key.lower_ascii() {
    "z" => moves.make(if key.shift { :redo } else { :undo })
    "y" if key.ctrl => moves.make(:redo)
    else => return false
  }

  key.prevent_default()
  true
}

// These type the signs, which are awkward to reach on a phone.
view RhythmKeys() {
  live her_signs = signs.as_search(game.current)

  <div class="keys" role="group" aria-label="Search by rhythm">
    <div class="pair">
      for lean in Lean.all {
        <button
          class="small {lean.name}"
          on.mousedown.prevent={}
          on.click={moves.make(:type_in(field.text + words.sign_of(lean)))}
        >
          if lean == :back { "< any vowel" } else { "> any consonant" }
        </button>
      }
    </div>
    <div class="pair">
      // This one takes the focus, since any tap can bring a phone's keyboard back while the field
      // has it.
      <button
        class="small signs"
        disabled={@her_signs.is_empty()}
        on.click={
          moves.make(:type_in(@her_signs))
          if not event.touch and not event.pen { field.offer_focus() }
        }
      >
        "Her signs"
      </button>
      <button
        class="small ghost"
        disabled={field.text.is_empty()}
        on.mousedown.prevent={}
        on.click={moves.make(:type_in(""))}
      >
        "Clear"
      </button>
    </div>
  </div>
}

view Feedback() {
  <div class="feedback">
    <p class="notice" role="alert">{moves.notice}</p>
    if field.is_overlong {
      <p>"Her longest words have twelve letters."</p>
    } else if moves.notice.is_empty() {
      if game.current.is_finished() {
        <p>"That will do it. She'll step off when she gets to the end."</p>
      } else if tryout.draft.is_empty() and tryout.draft_signs == :no_safe_way {
        <p>"She has no safe way from here, so take back a word."</p>
      } else if tryout.draft.is_empty() {
        <p class="muted">"Type a word, or copy the signs from the chart to find one that fits."</p>
      } else if game.current.has_used(tryout.draft) {
        <p>{refusals.explain(:repeated, tryout.draft)}</p>
      } else {
        <p class="forecast">
          {forecast.describe(game.current, tryout.draft, game.playground.prize)}
        </p>
      }
    }
  </div>
}
