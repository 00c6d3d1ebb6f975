// The instructions, and each playground's advice and hints.
import icons { Icon }
import widgets/dialog
import ./game

pub view Advice() {
  // This is the ride that a hint was asked for, so that the next hint has to be asked for too.
  var hinted: List<Text>? = none

  live queued = game.current.words()
  live is_hinting = @hinted == @queued

  <div class="advice">
    <p aria-live="polite">
      if @is_hinting {
        "One way to make par begins " <b>{game.playground.hint(@queued).join(", ")}</b> "."
      } else {
        {game.playground.advice}
      }
    </p>
    <button
      class="ghost small"
      aria-pressed={@is_hinting}
      on.click={@hinted = if @is_hinting { none } else { @queued }}
    >
      <Icon name={icons.lightbulb}/>
      "Hint"
    </button>
  </div>
}

pub view HelpButton() {
  var is_open = false

  <button class="ghost small" on.click={@is_open = true}>
    <Icon name={icons.circle_question_mark}/>"Help"
  </button>
  if @is_open {
    <dialog.Dialog aria-label="How to play" on.close={@is_open = false}>
      <Instructions/>
      <footer>
        <button class="primary" on.click={@is_open = false}>"Back to the swing"</button>
      </footer>
    </dialog.Dialog>
  }
}

view Instructions() {
  <div class="instructions" tabindex="-1" autofocus>
    <h2>"How to play"</h2>
    <p>
      "Get her up to the branch, and then slow her down until she can step off at the end of a word. Use as few words as you can, and none of them twice."
    </p>
    <h3>"One letter, one beat"</h3>
    <p>
      "She " <b class="back">"leans back on A, E, I, O and U"</b> ", and "
      <b class="forward">"forward on every other letter"</b>
      ", including Y. There's no hurry: when she runs out of letters, time stands still."
    </p>
    <h3>"Keep time"</h3>
    <p>
      "To climb, she needs vowels while she swings forward, where the chart's wave rises, and consonants while she swings back. To slow down, she needs the opposite."
    </p>
    <p>
      "A letter " <b class="helps">"✓ helps"</b>
      " if it makes her swing higher before the branch, or lower after it. Otherwise it "
      <b class="hinders">"✕ hinders"</b> ". But the letter that wins the prize always helps."
    </p>
    <h3>"Find a word"</h3>
    <p>
      "Each word in the list shows the height that it would leave her at if you queued it next, and whether it would win the prize or let her step off. One that she'd refuse shows “used” or “too high”. The chart shows a word beat by beat. Backspace in the empty field takes a word back."
    </p>
    <h3>"Search by rhythm"</h3>
    <p>
      "Type " <b class="back">"<"</b> " for any vowel and " <b class="forward">">"</b>
      " for any consonant, or press " <b>"Her signs"</b> " to copy them from the chart. "
      "Signs alone give one row for each rhythm, since its words all do the same. To see the others, press “more”, or the Right arrow once the arrow keys are on the row."
    </p>
    <p>
      "Rows that start with your signs come first. " <b>"Near fits"</b>
      " follow, where at least four letters agree and at most two don't. The best word may be anywhere in the list."
    </p>
    <h3>"Remove a word"</h3>
    <p>
      "The bin beside a queued word removes just that word. If she has started on it, she goes back and performs the later words afresh. It has to stay if they would then take her too high, or let her step off before the last."
    </p>
    <h3>"Stars"</h3>
    <p>
      "Par earns three stars, and can always be made from the twelve ideas. The rest of the list may do better."
    </p>
  </div>
}
