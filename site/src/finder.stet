// Where the player types or picks the next word.
import ./forecast
import ./game

pub view Finder() {
  <form on.submit={game.submit()}>
    <input
      id="word"
      aria-label="Next word"
      placeholder="Type a word"
      autocomplete="off"
      autocapitalize="characters"
      spellcheck="false"
      autofocus
      value={game.search}
      on.input={game.type_text(value)}
    />
    <button class="primary" disabled={game.search.is_empty()}>"Queue"</button>
  </form>
  <div class="feedback">
    <p class="notice" role="alert">{game.notice}</p>
    if game.notice.is_empty() and not game.draft.is_empty() {
      <p class="forecast">{forecast.describe(game.current, game.draft, game.playground.prize)}</p>
    }
  </div>
}
