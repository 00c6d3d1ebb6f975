// Where the player types or picks the next word.
import ./game

pub view Finder() {
  <form on.submit={game.submit()}>
    <input
      id="word"
      aria-label="Next word"
      placeholder="Type a word"
      autocomplete="off"
      autocapitalize="characters"
      spellcheck="false"
      autofocus
      value={game.search}
      on.input={game.type_text(value)}
    />
    <button class="primary" disabled={game.search.is_empty()}>"Queue"</button>
  </form>
  <p class="notice" role="alert">{game.notice}</p>
}
