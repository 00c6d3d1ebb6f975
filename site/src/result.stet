// The card that ends a ride, with its stars.
import icons { Icon }
import widgets/toasts
import ./best_rides { stars }
import ./field
import ./game
import ./moves
import ./playgrounds { Place }
import ./scorebook

pub view Result() {
  live count = game.current.turns.size
  live par = game.playground.par()
  live helping = game.beats.count(beat => beat.mark == :helps)

  <div class="result">
    <Stars earned={stars(@count, @par)}/>
    <h3>{verdict(@count, @par)}</h3>
    <p>"She got the {game.playground.prize} and stepped off in {@count.with_noun("word")}."</p>
    <dl>
      <div><dt>"Par"</dt><dd>{@par}</dd></div>
      <div><dt>"Your best"</dt><dd>{scorebook.scores[Int(game.place)] else @count}</dd></div>
      <div><dt>"Letters helped"</dt><dd>"{@helping} of {game.beats.size}"</dd></div>
    </dl>
    if game.place.next() is some(next) {
      <button class="primary" on.click={go_on(next)}>
        "Next playground"<Icon name={icons.arrow_right}/>
      </button>
    } else {
      <p>"That was the last playground. Most of them can be done in less than par."</p>
    }
    <button on.click={try_again()}><Icon name={icons.rotate_ccw}/>"Try again"</button>
    <button on.click={game.watch_again()}><Icon name={icons.play}/>"Watch again"</button>
    <button on.click={await copy_result()}><Icon name={icons.copy_icon}/>"Copy result"</button>
  </div>
}

fn go_on(next: Place) {
  moves.make(:go_to(next))
  field.offer_focus()
}

fn try_again() {
  moves.make(:start_over)
  field.offer_focus()
}

// This shows the marks and not the words, so that it doesn't spoil the playground for a friend.
fn copy_result() {
  (count, par) = (game.current.turns.size, game.playground.par())
  var lines =
    ["Pumping the Swing: {game.playground.title} in {count.with_noun("word")}, par {par}"].list()
  for turn in game.current.turns {
    lines.push(turn.beats.map(beat => if beat.mark == :helps { "🟩" } else { "🟥" }).join(""))
  }

  if await Clipboard.write(lines.join("\n")) {
    toasts.show("Copied, without giving away your words.", kind: :success)
  } else {
    toasts.show("This browser wouldn't copy it.", kind: :error)
  }
}

fn verdict(count: Int, par: Int) -> Text {
  if count < par {
    "{par - count} under par!"
  } else if count == par {
    "Right on par!"
  } else {
    "{count - par} over par"
  }
}

pub view Stars(earned: Int) {
  <span class="stars" role="img" aria-label="{earned} of 3 stars">
    for at in 0..3 {
      <span class.earned={at < earned}>
        if at < earned { "★" } else { "☆" }
      </span>
    }
  </span>
}
