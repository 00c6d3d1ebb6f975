// The row of playgrounds, with their stars.
import widgets/tabs
import ./best_rides { stars }
import ./game
import ./moves
import ./playgrounds { Place }
import ./result { Stars }
import ./scorebook

pub view PlaygroundTabs() {
  // On a phone, the row is wider than the screen.
  task reveal_choice {
    restart on game.place

    await next_draw()
    Window.scroll_into_view("chosen-playground")
  }

  <tabs.Tabs
    id="playgrounds"
    class="places"
    aria-label="Playgrounds"
    items={Place.all}
    selected={game.place}
    on.select={moves.make(:go_to(value))}
  >
    view label(place) { <TabLabel place={place}/> }
  </tabs.Tabs>
}

view TabLabel(place: Place) {
  live playground = playgrounds.at(place)
  live earned = scorebook.scores[Int(place)].map(fewest => stars(fewest, @playground.par())) else 0

  <span id={if place == game.place { "chosen-playground" } else { none }}>
    {@playground.title}
  </span>
  <Stars earned={@earned}/>
}
