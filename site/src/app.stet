import ./chart { Chart }
import ./finder { Finder }
import ./game
import ./goals { Goals }
import ./queue { Queue }
import ./scene { Scene }

view Page() {
  <div class="game light">
    <header class="masthead">
      <h1>"Pumping the Swing"</h1>
      <p>
        <b class="back">"Vowels lean back."</b> " "
        <b class="forward">"Consonants lean forward."</b>
      </p>
    </header>
    <main>
      <div class="stage">
        <Goals/>
        <Scene/>
        <Chart/>
      </div>
      <section class="desk" aria-label="Choose a word">
        <h2>{game.playground.title}</h2>
        <p class="advice">{game.playground.advice}</p>
        <Finder/>
      </section>
      <Queue/>
    </main>
  </div>
}
