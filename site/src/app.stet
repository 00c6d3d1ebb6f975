import widgets/tabs
import widgets/toasts
import ./chart { Chart }
import ./field
import ./finder { Finder }
import ./game
import ./goals { Goals }
import ./help { Advice, HelpButton }
import ./moves
import ./playground_tabs { PlaygroundTabs }
import ./queue { Queue }
import ./result { Result }
import ./scene { Scene }
import ./sound { SoundButton }
import ./words

task begin { field.offer_focus() }

view Page() {
  <main class="game light" on.keydown={type_anywhere(event)}>
    <header class="masthead">
      <h1>"Pumping the Swing"</h1>
      <p>
        <b class="back">"Vowels lean back."</b> " "
        <b class="forward">"Consonants lean forward."</b>
      </p>
      <SoundButton/>
      <HelpButton/>
    </header>
    <PlaygroundTabs/>
    <tabs.Panel id="playgrounds" class="playground">
      <div class="stage" key={game.place}>
        <Goals/>
        <Scene/>
        <Chart/>
      </div>
      <Desk/>
      <Queue/>
    </tabs.Panel>
    <toasts.ToastList/>
  </main>
}

view Desk() {
  <section class="desk" tabindex="-1">
    <h2>{game.playground.title}</h2>
    if game.has_stepped_off {
      <Result/>
    } else {
      <Advice key={game.place}/>
      <Finder/>
    }
  </section>
}

// A letter goes to the field even if a button has the focus.
fn type_anywhere(key: KeyEvent) {
  is_shortcut = key.ctrl or key.meta or key.alt
  if key.in_text_field or is_shortcut or key.key.size != 1 or game.has_stepped_off { return }
  if words.tidy(key.key).is_empty() { return }
  key.prevent_default()
  moves.make(:type_in(field.text + key.key))
  field.focus()
}
