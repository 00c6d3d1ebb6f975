// The two things that she has to do, and how high she's swinging.
import icons { Icon }
import ./game
import ./swing { degrees }

pub view Goals() {
  live course = game.playground.course
  live has_prize = game.position.aim == :slow_down

  <div class="goals">
    <ol aria-label="Goals" aria-live="polite">
      <Goal is_current={not @has_prize} is_done={@has_prize}>
        "Reach the {game.playground.prize} at {degrees(@course.branch)}"
      </Goal>
      <Goal is_current={@has_prize and not game.has_stepped_off} is_done={game.has_stepped_off}>
        "Step off: end a word at {degrees(@course.step_off)} or less"
      </Goal>
    </ol>
    <p class="height">"Swinging " <b>{degrees(game.position.motion.height())}</b></p>
  </div>
}

view Goal(is_current: Bool, is_done: Bool, children: view()) {
  <li class.current={is_current} class.done={is_done}>
    <Icon name={if is_done { icons.circle_check } else { icons.circle }}/>
    children()
    if is_done { <span class="sr-only">", done"</span> }
  </li>
}
