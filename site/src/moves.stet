// The player's moves, and the refusal that one can leave behind. The views change the field, her
// words and the playground only through here.
import widgets/toasts
import ./field
import ./game
import ./playgrounds { Place }
import ./refusals { Refused }

pub type Move =
  | type_in(Text)
  | undo
  | redo
  | submit
  | pick(word: Text)
  | try_out
  | take_back
  | remove(at: Size)
  | start_over
  | go_to(Place)

// Why the last move's word was refused. It goes away at the next move, whichever that is.
pub var notice = ""

pub fn make(move: Move) {
  if not counts(move) { return }
  @notice = ""
  carry_out(move) catch refused { @notice = refused.reason }
}

// These three aren't moves if they have nothing to work on, and so they leave the notice alone.
fn counts(move: Move) -> Bool {
  match move {
    :undo => field.can_undo
    :redo => field.can_redo
    :submit => not field.text.is_empty()
    else => true
  }
}

fn carry_out(move: Move) fails Refused {
  match move {
    :type_in(text) => field.type_in(text)
    :undo => field.undo_edit()
    :redo => field.redo_edit()
    :submit => field.submit()
    :pick(word) => field.queue(word)
    // tryout.stet keeps the word. It's a move so that its forecast takes the notice's place.
    :try_out => {}
    :take_back => game.take_back()
    :remove(at) => remove(at)
    :start_over => {
      game.start_over()
      field.reset()
    }
    :go_to(place) => {
      game.go_to(place)
      field.reset()
    }
  }
}

// If the word has to stay, the reason is a toast, since the notice is out of sight on a phone, and
// gone once she has stepped off.
fn remove(at: Size) {
  game.remove(at) catch obstacle {
    reason = refusals.explain_staying(obstacle, game.current.turns[at].word)
    toasts.show(reason, kind: :warning, duration: 8s)
  }
}
