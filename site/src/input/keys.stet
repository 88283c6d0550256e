// What every key does. Page hands them all to this file, wherever the focus is, since a click can
// take the focus out of a panel. Only the help keeps its own.
import browser
import ../play
import ../sound

pub fn down(event: KeyEvent) {
  sound.wake()
  if play.is_in_review { down_in_review(event) } else { down_at_table(event) }
}

pub fn up(event: KeyEvent) {
  // Some browsers would click whichever button has the focus, though the key was pressed to pour.
  if play.hand.is_holding(:key(event.key)) and not play.is_waiting { event.prevent_default() }
  play.act_by_key(:let_go(:key(event.key)), event)
}

// The keys of a pot's test, and of practice.
fn down_at_table(event: KeyEvent) {
  // Enter presses the button that has the focus, and to press Hold to pour is to hold it.
  if event.key == "Enter" and not event.repeat and not event.shift and is_on_pour_button() {
    return play.act_by_key(:hold(:key(event.key)), event)
  }

  if event.ctrl or event.alt or event.meta { return }
  match event.key {
    " " if event.repeat => play.act_by_key(:repeat(:key(event.key)), event)
    " " => play.act_by_key(:hold(:key(event.key)), event)
    "ArrowRight" if play.is_waiting and not event.repeat => play.act_by_key(:next_cup, event)
    "ArrowRight" => play.act_by_key(:serve, event)
    "d" | "D" if not play.session.is_practicing() and not event.repeat =>
      play.act_by_key(:put_down, event)
    "r" | "R" if play.session.is_practicing() and not event.repeat =>
      play.act_by_key(:switch(:again), event)
    else => return
  }

  // While the potter waits, nothing can pour, so a button that has the focus keeps its Space.
  if not play.is_waiting or event.target_is_self { event.prevent_default() }
}

fn down_in_review(event: KeyEvent) {
  if focused_button() is not none or event.shift { return }
  match event.key {
    // Space would scroll too, if it's still held from the pour or is tapped late.
    " " if event.repeat or not play.can_leave_review => event.prevent_default()
    "Enter" if not event.repeat and play.game.is_between_pots() => play.next_pot()
    else => {}
  }
}

// In a review, a button keeps its keys through a click on anything but another button. The focus is
// put back when the click ends, since doing so any sooner would stop a drag from selecting text.
pub action keep_focus() {
  skip if running

  button = focused_button() else return
  await Window.wait_for(["mouseup"])
  if focused_button() is none { button.focus(prevent_scroll: true) }
}

fn focused_button() -> HTMLButtonElement? { document.active_element?.as<HTMLButtonElement>() }

fn is_on_pour_button() -> Bool { focused_button() is some(button) and button.id == "pour" }
