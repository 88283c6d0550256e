// The page's frame, and its keys.
import ./controls { Controls }
import ./play
import ./review { Review }
import ./rules/game { pot_count }
import ./stage { Stage }

fn press(event: KeyEvent) {
  if not play.is_pouring or event.ctrl or event.alt or event.meta { return }
  match event.key {
    " " => play.hold(:key(event.key))
    "ArrowRight" => play.serve()
    else => return
  }

  event.prevent_default()
}

fn release(event: KeyEvent) {
  play.let_go(:key(event.key))

  // Some browsers would click whichever button has the focus.
  if play.is_pouring and event.key == " " { event.prevent_default() }
}

view Page() {
  <main class="dark" on.keydown={press(event)} on.keyup={release(event)}>
    <header>
      <h1>"The Dribbling Spout"</h1>
      <p class="pot">"Pot {play.game.earlier.size + 1} of {pot_count}"</p>
      <p class="total">"Score " <b>{play.game.points().with_commas()}</b></p>
    </header>
    <Stage/>
    if play.is_pouring { <Controls/> } else { <Review/> }
  </main>
}
