// The page's frame, and its keys.
import ./controls { Controls }
import ./play
import ./rules/game { pot_count }
import ./stage { Stage }

fn press(event: KeyEvent) {
  if event.ctrl or event.alt or event.meta { return }
  match event.key {
    " " => play.hold(:key(event.key))
    "ArrowRight" => play.serve()
    else => return
  }

  event.prevent_default()
}

view Page() {
  <main class="dark" on.keydown={press(event)} on.keyup={play.let_go(:key(event.key))}>
    <header>
      <h1>"The Dribbling Spout"</h1>
      <p class="pot">"Pot {play.game.earlier.size + 1} of {pot_count}"</p>
      <p class="total">"Score " <b>{play.game.points().with_commas()}</b></p>
    </header>
    <Stage/>
    <Controls/>
  </main>
}
