// The page's frame, and its keys.
import ./play
import ./stage { Stage }

view Page() {
  <main
    class="dark"
    on.keydown={
      if event.key == " " {
        event.prevent_default()
        play.hold(:key(event.key))
      }
    }
    on.keyup={play.let_go(:key(event.key))}
  >
    <header><h1>"The Dribbling Spout"</h1></header>
    <Stage/>
  </main>
}
