// The page's frame.
import browser
import ./picture/scene
import ./rules/game { Game }

var game = Game()

fn keep_drawing(canvas: HTMLCanvasElement) {
  pen = canvas.get_context("2d") else return
  loop {
    scene.draw(pen, @game)
    _ = await Window.next_frame()
  }
}

view Page() {
  <main class="dark">
    <header><h1>"The Dribbling Spout"</h1></header>
    <div class="stage">
      <canvas
        id="scene"
        role="img"
        aria-label="A row of cups"
        on.mount={await keep_drawing(element)}
      ></canvas>
    </div>
  </main>
}
