// The canvas, which can be held, and the loop that moves the game on and draws it.
import browser
import ./input/pointers { Holdable }
import ./picture/scene
import ./play
import ./sound

const pull_back_seconds = 0.8

fn run(canvas: HTMLCanvasElement) {
  pen = canvas.get_context("2d") else return
  var last_frame = await Window.next_frame()
  var pull_back = 0.0
  var heard = sound.progress_of(play.session)
  is_calm = Window.matches_media("(prefers-reduced-motion: reduce)")
  loop {
    away = if play.session.is_practicing() { 0.0 } else { pull_back }
    scene.draw(pen, play.session, away, if is_calm { 0.0 } else { last_frame / 1000.0 })
    now = await Window.next_frame()
    seconds = (now - last_frame) / 1000.0
    last_frame = now
    play.advance_to(now)
    sound.play_since(heard, play.session)
    heard = sound.progress_of(play.session)

    // The test's camera stays where it was left.
    if play.session.is_practicing() { continue }
    step = if is_calm { 1.0 } else { seconds / pull_back_seconds }
    pull_back = (pull_back + (if play.is_in_review { step } else { -step })).clamp(0.0, 1.0)
  }
}

pub view Stage() {
  <Holdable class={if play.is_in_review { "stage" } else { "stage grip" }}>
    <canvas
      id="scene"
      role="img"
      aria-label="A teapot over a row of cups"
      on.mount={await run(element)}
    ></canvas>
  </Holdable>
}
