// Between rounds, the potter reads the stains and reshapes the spout.
import browser
import icons { Icon }
import ./controls { Scorecard }
import ./finale { Finale, PotsToPractice }
import ./input/pointers { Button }
import ./picture/bench
import ./picture/paint { gently }
import ./play
import ./rules/cloth { Cloth, Spill }
import ./rules/lineup { Glaze }
import ./rules/outline { Outline }
import ./rules/score { cup_points }
import ./rules/spout { Spout }
import ./words

// A unit of the scene is about a millimeter.
fn measurements(spout: Spout) -> List<(Text, Text)> {
  [
    ("Lip", "{(F64(spout.lip) / 10.0).to_fixed(1)} mm"),
    ("Length", "{110 + spout.reach} mm"),
    ("Bore", "{spout.bore} mm"),
    ("Bend", "{spout.droop}°"),
  ]
}

// The panel takes the focus and its button doesn't, so a late tap on Space can't skip it. With
// `autofocus`, the browser would scroll to the panel, and away from the stains.
fn open(panel: HTMLElement) {
  panel.focus(prevent_scroll: true)
  Window.scroll("html", 0, 0)
}

pub view Review() {
  <section class="review" aria-label="The stains" tabindex="-1" on.mount={open(element)}>
    <Result/>
    <Spills cloth={play.game.round.tea.cloth}/>
    if play.game.is_between_pots() {
      <Reshaping
        before={play.game.round.pot.spout}
        after={play.game.next_spout()}
        glaze={play.game.next_glaze()}
      />
    } else {
      <Finale/>
      <PotsToPractice/>
    }
  </section>
}

view Result() {
  live round = play.game.round

  <div class="result">
    <h2>"The {play.game.glaze().title} pot"</h2>
    <Scorecard/>
    <dl class="sum">
      <div><dt>"Cups"</dt><dd>"{@round.served().sum(cup_points)}"</dd></div>
      <div><dt>"Less a point for each drop spilled"</dt><dd>"{-@round.tea.cloth.drops()}"</dd></div>
      <div>
        <dt>
          "This pot" if @round.points() == 0 { ", which can't go below zero" }
        </dt>
        <dd>"{@round.points()}"</dd>
      </div>
    </dl>
  </div>
}

view Spills(cloth: Cloth) {
  <div class="spills">
    <h2>"On the cloth"</h2>
    <ul>
      for source in Spill.all {
        drops = cloth.drops_from(source)
        name = words.name_of(source)
        <li class.largest={cloth.largest_source() == some(source)}>
          <b>"{drops}"</b> " " <span>{name.text}</span>
          if drops > 0 {
            <i style.width="{100 * drops / cloth.drops()}%" style.background-color={name.color}></i>
          }
        </li>
      }
    </ul>
  </div>
}

fn animate(canvas: HTMLCanvasElement, before: Spout, after: Spout, glaze: Glaze) {
  claim before bench.draw(_, from, to, _, _) {
    identical(from, Outline(before)) and identical(to, Outline(after))
  }

  pen = canvas.get_context("2d") else return
  (from, to) = (Outline(before), Outline(after))
  start = await Window.next_frame()
  var seconds = 0.0
  loop {
    // The spout waits for the camera to finish pulling back.
    bench.draw(pen, from, to, glaze, gently((seconds - 0.8) / 1.2))
    seconds = (await Window.next_frame() - start) / 1000.0
  }
}

view Reshaping(before: Spout, after: Spout, glaze: Glaze) {
  <div class="reshaping">
    <p class="remark">{words.diagnosis(play.game)}</p>
    <canvas
      id="bench"
      role="img"
      aria-label="The new spout, with the old one dotted over it"
      on.mount={await animate(element, before, after, glaze)}
    ></canvas>
    <dl class="changes">
      for index, (name, now) in measurements(after) key index {
        was = measurements(before)[index].1
        <div class.changed={was != now}>
          <dt>{name}</dt>
          <dd>
            if was == now { "{now}" } else { "{was} → {now}" }
          </dd>
        </div>
      }
    </dl>
    <div class="next-pot-buttons">
      <Button disabled={not play.can_leave_review} on.press={play.begin_practice(glaze, value)}>
        "Practice"
      </Button>
      <Button class="primary" disabled={not play.can_leave_review} on.press={play.next_pot()}>
        "Try the {glaze.title} pot" <Icon name={icons.arrow_right}/>
      </Button>
    </div>
  </div>
}
