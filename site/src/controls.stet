// What's under the picture while the player pours.
import icons { Icon }
import ./input/pointers { Button, Holdable }
import ./play
import ./rules/score { cup_points, is_on_the_line }
import ./words

pub view Controls() {
  // If Practice had the focus when a tilt took it away, it comes back with it.
  var is_practice_focused = false

  <section class="controls" aria-label="Pouring">
    <div class="potter">
      <p class="remark" role="status">{words.remark(play.game)}</p>
      if play.game.round.can_put_down() {
        <Button on.press={play.act_by_pointer(:put_down, value)}>"Put it down"</Button>
        <small class="wide-only"><kbd>"D"</kbd></small>
      }
    </div>
    <Scorecard/>
    <div class="buttons">
      <PourButton/>
      <MoveOn/>
      <small class="wide-only">"Hold " <kbd>"Space"</kbd> " or the picture"</small>
      <small class="wide-only"><kbd>"→"</kbd></small>
    </div>
    <Ledger/>
    if play.game.spout_to_practice(play.game.glaze()) is not none {
      <Button
        class="practice-button"
        autofocus={@is_practice_focused}
        on.focus={@is_practice_focused = true}
        on.blur={@is_practice_focused = false}
        on.press={play.begin_practice(play.game.glaze(), value)}
      >
        "Practice"
      </Button>
    }
  </section>
}

// While the potter waits, this stays and isn't truly disabled, so that it hears a finger let go.
pub view PourButton() {
  <Holdable class="grip">
    <button
      id="pour"
      class="primary"
      class.held={play.hand.is_held()}
      aria-disabled={play.is_waiting}
      autofocus
    >
      "Hold to pour"
    </button>
  </Holdable>
}

pub view MoveOn() {
  <Button
    disabled={not play.session.round().can_serve()}
    on.press={play.act_by_pointer(:serve, value)}
  >
    "Move on" <Icon name={icons.arrow_right}/>
  </Button>
}

pub view Scorecard() {
  live round = play.game.round

  <ol class="scorecard" aria-label="Cups">
    for index in 0..@round.tea.cups.size {
      if @round.served().get(index) is some(cup) {
        <li class="served" class.perfect={is_on_the_line(cup)}>
          <b>"{cup_points(cup)}"</b> " " <small>{words.verdict(cup)}</small>
        </li>
      } else {
        <li aria-current={if index == @round.cup_index { some("step") } else { none }}>
          <b>"–"</b> " " <small>"Cup {index + 1}"</small>
        </li>
      }
    }
  </ol>
}

pub view Ledger() {
  live tea = play.session.round().tea
  live places = [
    ("In the pot", @tea.in_pot),
    ("In the air", @tea.air.size),
    ("In cups", @tea.in_cups()),
    ("On the cloth", @tea.cloth.drops()),
  ]

  <div class="ledger" role="group" aria-label="Where the drops are">
    <div class="bar" aria-hidden="true">
      for index, (_, drops) in @places key index { <span style.flex-grow="{drops}"></span> }
    </div>
    <dl>
      for index, (place, drops) in @places key index {
        <div><dt>{place}</dt><dd>{drops.with_commas()}</dd></div>
      }
    </dl>
  </div>
}
