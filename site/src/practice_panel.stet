// What's under the picture in practice.
import icons { Icon }
import ./controls { Ledger, MoveOn, PourButton }
import ./input/pointers { Button }
import ./play
import ./rules/cloth { Spill }
import ./rules/gauge { Flow, Reading, top_speed }
import ./rules/hand { Act }
import ./rules/practice { Practice }
import ./rules/score { cup_points }
import ./words

pub view PracticePanel(practice: Practice) {
  // After a button that begins a try, the focus goes back to where Enter pours.
  fn press(act: Act, event: PointerEvent) {
    play.act_by_pointer(act, event)
    Window.focus("pour")
  }

  <section class="controls practice-panel" aria-label="Practicing">
    <Gauge reading={gauge.read(practice.round)}/>
    <Try practice={practice}/>
    <Ledger/>
    <div class="practice-switches">
      <Button on.press={press(:switch(:again), value)}>"Again"</Button>
      <Button on.press={press(:switch(:start_over), value)}>"Start over"</Button>
      <Button on.press={play.act_by_pointer(:switch(:back_to_test), value)}>
        "Back to the test"
      </Button>
    </div>
    <div class="buttons">
      <PourButton/>
      if not practice.is_waiting() {
        <MoveOn/>
      } else if practice.has_next_cup() {
        <Button disabled={not practice.can_go_to_next_cup()} on.press={press(:next_cup, value)}>
          "Next cup" <Icon name={icons.arrow_right}/>
        </Button>
      } else {
        <p>
          if practice.round.tea.in_pot == 0 {
            "The pot is empty."
          } else {
            "That was the last cup."
          }
        </p>
      }
      <small class="wide-only">
        "Hold " <kbd>"Space"</kbd> ", or " <kbd>"R"</kbd> " to try again"
      </small>
      <small class="wide-only"><kbd>"→"</kbd></small>
    </div>
  </section>
}

table caption(flow: Flow) -> Str {
  :stopped  => "Stream speed"
  :clinging => "Clinging"
  :clear    => "Running clear"
}

fn percent(speed: Int) -> F64 { 100.0 * F64(speed) / F64(top_speed) }

// This is under the picture and not on it, so it hides nothing.
view Gauge(reading: Reading) {
  <div class="gauge {reading.flow.name}" role="group" aria-label="The stream's speed">
    <p>
      <b>{caption(reading.flow)}</b> " "
      <small class="of-mark">"Lip lets go"</small> " "
      <small class="of-shading">"Lands in the cup"</small>
    </p>
    <div class="scale" aria-hidden="true">
      <i
        class="shading"
        style.left="{percent(reading.lands_from)}%"
        style.width="{percent(reading.lands_below - reading.lands_from)}%"
      ></i>
      <i class="mark" style.left="{percent(reading.mark)}%"></i>
      <i class="needle" style.left="{percent(reading.speed)}%"></i>
    </div>
  </div>
}

view Try(practice: Practice) {
  <div class="try" role="status">
    <p class="place">
      <span>"Cup {practice.round.cup_index + 1} of {practice.round.tea.cups.size}"</span>
      if practice.best() is some(best) {
        " " <span class="best-net">"Best net " <b>{best.with_commas()}</b></span>
      }
    </p>
    if practice.net() is some(net) {
      cup = practice.round.cup()
      <p class="figures" on.mount={Window.focus("pour")}>
        <b>{words.verdict(cup)}</b> " "
        <span><b>"{cup_points(cup)}"</b> " points"</span> " "
        <span class="net">"Net " <b>{net.with_commas()}</b></span>
      </p>
      <ul>
        for source in Spill.all {
          name = words.name_of(source)
          <li>
            <b style.color={name.color}>{practice.spilled(source).with_commas()}</b> " {name.text}"
          </li>
        }
      </ul>
    } else {
      <p class="remark">{words.practice_remark(practice.round)}</p>
    }
  </div>
}
