// The page's frame.
import icons { Icon }
import ./controls { Controls }
import ./help { Help }
import ./input/keys
import ./input/pointers { Button }
import ./play
import ./practice_panel { PracticePanel }
import ./review { Review }
import ./rules/game { pot_count }
import ./rules/hand { Hand }
import ./sound
import ./stage { Stage }

// A press that's played among the ticks goes through these two, which give it its event's time.
// play.stet has the few that need no time.
claim never uses Hand.act except [play.act_by_key, play.act_by_pointer]

view Page() {
  <main
    class="dark"
    class.by-finger={pointers.hides_focus_ring}
    on.keydown={
      pointers.show_focus_ring()
      keys.down(event)
    }
    on.keyup={keys.up(event)}
    on.mousedown={if play.is_in_review { keys.keep_focus() }}
    on.pointerdown={pointers.down(event)}
    on.pointerup={pointers.up(event)}
  >
    <Header/>
    <Stage/>
    if play.session.practice is some(practice) {
      <PracticePanel practice={practice}/>
    } else if play.is_in_review {
      <Review/>
    } else {
      <Controls/>
    }
  </main>
}

view Header() {
  var shows_help = false

  <header>
    <h1>"The Dribbling Spout"</h1>
    <div class="standing">
      if play.session.is_practicing() {
        <p class="mode"><b>"Practice"</b></p>
        <p>"{play.session.glaze().title} pot"</p>
      } else {
        <p>"Pot {play.game.earlier.size + 1} of {pot_count}"</p>
        <p class="total">"Score " <b>{play.game.points().with_commas()}</b></p>
      }
    </div>
    <div class="tools">
      <Button
        class="ghost icon"
        aria-label={if sound.is_on.value { "Turn the sound off" } else { "Turn the sound on" }}
        on.press={sound.toggle()}
      >
        if sound.is_on.value {
          <Icon name={icons.volume_2}/>
        } else {
          <Icon name={icons.volume_x}/>
        }
      </Button>
      <Button
        class="ghost icon"
        aria-label="How to play"
        on.press={
          play.let_go_until_repeat()
          @shows_help = true
        }
      >
        <Icon name={icons.circle_question_mark}/>
      </Button>
    </div>
  </header>
  if @shows_help { <Help on.close={@shows_help = false}/> }
}
