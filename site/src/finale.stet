// After the last pot, the potter sums up.
import icons { Icon }
import ./input/pointers { Button }
import ./play
import ./rules/lineup { Glaze }

table judgment(points: Int) -> Str {
  0..=399     => "Well, the cloth has had a good drink. Shall I put the kettle on again?"
  400..=899   => "Some of that was the pots' fault. Not all of it."
  900..=1399  => "A decent hand. I'd let you pour for family."
  1400..=1799 => "Very steady. I'd let you pour for customers."
  else        => "You make my pots look better than they are. You're hired."
}

pub view Finale() {
  <div class="finale">
    <h2>"All five pots: " <b>{play.game.points().with_commas()}</b></h2>
    <p class="tally">{play.game.finished().map(round => "{round.points()}").join(" + ")}</p>
    <p class="remark">{judgment(play.game.points())}</p>
    <p class="best">
      if play.is_new_best {
        "That's your best yet."
      } else if play.best.value > 0 {
        "Your best is {play.best.value.with_commas()}."
      }
    </p>
    <Button class="primary" disabled={not play.can_leave_review} on.press={play.play_again()}>
      <Icon name={icons.rotate_ccw}/> "Play again"
    </Button>
  </div>
}

pub view PotsToPractice() {
  <div class="pots">
    <h2>"Practice"</h2>
    for glaze in Glaze.all {
      <Button
        aria-label="Practice with the {glaze.title} pot"
        disabled={not play.can_leave_review}
        on.press={play.begin_practice(glaze, value)}
      >
        {glaze.title}
      </Button>
    }
  </div>
}
