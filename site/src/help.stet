// The rules, in a dialog.
import widgets/dialog
import ./input/pointers { Button }
import ./rules/game { pot_count }
import ./rules/score { full_marks, points_a_missed_drop, tolerance }

pub view Help(on.close) {
  <dialog.Dialog class="help" aria-label="How to play" on.close={on.close()}>
    <h2>"How to play"</h2>
    <p>
      "The potter has {pot_count} homemade pots to test. Fill each cup exactly to its red line."
    </p>
    <ul>
      <li>
        <b>"Hold"</b> " the button, the picture or Space to tilt the pot. "
        "When you let go, it swings back, with some tea still on its way."
      </li>
      <li>
        <b>"Slow"</b> " tea clings to the lip and dribbles. " <b>"Fast"</b> " tea overshoots. "
        "Let go for a blink now and then to stay between the two."
      </li>
      <li>
        "A cup within {tolerance} drops of the line is worth {full_marks} points, and each drop "
        "beyond that costs {points_a_missed_drop}. Each drop on the cloth costs 1."
      </li>
      <li>"If a cup is short, you can top it up or move on. Every fresh start dribbles again."</li>
      <li>
        "When a pot has spilled too much to score, " <b>"Put it down"</b> ", or D, ends it at once."
      </li>
      <li>"Between pots, the potter reshapes the spout to cure whatever spilled the most."</li>
      <li>
        <b>"Practice"</b> " with a pot while it's upright and no tea has left it, or after the "
        "last, and nothing counts. A gauge shows the stream's speed, and R tries a cup again. A "
        "try's net is its points less its spills."
      </li>
    </ul>
    <div class="help-footer">
      <Button class="primary" on.press={on.close()}>"Back to the tea"</Button>
    </div>
  </dialog.Dialog>
}
