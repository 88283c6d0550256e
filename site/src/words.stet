// What the page says about cups and spills, and what the potter says while the player pours.
import ./rules/cloth { Spill }
import ./rules/cup { Cup }
import ./rules/game { Game }
import ./rules/round { Round }
import ./rules/score { excess, is_on_the_line }
import ./rules/spout { follows_table }

pub data SpillName { text: Text, color: Literal }

pub table name_of(source: Spill) -> SpillName {
  :dribble   => SpillName { text: "dribbled", color: "#f2a097" }
  :shortfall => SpillName { text: "fell short", color: "#f3cf72" }
  :overshoot => SpillName { text: "overshot", color: "#96c4f0" }
  :overflow  => SpillName { text: "ran over", color: "#c9aeea" }
}

pub fn verdict(cup: Cup) -> Text {
  if is_on_the_line(cup) { return "On the line" }
  if cup.drops == 0 { return "Empty" }
  if excess(cup) < 0 { "{-excess(cup)} short" } else { "{excess(cup)} over" }
}

pub fn remark(game: Game) -> Text {
  round = game.round
  if round.can_put_down() { return "This one's past saving." }
  match round.stage {
    :pouring if is_waiting_for_more(round) => on_pause(round)
    :pouring | :settling => advice(game)
    :admiring(_) | :moving(_) | :over => on_served(round)
  }
}

// What the potter says during a try.
pub fn practice_remark(round: Round) -> Text {
  if round.stage == :pouring and is_waiting_for_more(round) { return on_pause(round) }
  "None of this counts. Keep the needle past the red mark, and in the green."
}

// The potter doesn't chatter between the taps of a single pour.
fn is_waiting_for_more(round: Round) -> Bool { round.is_still() and round.poured_here() > 0 }

fn on_pause(round: Round) -> Text {
  if round.cup().drops == 0 { return "Too timid. It all missed the cup. Hold for longer." }
  "{(-excess(round.cup())).with_noun("drop", "drops")} short. Top it up and risk a dribble, or move on?"
}

fn advice(game: Game) -> Text {
  match (game.earlier.size, game.round.cup_index) {
    (0, 0) => "Fill it to the red line. Let go early: the pale band is tea that's still on its way."
    (0, 1) => "Too slow and it clings, too fast and it overshoots. Tap to keep it steady."
    (0, 3) => "No more pale band. From here on, you judge it by eye."
    (_, 0) => "Fresh from the kiln. Let's see how this one pours."
    (_, 1) => "One bold pour dribbles less than two careful ones."
    (_, 2) => "The pot's getting lighter. It'll tip faster now."
    (_, 3) => "It has to tip further now, so the stream comes down closer."
    else => "Last cup. Steady."
  }
}

fn on_served(round: Round) -> Text {
  cup = round.cup()
  if round.tea.in_pot == 0 { return "And that's the pot empty." }
  if is_on_the_line(cup) { return "Right on the line. Lovely." }
  if excess(cup) < 0 { return "{verdict(cup)}. We'll say that it's room for milk." }
  if cup.drops == cup.style.capacity { return "Full to the brim! Let go much sooner." }
  "{verdict(cup)}. Let go a little sooner."
}

// What the potter says about the stains, between two pots.
pub fn diagnosis(game: Game) -> Str {
  require game.is_between_pots()

  // It blames the source that spilled the most, and promises what's then done to the spout.
  claim every source: Spill {
    blames(result, source) == game.round.tea.cloth.is_worst(source)
  }

  claim every source: Spill {
    promises_cure(result, source) == follows_table(game.round.pot.spout, game.next_spout(), source)
  }

  on_stains(game.round.tea.cloth.largest_source())
}

fn on_stains(worst: Spill?) -> Str {
  claim every source: Spill { blames(result, source) == (worst == some(source)) }
  claim every source: Spill { promises_cure(result, source) == (worst == some(source)) }

  match worst {
    some(:dribble) => "Dribbles are the worst of it. That lip's too round, so I'll pare it thinner."
    some(:shortfall) => "Falling short is the worst of it. I'll pull the spout out further."
    some(:overshoot) => "Overshooting is the worst of it. I'll bend the spout down."
    some(:overflow) =>
      "Running over is the worst of it. I'll pinch the bore, so that less comes at once."
    none => "Not a drop on the cloth! I won't touch that spout."
  }
}

spec fn blames(said: Str, source: Spill) -> Bool {
  match source {
    :dribble => said.starts_with("Dribbles")
    :shortfall => said.starts_with("Falling short")
    :overshoot => said.starts_with("Overshooting")
    :overflow => said.starts_with("Running over")
  }
}

spec fn promises_cure(said: Str, source: Spill) -> Bool {
  match source {
    :dribble => said.ends_with("pare it thinner.")
    :shortfall => said.ends_with("pull the spout out further.")
    :overshoot => said.ends_with("bend the spout down.")
    :overflow => said.ends_with("pinch the bore, so that less comes at once.")
  }
}
