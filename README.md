# The Dribbling Spout

This is a game in a web page, about pouring tea exactly to the line. A potter has five homemade
teapots to test, and you pour each one into a row of five cups. Slow tea clings to the lip and runs
onto the cloth, and fast tea overshoots, so creeping up on the mark is costly. Between pots, the
potter reads the stains and reshapes the spout, which gives you a new pour to learn.

## Run it

You need Stet, and Node 22.15 or later. Run this in the project's folder, and then open
http://127.0.0.1:8080.

    stet run --watch

For a first pour, hold Space for a little under two seconds, and let go. Tea keeps coming for a
moment, and a pale band in the cup shows how much. A press of 1.85 seconds puts 141 drops in the cup
and 17 on the cloth, and the potter says that you're 99 short. Hold Space again to top it up, or
press → to move on.

## What's proved and what's only tested

It's proved that no drop is ever lost, that dribbling follows the flow and the lip, and that each
reshaping addresses the largest source of spills. So are the points for cups and pots, and that
practice never changes the scored game. `stet prove` checks the proofs, and `stet test` runs the
tests, which need Chromium.

Each rule below says what's proved of it. **Whatever it doesn't call proved is only tested,** and
the proofs have these gaps:

- They're about the rules' own steps, such as a press or a *tick*, which is a 120th of a second.
  That each key, button and finger sets off the right step, and that the page shows the right words
  and figures, are only tested.
- Those about the picture say what's handed to the code that paints, and not what pixels come of it.
  They rely on Stet's experimental model of a page.
- It's only tested which cups count as served, and that a served cup stays so and gets no more tea.
- None rules out a panic or a hang. Most would also hold of a pot that never poured, so it's tests
  that show that the pot swings, and that every spout can fill its row.

"Every spout" means every one that a game can reach. The scenery has only been looked at, and nobody
has listened to the sounds.

## The rules

### Pouring

**Hold the button, the picture or Space to tilt the pot.** The pale band shows for a game's first
three cups. A cup is finished when the pot is empty, or when you've let go with it no more than 5
drops short. If it's shorter, top it up, or press **Move on** or →. Its verdict waits until no tea
is in the air.

- Proved: just when a cup is finished without Move on, and that every verdict waits.

**Every drop is in the pot, in the air, in a cup or on the cloth,** in practice too.

- Proved: those four add up to what was brewed, and no cup holds more than fits. While a pot is
  in use, no cup loses tea, no stain moves, shrinks or changes its kind, and nothing goes back into
  the pot, except by practice's Again and Start over. No tea moves in a review, and a pot's results
  never change once the next has begun. Each frame is given every cup, stain and falling drop.
- Only tested: a drop's path through the air, and the levels, stream and stains on the canvas.

**Each spill counts as what it was.** A drop on the cloth has *dribbled* if it clung to the lip and
missed every cup. If it left the lip cleanly and missed, it has *fallen short* or *overshot*, by
which side of its cup's middle it was on just before it landed. It has *run over* if a cup caught it
and had no room.

- Proved: the cloth gets just the drops that land, each as its own kind. A falling drop goes into a
  cup just when it crosses its mouth, and nothing runs over unless some cup is full.
- Only tested: each kind of stain lies where a player would look for it.

**Dribbling depends on the flow and the drawn shape of the lip.** The share of a stream that clings
goes by its speed and the lip's radius. A fast stream needn't overshoot, since a lighter pot or a
reshaped spout may run the cup over instead.

- Proved: slower tea or a rounder lip never makes less cling, and at some speed a rounder lip makes
  more cling. Every lip holds all of a slow stream and none of a fast one. The tea that's poured
  clings in just that share, with fractions of a drop carried over. The picture, the magnifier and
  the rack draw each pot from the outline of its own spout.
- Only tested: with every spout, a stronger flow is faster, and the outline's lip has the spout's
  radius. Eight spouts are measured on the canvas.

**Cups and pots get exactly these points.** A cup within 5 drops of its line is worth 100, and each
further drop costs 2. Each drop on the cloth costs the pot 1, and no cup or pot goes below zero. A
reload begins a new game, and only the best score and the sound setting last through one.

- Proved: a cup's points, and a pot's from its served cups and its cloth. A closer cup never scores
  less, and spilling more never scores more.
- Only tested: the game's total, and what's saved.

### Putting a pot down

A pot is *past saving* when the drops on its cloth are at least the points of the cups that have had
their verdict, plus 100 for each that hasn't. While some cup then has no verdict, the potter says so
in place of the usual remarks, and **Put it down**, or D, is on offer. The button is beside those
words, off the picture, and moves nothing when it appears. Ignoring it changes no pour, and practice
never offers it.

It ends the pot at once with a score of 0, and opens the usual review. Nothing more leaves the pot,
but tea that's in the air lands first, in no time. A cup with tea in it gets its usual verdict and
points, and the others are "Empty".

- Proved: just when a pot can be put down, and that trying does nothing at other times. It leaves no
  tea in the air and pours no more, and if the air was empty, it changes no cup or stain.
- Proved, if a served cup stays so and gets no more tea: a pot that's past saving stays so and
  scores 0, whether it's put down or poured on. So it's never offered while a pot could still score.
- Only tested: nothing but the button and D puts a pot down.

### Between pots

**Each reshaping addresses the largest source of spills in the previous round.** A tie goes to the
source that's first in this table, and a spotless cloth leaves the spout as it is.

| Source | Cure | Side effect |
|-|-|-|
| Dribbled | The lip is pared thinner | The spout is shorter and wider |
| Fell short | The spout is pulled out | The bore is narrower |
| Overshot | The spout is bent down | None |
| Ran over the brim | The bore is pinched | The lip is rounder |

- Proved: each new spout has just that cure and its side effect, ties and a spotless cloth included.
  A cure always changes the spout, and the potter's words blame that source and promise that cure.
- Checked on every call: the potter only reads the stains and reshapes the spout between two pots.
- Only tested: how far each measurement moves, and that the cured spout spills less from that source
  with the same cups, in a few ways of pouring. It doesn't help with every way, and the next pot has
  different cups, so the next review may show more from that source.

**A review opens on the stains, the potter's words and the way on,** with no scrolling. Between pots
Practice is in view too, and after the last pot so is the game's total. On a small screen, the other
figures and the five pots to practice with follow below. Each finished pot shows whole on the rack
with its score, and a source of spills has a bar just when it has drops. That's tested in windows
from 360×520 and 480×320 up. The help opens at its top.

**A review can't be left in its first second,** so that a late tap can't skip it. That second goes
by the clock, even in a stall, and begins again when you come back from practice. After it, Enter
goes on to the next pot. Space doesn't scroll in that second, or while it's still held from the
pour. A button that has the focus takes both keys instead, and a click on anything that isn't a
button changes none of this.

**No stain's tag hides another, and each kind's tags add up to its figure in the review.** Crowded
tags slide apart along their line, staying near their stains, and leave out their words where
there's no room. In a review that's under 480 pixels wide, each kind has a line of its own. While
you pour, both lines end above the bottom of the picture.

- Proved: each kind's tags are given counts that add up. Sliding leaves a line's tags apart, and
  between the edges if there's room for them all.
- Only tested: measuring and drawing them, and that a review from 360 pixels wide always has room.

### Practice

The scored game is "the test", and **Practice** lets you try a pot without it counting.

**A pot can be practiced with in the review before it, in its own test until it has poured, and
after the game.** In its own test, the button shows just while the pot rests upright with all 1,850
drops. So it comes back after a tilt that poured nothing, and nothing else moves as it comes or
goes. When it has the focus, Space tilts the pot and Enter presses it.

- Proved: a pot is on offer at just those times.
- Only tested: with every spout, a pot that has poured nothing does come back to rest.

**Nothing in practice changes the test.** Practice begins as that pot does in the test, with its own
glaze, spout and cups, a full pot and a clean cloth. It has no review and no reshaping, and none of
it is saved. All of it fits at 360×640 and 667×375 with no scrolling.

- Proved: how it begins, and that nothing in it, or in going in or out, changes the test's tea,
  stains, scores or next spout.

**A try is one cup, poured and finished as in the test.** Then the potter waits, and nothing pours.
Its *net* is the cup's points less the try's own spills, and can be below zero. An unfinished try
has none. The best net at each cup lasts until you leave practice.

- Proved: a try follows the test's rules tick by tick, and no tea moves while the potter waits. The
  net is as above. Only a finished try raises a best net, and only its own cup's.

**Again**, or R, puts everything back as it was when the pot arrived at this cup. **Start over**
goes back to the first cup, and **Back to the test** to just what you left. All three work at any
moment. **Next cup**, or →, keeps the try's tea and stains, once its figures have been up for a
second. It isn't offered after the fifth cup, or when the pot is empty.

- Proved: Again and Start over bring back exactly what was there, down to fractions of a drop, and
  Next cup is refused after the fifth cup or with an empty pot.

**The same presses pour the same tea in practice as in the test,** however many tries were thrown
away. Next cup takes no time, so a press just after it counts in full, where the test would still be
carrying the pot. A tilt that pours nothing counts as a press, since it can leave part of a drop at
the lip for the next pour. This is tested with every spout, and on generated presses.

**Practice shows the pale band at every cup, and a gauge of the stream's speed.** The gauge is
beside or under the picture, and hides none of it. It marks the speed under which the lip holds tea,
and says "Clinging" just when tea is flowing that slowly. It shades the speeds at which tea that
left now would go into the cup, leaving out those at which all of it clings.

- Proved: the mark, and when it reads as clinging.
- Only tested: the shading, with every spout at each of its cups. It's only wrong about tea that
  would pass within 3 mm of the rim's edge, and a cup is 84 to 120 mm across.

### Keys, fingers and time

**A new pot, Again, Start over and going in or out of practice let go of whatever you're holding,**
until you press afresh. The help and leaving the window let go too, but after those, a Space that's
still down takes hold again when it repeats. A D that was held before Put it down appeared doesn't
press it, and a → that's held from Move on doesn't press Next cup.

- Proved: Again, Start over and going in or out let go. A new pot's wait is only tested.

**A tap on a button works once, as that finger lifts, wherever your other fingers are.** A finger
that slides off the button, even if it comes back, or that scrolls the page by it, presses nothing.

**A pour is the same on every screen.** A press counts from the tick in which it happened, wherever
the frames fall. But one that the browser reports after a later frame counts from that frame, and a
finger that comes down once another has begun to scroll counts from when the page hears of it. Of a
stall, just the first quarter of a second is played, and later presses take effect in order, with no
time between.

- Proved: when a key or a button hands its event to the game, the press gets that event's time.
  Between two frames that the rules are told of, they play at most 30 ticks, apart from what Put it
  down and Next cup do in no time.
- Only tested: the time that a finger's event is given, and which ticks are played. No proof stops a
  control from changing the game with no time at all. A page that really freezes has only been tried
  by hand.

## Known limits

- Stet's pages are experimental. This one has only been tried in Chromium, and never on a real
  phone.
- In forced colors, the gauge has only its needle, with no mark and no shading.
- D goes by the letter and not by the key, so with a Russian layout it doesn't put a pot down.
- With a touch screen, a few things are cut at the edge:
  - At 360×640 and 667×375, the end of the magnifier's "Running clear" is off the picture.
  - In practice, Hold to pour ends 14 pixels below the window at 568×320, and the page is 13 pixels
    too wide at 1024×480.
  - A review's Practice ends 2 pixels below the window at 568×500. With five cups "On the line", a
    review is 2 to 4 pixels too wide at 667×375, 480×320 and 320×568.

## The code

The styles are in site/style.css, and the rest is in site/src/.

- rules/ has the game, with no vars, views or chance. SPEC.md's three rules are in tea.stet,
  spout.stet and game.stet. round.stet is one pot's test, session.stet keeps a practice beside it,
  and hand.stet turns presses and frames into ticks.
- input/ is where a press begins: keys.stet has every key, and pointers.stet the mouse and fingers.
  Use its `Button` for any new button, since a plain one doesn't hear a second finger.
- play.stet has the state, and passes each press on to the rules. The files beside it have the
  views, the words and the sound.
- picture/ draws on the canvas. scene.stet puts the picture together, and camera.stet says what's in
  view and where the tags hang.
- page_tests/ plays the game in a browser, with a file for each group of rules. The other tests are
  beside the code that they test.

The page uses Stet's look, icons and dialog. It leaves out widgets/shortcuts, which runs a command
on a press and can't tell how long a key is held. It leaves out extra/data_table too, since its
figures are a few labeled numbers, with no rows to sort or search. The five pots to practice with
are plain buttons and not a menu, so that each takes one tap.
