# The Dribbling Spout

A game in a web page. A potter has five homemade teapots to test, and you pour each one into a row
of cups, exactly to the line. Slow tea clings to the lip and runs onto the cloth, and fast tea
overshoots, so creeping up on the mark is costly. Between pots, the potter reads the stains and
reshapes the spout.

- **Hold** the button, the picture or Space to tilt the pot. Let go early, since some tea is still
  on its way. For the first three cups, a pale band shows how much.
- A cup that has reached its line is served when you let go. If it's short, top it up, or press
  **Move on** or →.
- A cup within 5 drops of its line is worth 100 points, and each further drop costs 2. Each drop on
  the cloth costs 1. No cup or pot goes below zero. The browser keeps your best score.
- After each pot, the review stays up for at least a second, so that a late tap can't skip it.
- A new pot stays upright until you press afresh, whatever you're still holding.
- A tap on a button works once, as that finger lifts, wherever your other fingers are. A finger that
  slides off the button, even if it comes back, or that scrolls the page by it, presses nothing.

A pot is **past saving** when the drops on its cloth are at least the points of the cups that have
had their verdict, plus 100 for each cup that hasn't.

- From then on, while some cup has no verdict, the potter says so in place of the usual remarks, and
  **Put it down**, or D, is on offer. You can ignore it and pour on, and nothing else changes. It's
  never offered while the pot could still score a point, or in practice.
- It ends the pot at once, with a score of 0, and the usual review opens on the cups and the cloth
  as they stand. A cup with tea in it gets its usual verdict and points, and the others are "Empty".
- If you put it down in mid-pour, nothing more leaves the pot, but the tea that's already in the air
  lands first, in no time, since no cup is judged while tea is in the air.
- A D that was already held when the offer came doesn't press it.
- The button is beside the potter's words, off the picture, and moves nothing when it appears.

That scored game is "the test". **Practice** lets you try a pot without it counting.

- In a pot's test, it's offered just when the pot is upright and at rest, and no tea has left it. So
  it goes while the pot tilts, comes back if that poured nothing, and is gone once a drop has left.
  Nothing else moves. When it has the focus, Space tilts the pot and Enter presses it.
- It's also offered in a review for the new pot, and after the last pot for any of that game's five.
  There it waits the same second as the way on.
- It starts with that pot's own glaze, spout and cups, a full pot and a clean cloth. It has no
  review and no reshaping, and none of it is saved.
- A try is one cup, poured and finished as in the test. Then the potter waits, and nothing pours.
  Its **net** is the cup's points less this try's own spills, and can be below zero. An unfinished
  try has none. The best net at each cup lasts until you leave practice.
- **Again**, or R, puts everything back as it was when the pot arrived at this cup. **Start over**
  goes back to the first cup. **Back to the test** returns to just what you left, and a review waits
  its second again. All three work at any moment.
- **Next cup**, or →, keeps the try's tea and stains, once its figures have been up for a second. It
  isn't offered after the fifth cup, or when the pot is empty. You can pour as soon as you've
  pressed it, and a → that's still held from **Move on** doesn't press it.
- Again, Start over and going in or out let go of whatever you're holding, until you press afresh.
- The pale band shows at every cup, and so does a gauge of the stream's speed. That marks the speed
  under which the lip holds tea, says "Clinging" just when tea is flowing and some of it clings, and
  shades the speeds that would now land in the cup.

It's written in Stet, whose pages are experimental, and it has only been tried in Chromium, and
never on a real phone.

    stet run --watch    # serves it at http://127.0.0.1:8080, and needs Node 22.15 or later
    stet prove          # proves the claims
    stet test           # runs the tests, and needs Chromium for those of the page

## The rules that it keeps

Each rule below says what's proved of it, and what's only tested. These gaps are in all of them:

- The proofs are about the rules' own steps, such as a press or a *tick*, which is a 120th of a
  second of pouring. That each key, button and finger sets off the right step, and that the page
  shows the right words and figures, are only tested.
- The proofs about the picture say what's handed to the code that paints, and not what pixels come
  of it. They rely on Stet's experimental model of a page.
- Which cups count as served is only tested. So is that a served cup stays served and gets no more
  tea.
- No proof rules out a panic or a hang. Most would also hold of a pot that never poured, so it's
  tests that show that it does pour.

"Every spout" means every spout that a game can reach.

### Pouring

**Every drop is in the pot, in the air, in a cup or on the cloth.**

- Proved: those four always add up to what was brewed, and no cup holds more than fits. During a
  pot's test, no cup loses tea, no stain moves, shrinks or changes its kind, and nothing goes back
  into the pot. A pot's results never change once the next has begun. Each frame of the picture is
  given every cup, stain and falling drop.
- Only tested: the path that a drop takes through the air.

**Each spill counts as what it was.** A drop on the cloth has:

- *dribbled*, if it clung to the lip and missed every cup;
- *fallen short* or *overshot*, if it left the lip cleanly and missed every cup. That goes by which
  side of its cup's middle it was on, just before it landed;
- *run over*, if a cup caught it and had no room.

It's proved that the cloth gets just the drops that land, each as its own kind, and that nothing
runs over unless some cup is full. It's also proved that a falling drop goes into a cup just when it
crosses its mouth. That each kind of stain lies where a player would look for it is only tested, on
two rows of cups with every spout.

**Dribbling depends on the flow and the drawn shape of the lip.** The share of a stream that clings
is worked out from its speed and the lip's radius.

- Proved: slower tea or a rounder lip never makes less of it cling, and at some speed a rounder lip
  makes more cling. Every lip holds all of a slow stream and none of a fast one. The tea that leaves
  the pot clings in just that share, with fractions of a drop carried over. The picture, the
  magnifier and the rack draw each pot from the outline of its own spout.
- Only tested: with every spout, a stronger flow is faster, and the outline's lip has the spout's
  radius. For eight spouts, which between them have had every cure, the lip and the bore are
  measured in the picture and the magnifier.

A fast stream needn't overshoot at every cup. A lighter pot or a reshaped spout may run the cup over
instead, and that's part of learning the pour.

**A pour is the same on every screen.** A press counts from the tick in which it happened, wherever
the frames fall. There are three exceptions: a stall, a press that the browser reports after a later
frame, which counts from that frame, and a finger that comes down once another has begun to scroll,
which counts from when the page hears of it.

- Proved: when a key or a button hands its event to the game, the press gets that event's time.
- Only tested: the time that a finger's event is given, and the ticks that the game then plays, on
  generated presses and frame rates. No proof stops a control from going around that, and changing
  the game with no time at all.

**A stall never moves the game on by more than a quarter of a second.** Just its first quarter is
played. What you press or let go after that takes effect, in order, with no time between. A review's
second goes by the clock, and isn't part of this.

- Proved: from one frame that the rules are told of to the next, they play at most 30 ticks,
  whatever is pressed and whatever times the browser reports. That leaves out what Put it down and
  Next cup do in no time.
- Only tested: which ticks those are, on generated presses and stalls. A test of the page can't
  press anything during a stall, so a page that really freezes has only been tried by hand.

**A button does the same for a finger, whether or not another finger is down.** That's only tested.
A whole game presses every button with the mouse, with one finger and with two, and has to show the
same each time.

### Between pots

**Each reshaping addresses the largest source of spills in the previous round.**

| Source | Cure | Side effect |
|-|-|-|
| Dribbled | The lip is pared thinner | The spout is shorter and wider |
| Fell short | The spout is pulled out | The bore is narrower |
| Overshot | The spout is bent down | None |
| Ran over the brim | The bore is pinched | The lip is rounder |

SPEC.md leaves two cases open. A tie goes to the source that's first in this table, and a spotless
cloth leaves the spout as it is. A spotless cloth needn't be possible, but the rule and the potter's
words for one stay.

- Proved: each new spout has the cure for the source that spilled the most, with its side effect and
  no other change, and both open cases go as above. A cure always changes the spout. The potter's
  words blame that source and promise that cure.
- Checked on every call: the potter only reads the stains and reshapes the spout between two pots.
- Only tested: how far each measurement moves, and that the cured spout spills less from that source
  with the same cups. That's tried on every spout that can be reshaped, with one way of pouring for
  each source, and with whole rows of short and of long presses.

A cure doesn't help with every way of pouring. A longer spout can overshoot until the pot runs dry,
and its last trickle falls short. The next pot has different cups too, so it may spill more from the
source that was cured.

**A review opens on the stains, the potter's words and the way on,** with no scrolling. Between
pots, Practice is in view too, and after the last pot so is the game's total. On a small screen, the
other figures and the five pots to practice with follow below. Each finished pot shows whole on the
rack, with its score, and a source of spills has a bar just when it has drops. The help opens at its
top.

Space doesn't scroll a review in its first second, or while it's still held from the pour. After
that second, Enter goes on to the next pot. A button that has the focus takes both keys instead. A
click on anything that isn't a button changes none of this.

All of that is only tested. The review is tried in windows from 360×520 and 480×320 up, both with a
touch screen and without.

**No stain's tag hides another, and each kind's tags add up to its figure in the review.** Crowded
tags slide apart along their line, and leave out their words where there's no room for them. In a
review that's under 480 pixels wide, each kind has a line of its own.

- Proved: each kind's tags are given counts that add up to its figure. Sliding leaves the tags on a
  line apart, and between the edges if there's room for them all.
- Only tested: measuring and drawing the tags. In a review there always is room, and each tag stays
  near its stain, which is tried on generated counts in pictures from 360 pixels wide. While you
  pour, both lines of tags end above the bottom of the picture.

### Scores

**Cups and pots get exactly the points given above.**

- Proved: a cup's points, and a pot's from its served cups and its cloth. A closer cup never scores
  less, and spilling more never scores more. A cup is finished without **Move on** just when the pot
  is empty, or you've let go with the cup no more than 5 drops short. However it's finished, its
  verdict waits until no tea is in the air.
- Only tested: when **Move on** works, the game's total and the best score.

**Put it down is never offered while the pot could still score a point.**

- Proved: a pot can be put down just when it's past saving and some cup has no verdict. At other
  times, and in practice, putting it down does nothing. It ends the pot with no tea in the air and
  no more poured, and if the air was already empty, it changes no cup or stain. No tea moves while a
  review is open.
- Proved, if a served cup stays served and gets no more tea: a pot that's past saving stays so and
  scores 0, whether it's put down or poured on.
- Only tested: no tea reaches a cup that has been served, which is tried by tipping every spout dry
  at each cup. Only the button and D put a pot down, ignoring the offer changes no pour, and the
  button moves nothing when it appears.

**A reload begins a new game.** Only the best score and the sound setting last through one.

### Practice

**Nothing in practice changes the test.**

- Proved: nothing that's done in practice, or to go in or out of it, changes the test's tea, stains,
  scores or next spout. Practice begins as a new pot does in the test, with that pot's own spout.
- Only tested: the best score stays, nothing is saved, a review waits its second, and the page shows
  the test as it was left.

**You never lose a pot's Practice without pouring from it.**

- Proved: a pot is on offer just in the review before it, in its own test while it's upright and at
  rest with all 1,850 drops, and after the game.
- Only tested: a pot that has poured nothing does come back to rest, which is tried with every
  spout. A new pot waits for a fresh press, which is tried at every pot with Space, Enter, the mouse
  and a finger.

**The same presses pour the same tea in practice as in the test,** however many tries were thrown
away. Next cup takes no time, so a press just after it counts in full, where the test would still be
carrying the pot. A tilt that pours nothing is one of those presses: it can leave part of a drop at
the lip, which then goes with the next pour.

- Proved: Again and Start over bring back exactly what was there when the pot arrived or practice
  began, down to its fractions of a drop. A try follows the rules of pouring, tick by tick.
- Only tested: that the test then pours just the same, including **Move on** and the way from one
  cup to the next. That's tried with every spout, and on generated presses, where the test gets just
  the tries that were kept.

**In practice too, every drop is in the pot, in the air, in a cup or on the cloth.** What's proved
above about drops, spills and the picture holds there as well.

- Proved: its drops add up to 1,850, only Again and Start over take back any tea or stain, and no
  tea moves while the potter waits. A net is the cup's points less the spills since the pot arrived.
  Only a finished try can raise a best net, and only its own cup's. Next cup is refused after the
  fifth cup, or with an empty pot. Again, Start over and going in or out let go of everything.
- Only tested: Next cup's second, and that all of it fits at 360×640 and 667×375 with no scrolling.

**The gauge's shading is right to within 3 mm at the cup's rim.** It shades the speeds at which tea
that left the lip now would go into the cup, leaving out those at which all of it clings. It's only
wrong about tea that would pass within 3 mm of the rim's edge, and a cup is 84 to 120 mm across. The
gauge is beside or under the picture, so it hides none of it.

- Proved: the lip holds some tea at just the speeds under the mark, and the gauge reads "clinging"
  just when tea is flowing that slowly.
- Only tested: the shading, with every spout at each of its cups, as the pot goes from full to dry.

### The rest

The tests also cover the pot's swing, that every spout can fill a row of cups, and the levels,
stream and stains on the canvas. The scenery has only been looked at. The sounds run in the tests,
but nobody has listened to them.

## The code

- site/src/rules/ has the game, with no vars or views. The three rules are in tea.stet, spout.stet
  and game.stet, the kinds of spill are in drop.stet, and hand.stet turns presses and frames into
  ticks. session.stet keeps a practice beside the test, and gauge.stet reads the stream. Nothing
  there is random.
- site/src/picture/ draws on the canvas, and scene.stet puts the picture together.
- site/src/play.stet has the state, and the files beside it have the views, the words and the sound.
  Use button.stet's `Button` for any new button, since a plain one doesn't hear a second finger.

The page uses Stet's look, icons and dialog. It leaves out widgets/shortcuts, which runs a command
on a press and can't tell how long a key is held. It leaves out extra/data_table too, since its
figures are a few labeled numbers, with no rows to sort or search. The five pots to practice with
are plain buttons and not a menu, so that each takes one tap.
