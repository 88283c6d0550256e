# The Dribbling Spout

A game in a web page. A potter has five homemade teapots to test, and you pour each one into a row
of cups, exactly to the line. Slow tea clings to the lip and runs onto the cloth, and fast tea
overshoots, so creeping up on the mark is costly. Between pots, the potter reads the stains and
reshapes the spout.

- **Hold** the button, the picture or Space to tilt the pot. Let go early, since some tea is still
  on its way. For the first three cups, a pale band shows how much.
- A cup that has reached its line is served when you let go. If it's short, top it up, or press
  **Move on** or →.
- A cup within 5 drops of its line is worth 100 points, and each further drop costs 2. Each drop on
  the cloth costs 1. No cup or pot goes below zero. The browser keeps your best score.
- After each pot, the review stays up for at least a second, so that a late tap can't skip it.

A pot is **past saving** when the drops on its cloth are at least the points of the cups that have
had their verdict, plus 100 for each cup that hasn't.

- From then on, while some cup has no verdict, the potter says so in place of the usual remarks, and
  **Put it down**, or D, is on offer. You can ignore it and pour on, and nothing else changes. It's
  never offered while the pot could still score a point, or in practice.
- It ends the pot at once, with a score of 0, and the usual review opens on the cups and the cloth
  as they stand. A cup with tea in it gets its usual verdict and points, and the others are "Empty".
- If you put it down in mid-pour, nothing more leaves the pot, but the tea that's already in the air
  lands first, in no time, since no cup is judged while tea is in the air.
- A D that was already held when the offer came doesn't press it.
- The button is beside the potter's words, off the picture, and moves nothing when it appears.

That scored game is "the test". **Practice** lets you try a pot without it counting.

- It's offered at each pot's first cup until the pot first tilts, in a review for the new pot, and
  after the last pot for any of that game's five. In a review it waits the same second as the way
  on.
- It starts with that pot's own glaze, spout and cups, a full pot and a clean cloth. It has no
  review and no reshaping, and none of it is saved.
- A try is one cup, poured and finished as in the test. Then the potter waits, and nothing pours.
  Its **net** is the cup's points less this try's own spills, and can be below zero. An unfinished
  try has none. The best net at each cup lasts until you leave practice.
- **Again**, or R, puts everything back as it was when the pot arrived at this cup. **Start over**
  goes back to the first cup. **Back to the test** returns to just what you left, and a review waits
  its second again. All three work at any moment.
- **Next cup**, or →, keeps the try's tea and stains, once its figures have been up for a second. It
  isn't offered after the fifth cup, or when the pot is empty. You can pour as soon as you've
  pressed it, and a → that's still held from **Move on** doesn't press it.
- Again, Start over and going in or out let go of whatever you're holding, until you press afresh.
- The pale band shows at every cup, and so does a gauge of the stream's speed. That marks the speed
  under which the lip holds tea, says "Clinging" just when tea is flowing and some of it clings, and
  shades the speeds that would now land in the cup.

It's written in Stet, whose pages are experimental, and it has only been tried in Chromium, and
never on a real phone.

    stet run --watch    # serves it at http://127.0.0.1:8080, and needs Node 22.15 or later
    stet prove          # proves the claims
    stet test           # runs the tests, and needs Chromium for those of the page

## The rules that it keeps

**Every drop is in the pot, in the air, in a cup or on the cloth.** It's proved that those four
always add up to what was brewed, and that no cup holds more than fits. Through any tick or press in
a round, no cup loses tea, no stain moves, shrinks or changes its kind, and nothing goes back into
the pot. A round's record never changes once the next pot has begun. The path that a drop takes
through the air is only tested.

**Each spill counts as what it was.** It's proved that the cloth gets just the drops that land, and
that each counts as:

- dribbled, if it clung to the lip and missed every cup;
- fell short or overshot, if it left the lip cleanly and missed every cup, by which side of its
  cup's middle it was on in its last tick;
- ran over, if a cup caught it and had no room, so that nothing runs over unless some cup is full.

It's also proved that a drop that's still falling goes into a cup just when it crosses its mouth.
That each kind of stain lies where a player would look for it is only tested, on two whole rounds
with every spout that a game can reach.

**Dribbling depends on the flow and the drawn shape of the lip.** The share of a stream that clings
is worked out from its speed and the lip's radius. It's proved that this share never falls as the
tea gets slower or the lip gets rounder, that a rounder lip holds some stream that a sharper one
lets go, and that every lip holds all of a slow stream and none of a fast one. It's proved that the
tea that leaves the pot clings in just that share, with fractions of a drop carried over, and that
the picture, the magnifier and the rack draw each pot from the outline of its own spout.

The proofs stop at the geometry. That a stronger flow is faster, and that an outline's lip has its
spout's radius, are only tested, on every spout that a game can reach. The lip and the bore are read
back from the picture and the magnifier for eight spouts, which between them have had every cure.

A fast stream needn't overshoot at every cup. A lighter pot or a reshaped spout may run the cup over
instead, and that's part of learning the pour.

**Each reshaping addresses the largest source of spills in the previous round.** It's proved that
each new pot's spout has the cure below for the source that spilled the most, with its side effects
and no other change, and that the cure always makes a real change. It's also proved that the
potter's words blame that source and promise that cure. How far each measurement moves, and that the
review shows those words and figures, are only tested. So is that the cured spout then spills less
from that source. That's tried on every spout that a game can reshape, with one way of pouring a cup
for each source, and with whole rounds of short and of long presses. It isn't so for every way of
pouring: a longer spout can overshoot until the pot runs dry, and its last trickle falls short.

| Source | Cure | Side effect |
|-|-|-|
| Dribbled | The lip is pared thinner | The spout is shorter and wider |
| Fell short | The spout is pulled out | The bore is narrower |
| Overshot | The spout is bent down | None |
| Ran over the brim | The bore is pinched | The lip is rounder |

The brief leaves two cases open. A tie goes to the source that's first in this table, and a
spotless cloth leaves the spout as it is. Both are proved. A spotless cloth needn't be possible, but
the rule and the potter's words for one stay.

**Scores.** It's proved that a cup and a pot get exactly the points given above, that a closer cup
never scores less, and that spilling more never scores more. It's proved that a tick finishes a cup
just when the pot is empty, or the player has let go with the cup no more than 5 drops short, and
that the verdict waits until no tea is in the air, after **Move on** too. When **Move on** works,
which cups count as served, that a served cup gets no more tea, the game's total and the best score
are only tested.

**Put it down is never offered while the pot could still score a point.** It's proved that a pot can
be put down just when it's past saving and some cup has no verdict, and that it then stays so and
scores 0, whether it's put down or poured on. That last proof takes it as given that a served cup
gets no more tea, which is only tested, by tipping every spout that a game can reach until it's dry,
at each cup. It's proved that putting a pot down ends its round with no tea in the air and no more
out of the pot, that it changes no cup or stain if the air was already empty, and that no tick moves
any tea behind a review. It's also proved that it does nothing at other times or in practice, and
that no other kind of press does it. The button, D, the potter's words, the layout, and that a pot
pours as before if the offer is ignored are only tested.

**A review opens on the stains, the potter's words and the way on,** with no scrolling, and after
the last pot on the game's total too. Between pots, Practice is in view as well. On a small screen,
the other figures follow below, and after the last pot so do the five pots to practice with. Space
doesn't scroll a review in its first second, or while it's still held from the pour. Each finished
pot shows whole on the rack, with its score, and a source has a bar just when it has drops. The help
opens at its top. All of that is only tested, and the review in windows from 360×520 and 480×320 up,
both with a touch screen and without.

**No stain's tag hides another, and each kind's tags add up to its figure in the review.** Crowded
tags slide apart along their line, and leave out their words where there's no room for them. In a
review that's under 480 pixels wide, each kind has a line of its own. It's proved that the counts
that are worked out for each kind's tags add up to its figure, and that sliding leaves the tags on a
line apart, and between the edges if there's room for them all. Measuring and drawing them is only
tested. So is that in a review there always is room, and that each tag stays near its stain, which
is tried on generated counts in pictures from 360 pixels wide, and that while you pour, both lines
of tags end above the bottom of the picture.

**Nothing in practice changes the test.** It's proved that no tick or press in practice, and no way
in or out of it, changes the test's game at all, which has its tea, stains and scores and decides
its next spout. It's also proved which pots are on offer when, and that practice begins with the
round that a new pot gets in the test, from that pot's own spout. That the best score stays, that
nothing is saved, and that the page shows the test as it was left, after a review's wait, are only
tested.

**The same presses pour the same tea in practice as in the test,** however many tries were thrown
away. It's proved that each tick of a try is the test's own, and that Again and Start over bring
back exactly the round that was there on arrival or at the start, down to its fractions of a drop.
**Move on** and the way from one cup to the next are only tested: with every spout that a game can
reach, and on generated presses against a round of the test that gets just those that were kept.
Next cup takes no time, so a press just after it counts in full, where the test would still be
carrying the pot.

**In practice too, every drop is in the pot, in the air, in a cup or on the cloth.** Practice pours
the same kind of round, so what's proved above about drops, spills and the picture holds there too.
It's proved that its drops add up to 1,850, that only Again and Start over take back any tea or
stain, and that no tea moves while the potter waits. It's proved that a net is the cup's points less
the spills since the pot arrived, that only a finished try can raise a best net, and only its own
cup's, and that Next cup is refused after the fifth cup or with an empty pot. It's proved that
Again, Start over and going in or out let go of everything. Next cup's second, the keys, the figures
on the page, and that all of it fits at 360×640 and 667×375 with no scrolling are only tested.

**The gauge's shading is right to within 3 mm at the cup's rim.** It shades the speeds at which tea
that left the lip now would go into the cup, leaving out those at which all of it clings. It's only
wrong about tea that would pass within 3 mm of the rim's edge, and a cup is 84 to 120 mm across.
That's only tested, with every spout that a game can reach, at each of its cups, as the pot goes
from full to dry. It's proved that the lip holds some tea at just the speeds under the mark, and
that the reading is "clinging" just when tea is flowing that slowly. Drawing the reading is only
tested. The gauge is beside or under the picture, so it hides none of it.

**A reload begins a new game.** Only the best score and the sound setting last through one.

**A pour is the same on every screen.** A press counts from its own time, to the nearest earlier
120th of a second, wherever the frames fall. No handler passes a time: those for Space, Enter, a
pointer, →, R, D, **Move on**, **Put it down** and practice's buttons all hand over their whole
event, and it's proved that every press reaches the game with the time of the event that was handed
over. That leaves out only a handler that made up an event of its own. That the game then plays the
right ticks is only tested, on generated presses and frame rates. The exceptions are a stall of over
a quarter of a second, which counts as that much, and a press that the browser reports after a later
frame, which counts from that frame.

The proofs say nothing about a call that panics or never ends, and most of them would also hold of a
pot that never poured, so it's tests that show that it does. That a spout is only reshaped, or the
stains only read, between two pots is checked at run time. The proofs about the picture say what's
handed to the code that paints, which includes every cup, stain and falling drop in each frame. They
don't say what pixels come of it, and they rely on Stet's experimental model of a page.

The tests also cover the pot's swing, that every spout a game can reach can fill a row of cups, the
controls, the page's figures, and the levels, stream and stains on the canvas. The scenery has only
been looked at. The sounds run in the tests, but nobody has listened to them.

## The code

- site/src/rules/ has the game, with no vars or views. The three rules are in tea.stet, spout.stet
  and game.stet, the kinds of spill are in drop.stet, and hand.stet turns presses and frames into
  ticks. session.stet keeps a practice beside the test, and gauge.stet reads the stream. Nothing
  there is random.
- site/src/picture/ draws on the canvas, and scene.stet puts the picture together.
- site/src/play.stet has the state, and the files beside it have the views, the words and the sound.

The page uses Stet's look, icons and dialog. It leaves out widgets/shortcuts, which runs a command
on a press and can't tell how long a key is held. It leaves out extra/data_table too, since its
figures are a few labeled numbers, with no rows to sort or search. The five pots to practice with
are plain buttons and not a menu, so that each takes one tap.
