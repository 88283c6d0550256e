# The Dribbling Spout

A game in a web page. A potter has five homemade teapots to test, and you pour each one into a row
of cups, exactly to the line. Slow tea clings to the lip and runs onto the cloth, and fast tea
overshoots, so creeping up on the mark is costly. Between pots, the potter reads the stains and
reshapes the spout.

- **Hold** the button, the picture or Space to tilt the pot. Let go early, since some tea is still
  on its way. For the first three cups, a pale band shows how much.
- A cup that reaches its line is served. If it's short, top it up, or press **Move on** or →.
- A cup within 5 drops of its line is worth 100 points, and each further drop costs 2. Each drop on
  the cloth costs 1. No cup or pot goes below zero. The browser keeps your best score.

It's written in Stet, whose pages are experimental, and it has only been tried in Chromium.

    stet run --watch    # serves it at http://127.0.0.1:8080, and needs Node 22.15 or later
    stet prove          # proves the claims
    stet test           # runs the tests, and needs Chromium for those of the page

## The rules that it keeps

**Every drop is in the pot, in the air, in a cup or on the cloth.** It's proved that those four
always add up to what was brewed, and that no cup holds more than fits. Where a drop lands, and
which kind of spill it counts as, is only tested.

**Dribbling depends on the flow and the drawn shape of the lip.** The share of a stream that clings
is worked out from its speed and the lip's radius. It's proved that this share never falls as the
tea gets slower or the lip gets rounder, that a rounder lip holds some stream that a sharper one
lets go, and that every lip holds all of a slow stream and none of a fast one. That a pour follows
this share, and that the lip is drawn with that radius, are only tested.

**Each reshaping addresses the largest source of spills in the previous round.** It's proved that
each new pot's spout has the cure below for a source that spilled at least as much as any other,
and that the cure always makes a real change. That the cured spout then spills less from that source
is only tested, with one way of pouring for each source, on every spout that a game can reshape.

| Source | Cure | Side effect |
|-|-|-|
| Dribbled | The lip is pared thinner | The spout is shorter and wider |
| Fell short | The spout is pulled out | The bore is narrower |
| Overshot | The spout is bent down | None |
| Ran over the brim | The bore is pinched | The lip is rounder |

The brief leaves two cases open. A tie goes to the source that's first in this table, and a
spotless cloth leaves the spout as it is.

**Scores.** It's proved that a cup gets 100 points just when it's within 5 drops of its line, that a
closer cup never scores less, and that spilling more never scores more. The exact points and the
totals are only tested.

The proofs say nothing about a call that panics or never ends. The tests also cover the pot's swing,
that every spout a game can reach can fill a row of cups, the controls, the page's figures, and the
levels, stream, stains and lip on the canvas. The scenery and the rack of finished pots have only
been looked at. The sounds run in the tests, but nobody has listened to them.

## The code

- site/src/rules/ has the game, with no vars or views. The three rules are in tea.stet, spout.stet
  and game.stet. Nothing there is random, so the same presses give the same pour.
- site/src/picture/ draws on the canvas, and scene.stet puts the picture together.
- site/src/play.stet has the state, and the files beside it have the views, the words and the sound.

The page uses Stet's look, icons and dialog. It leaves out widgets/shortcuts, which runs a command on
a press and can't tell how long a key is held. It leaves out extra/data_table too, since its figures
are a few labeled numbers, with no rows to sort or search.
