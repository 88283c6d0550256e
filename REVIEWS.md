# Reviews

## 2027-01-09, at 72b58ab

I found one bug. Everything here was seen in headless Chromium or by running the rules, and none of
it on a real phone.

### Bug: on a touch screen, the buttons ignore a tap while another finger is pouring

**Input.** Use a touch screen of 360×640, with a fresh page each time. Keep one finger on the
picture or on **Hold to pour**, and tap with a second.

| First | Tap with the second finger | The right answer | What the page did |
|-|-|-|-|
| Tap Practice, and hold for 2.3 s | Again | A full pot and a clean cloth, with nothing held | Poured on: 1,560 in the pot |
| Go on holding | Start over | The same | Poured on: 1,416 in the pot |
| Go on holding | Back to the test | The test | Stayed in practice and poured on: 1,243 in the pot |
| In the test, hold until it's offered | Put it down | The review, with no more tea out of the pot | No review, and the pot went from 950 to 795 in the next 0.7 s |
| In the test, hold for 2.3 s | Move on | The cup is finished | Poured on at cup 1, until the cup ran over |

The figures vary a little with the timing. Once the first finger had lifted, the same tap on Again
or Put it down worked. A brief overlap is enough to lose the tap: hold the picture for 1.8 s, touch
Move on 20 ms before that thumb lifts, and lift the second 50 ms after it. The cup isn't served, and
the potter asks "Top it up and risk a dribble, or move on?". That's so at 667×375 too.

**Why it's wrong.** README.md says that Again, Start over and Back to the test "work at any moment"
and "let go of whatever you're holding", and that a pot can be put down in mid-pour. The ticket
keeps Put it down off the picture, "where my thumb may be". With a finger, none of those can be
pressed while pouring, and nothing says that the tap was lost. With Space held, a click on Move on
or a press of D works.

This fails at its last line, if it's added to site/src/controls.tests:

    test "a second finger can put a pot down in mid-pour" {
      set_time_limit(2m)
      tab = Screen(360, 640).open_game()
      tab.finger_down(css("#scene"), 100.0, 100.0)
      wait(5s)
      expect is_offered(tab)
      tab.finger_down("Put it down", 20.0, 20.0, finger: 2)
      tab.finger_up(finger: 2)
      wait(500ms)
      expect tab.count(css(".review")) == 1
    }

### For the owner to decide

- **A cure doesn't always show in the next review.** I played games with one length of press at
  every cup, from 1,200 to 6,050 ms. After 16 of 370 reshapings, the cured source spilled no less
  from the next pot, nearly always because its cups differ. With 2,700 ms, Oxblood overshoots 80,
  its spout is bent down, and Plum overshoots 122. On the same row of cups it happened once: with
  6,050 ms, Cobalt's 574 that ran over became 575.
- **Some spouts don't overshoot,** though SPEC.md says that fast streams do. Held at the first cup
  until it's dry, a full pot overshoots nothing with 25 of the 98 spouts that a game can reach.
  README.md allows this.
- **A Space that's still held pours the next pot.** Hold it until the pot is dry, and click "Try the
  Celadon pot" without letting go. The key's repeats tilt the new pot, and its Practice is gone. A
  test says that it doesn't pour, but sends no repeats. No rule covers this.
- **A double click on Back to the test can use up Practice.** At 800×700, at a pot's first cup, the
  second click tilts the pot. It didn't at 1280×800, 360×640 or 667×375.
- **Small cuts at the edge, with a touch screen.** At 360×640 and 667×375, the right end of the
  magnifier's "Running clear" label is off the picture. In practice, Hold to pour ends 14 pixels
  below the window at 568×320, and the page is 13 pixels too wide at 1024×480. In a review at
  568×500, Practice ends 2 pixels below it.

### What else I tried, and found right

- Every spout that a game can reach, tipped dry at its first cup. No tea reached another cup.
- Creeping up on the line, with the lip pared from none to four times. The slowest pours always
  scored 0.
- One press of 1,850 ms, in the test and in practice, with the processor slowed up to ten times. It
  always gave 141 in the cup and 17 on the cloth.
- Whole games with storage that's full, blocked or holds junk. Each could be finished and played
  again, and the page said when it couldn't save.
- Pressing Put it down and "Try the Celadon pot" twice, going to practice from a review and back,
  and opening the help while a cup settles.
- Pouring, practice, the offer, two reviews and the last screen in 386 window sizes, with and
  without touch. No two parts overlapped.

### What the proofs leave out

In a copy, I made four slips at once, and all 203 claims were still proved: the test tilts the pot
when the button is up, Move on puts a pot down, a served cup goes back to being poured, and Move
on's button passes no time. The program has none of these. README.md read as if each was ruled out
by a proof, so I've corrected it.
