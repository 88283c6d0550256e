# Reviews

## 2027-01-09, at 72b58ab

I found one bug. Everything here was seen in headless Chromium or by running the rules, and none of
it on a real phone.

### Bug: on a touch screen, the buttons ignore a tap while another finger is pouring

**Input.** Use a touch screen of 360×640, with a fresh page each time. Keep one finger on the
picture or on **Hold to pour**, and tap with a second.

| First | Tap with the second finger | The right answer | What the page did |
|-|-|-|-|
| Tap Practice, and hold for 2.3 s | Again | A full pot and a clean cloth, with nothing held | Poured on: 1,560 in the pot |
| Go on holding | Start over | The same | Poured on: 1,416 in the pot |
| Go on holding | Back to the test | The test | Stayed in practice and poured on: 1,243 in the pot |
| In the test, hold until it's offered | Put it down | The review, with no more tea out of the pot | No review, and the pot went from 950 to 795 in the next 0.7 s |
| In the test, hold for 2.3 s | Move on | The cup is finished | Poured on at cup 1, until the cup ran over |

The figures vary a little with the timing. Once the first finger had lifted, the same tap on Again
or Put it down worked. A brief overlap is enough to lose the tap: hold the picture for 1.8 s, touch
Move on 20 ms before that thumb lifts, and lift the second 50 ms after it. The cup isn't served, and
the potter asks "Top it up and risk a dribble, or move on?". That's so at 667×375 too.

**Why it's wrong.** README.md says that Again, Start over and Back to the test "work at any moment"
and "let go of whatever you're holding", and that a pot can be put down in mid-pour. The ticket
keeps Put it down off the picture, "where my thumb may be". With a finger, none of those can be
pressed while pouring, and nothing says that the tap was lost. With Space held, a click on Move on
or a press of D works.

This fails at its last line, if it's added to site/src/controls.tests:

    test "a second finger can put a pot down in mid-pour" {
      set_time_limit(2m)
      tab = Screen(360, 640).open_game()
      tab.finger_down(css("#scene"), 100.0, 100.0)
      wait(5s)
      expect is_offered(tab)
      tab.finger_down("Put it down", 20.0, 20.0, finger: 2)
      tab.finger_up(finger: 2)
      wait(500ms)
      expect tab.count(css(".review")) == 1
    }

### For the owner to decide

- **A cure doesn't always show in the next review.** I played games with one length of press at
  every cup, from 1,200 to 6,050 ms. After 16 of 370 reshapings, the cured source spilled no less
  from the next pot, nearly always because its cups differ. With 2,700 ms, Oxblood overshoots 80,
  its spout is bent down, and Plum overshoots 122. On the same row of cups it happened once: with
  6,050 ms, Cobalt's 574 that ran over became 575.
- **Some spouts don't overshoot,** though SPEC.md says that fast streams do. Held at the first cup
  until it's dry, a full pot overshoots nothing with 25 of the 98 spouts that a game can reach.
  README.md allows this.
- **A Space that's still held pours the next pot.** Hold it until the pot is dry, and click "Try the
  Celadon pot" without letting go. The key's repeats tilt the new pot, and its Practice is gone. A
  test says that it doesn't pour, but sends no repeats. No rule covers this.
- **A double click on Back to the test can use up Practice.** At 800×700, at a pot's first cup, the
  second click tilts the pot. It didn't at 1280×800, 360×640 or 667×375.
- **Small cuts at the edge, with a touch screen.** At 360×640 and 667×375, the right end of the
  magnifier's "Running clear" label is off the picture. In practice, Hold to pour ends 14 pixels
  below the window at 568×320, and the page is 13 pixels too wide at 1024×480. In a review at
  568×500, Practice ends 2 pixels below it.

### What else I tried, and found right

- Every spout that a game can reach, tipped dry at its first cup. No tea reached another cup.
- Creeping up on the line, with the lip pared from none to four times. The slowest pours always
  scored 0.
- One press of 1,850 ms, in the test and in practice, with the processor slowed up to ten times. It
  always gave 141 in the cup and 17 on the cloth.
- Whole games with storage that's full, blocked or holds junk. Each could be finished and played
  again, and the page said when it couldn't save.
- Pressing Put it down and "Try the Celadon pot" twice, going to practice from a review and back,
  and opening the help while a cup settles.
- Pouring, practice, the offer, two reviews and the last screen in 386 window sizes, with and
  without touch. No two parts overlapped.

### What the proofs leave out

In a copy, I made four slips at once, and all 203 claims were still proved: the test tilts the pot
when the button is up, Move on puts a pot down, a served cup goes back to being poured, and Move
on's button passes no time. The program has none of these. README.md read as if each was ruled out
by a proof, so I've corrected it.

## 2027-01-09, a second look, at c0f7630

I looked where the review above didn't, and found two bugs, of which the second is small. The code
hasn't changed since, so that review's bug is still there too. Everything here was seen in headless
Chromium or by running the rules, and none of it with a real keyboard or phone.

### Bug 1: with Space held, the pot pours all through a stall

**Input.** On a fresh page, hold for 1,550 ms. Freeze the page with a busy loop, as a slow machine
might, and let go 50 ms after it wakes. While Space is down, send its repeats as a keyboard does. I
sent one every 33 ms, after the first 500.

**The right answer** is the pour of 1,850 ms, however it's held: 141 in the cup and 17 on the cloth.
README.md says that "a stall of over a quarter of a second counts as just a quarter".

**What the page did.** Each case was run four times, and varied by up to 3 drops.

| Held with | Stall | In the cup | On the cloth |
|-|-|-|-|
| The mouse, or a Space that sends no repeats | 1 s or 2 s | 141 | 17 |
| Space | None, and held for 1,850 ms | 141 | 17 |
| Space | 1 s | 160 | 156 |
| Space | 2 s | 167 | 427 |

So a player at a keyboard is charged for tea that they couldn't see being poured, and one with a
mouse isn't. A pot is worth 500 at most, and the longer stall cost 410 on the cloth.

This fails if it's added to site/src/rules/hand.tests, and passes without its `for` line:

    test "a stall counts as a quarter of a second, though a held Space repeats" {
      var hand = Hand(), session = Session()
      hand.act(edit session, :hold(:key(" ")), 0.0)
      for time in 33..1000 by 33 { hand.act(edit session, :repeat(:key(" ")), F64(time)) }
      hand.play_until(edit session, 1000.0)
      expect session.game.round.pot.tilt == tilt_after(30)
    }

### Bug 2: after a click on the picture, Space scrolls a review that it shouldn't

**Input.** At 640×600, hold Space for 9 s and press D. In the review's first second, click the
picture, as a late pour would, and press Space.

**The right answer** is that nothing moves. README.md says that "Space doesn't scroll a review in
its first second, or while it's still held from the pour".

**What the page did.** It scrolled down 263 pixels, away from the stains. So did a Space that was
still held from the pour. After such a click, Enter no longer goes on to the next pot either, even
once the second is up. Without the click, all three are right.

This fails if it's added to site/src/app.tests, and passes without the click:

    test "Space doesn't scroll a review in its first second, after a late click on the picture" {
      tab = open_game()
      hold_space(tab, 9s)
      tab.press("d")
      tab.click(css("#scene"))
      tab.press("space")
      wait(500ms)
      expect tab.bounding_box(css("main")).y == 0.0
    }

### For the owner to decide

- **There are three more ways to lose Practice by accident,** since any tilt ends the offer, even
  one that pours nothing.
  - A double tap or click on the help's "Back to the tea" lost it in 8 of 10 window sizes, including
    all five phones.
  - A double tap on "Try the Celadon pot" lost it at 844×390 and 768×1024.
  - Tab to Practice and press Space. That tilts the pot, and the button goes.
- **In high contrast (forced colors), the gauge has no mark and no shading,** only its needle. The
  potter still says "Keep the needle past the red mark, and in the green."
- **D goes by the letter, and not by the key.** With a Russian layout, where that key sends "в", it
  doesn't put the pot down.
- **A good round is slightly too wide for a small screen.** With five cups "On the line", the review
  is 2 to 4 pixels too wide at 667×375, 480×320 and 320×568, with a touch screen.

### What else I tried, and found right

- 588 rounds of random taps and holds, six with each spout, many with a nearly empty pot at the
  later cups. Every round ended, no tea reached another cup, and no stream went off the gauge's
  scale.
- A whole game that was played well, for 1,737 points, in 16 window sizes with and without touch. No
  two parts overlapped, and every review opened with the potter's words and the way on in view.
- Two tabs that each finish a game. The worse one left the best score alone.
- Turning the phone, and windows from 1×1 to 9000×200, in mid-pour, and reduced motion. None changed
  the pour.
- Clicking Move on while Space is held, tabbing away while Enter is held, and holding a key or the
  mouse until the pot is dry. Letting go always stopped the pour.
- 300 tries in one practice. The next poured just as a first does, and the page held under 4 MB.
