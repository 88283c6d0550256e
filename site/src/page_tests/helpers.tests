import test_tabs { BoundingBox, BrowserTab, becomes_true, css, open_blank_tab, wait }

// A small window and few frames keep a test quick. At 4 or 10 a second, a frame is whole ticks.
pub fn open_game(
  screen: Screen = Screen(640, 600),
  has_touch: Bool = false,
  frames_a_second: Int = 4,
) -> BrowserTab {
  tab = open_blank_tab()

  // A touch screen gets larger text and buttons, so it has less room.
  if has_touch { tab.add_touch_screen() }
  tab.resize(screen.width, screen.height)
  tab.visit("/")
  tab.set_frame_rate(frames_a_second)
  wait(500ms)
  tab
}

pub fn open_practice(frames_a_second: Int = 4) -> BrowserTab {
  tab = open_game(frames_a_second: frames_a_second)
  tab.click("Practice")
  tab
}

pub fn hold_space(tab: BrowserTab, time: Duration) {
  tab.key_down("space")
  wait(time)
  tab.key_up("space")
}

// Lets time pass while a Space that's down repeats. A keyboard is quicker, but each repeat costs a
// test several frames.
pub fn repeat_space(tab: BrowserTab, time: Duration) {
  for _ in 0..time.ms() / 500 {
    wait(500ms)
    tab.key_repeat("space")
  }
}

pub fn hold_button(tab: BrowserTab, time: Duration) {
  tab.finger_down("Hold to pour", 20.0, 20.0)
  wait(time)
  tab.finger_up()
}

// Puts a finger where a button is or was, even if it's disabled or something else is there now.
pub fn touch_place(tab: BrowserTab, button: BoundingBox, across: F64 = 20.0, finger: Int = 1) {
  frame = css(if is_help_open(tab) { "dialog" } else { "main" })
  origin = tab.bounding_box(frame)
  tab.finger_down(frame, button.x + across - origin.x, button.y + 20.0 - origin.y, finger: finger)
}

pub fn is_tilting(tab: BrowserTab) -> Bool { tab.count(css("#pour.held")) == 1 }

pub fn is_help_open(tab: BrowserTab) -> Bool { tab.count(css("dialog")) == 1 }

pub fn is_in_review(tab: BrowserTab) -> Bool { tab.count(css(".review")) == 1 }

pub fn numbers(tab: BrowserTab, selector: Str) -> List<Int> {
  tab.texts(css(selector)).map(text => text.replace(",", "").to_int() else panic("not a number"))
}

pub data Drops { pot: Int, air: Int, cups: Int, cloth: Int }

pub const full_pot = Drops { pot: 1850, air: 0, cups: 0, cloth: 0 }

pub fn ledger(tab: BrowserTab) -> Drops {
  [pot, air, cups, cloth] = numbers(tab, ".ledger dd") else panic("the ledger has four places")
  Drops { pot, air, cups, cloth }
}

pub fn remark(tab: BrowserTab) -> Text { tab.texts(css(".remark")).join("") }

pub fn header(tab: BrowserTab) -> List<Text> { tab.texts(css(".standing p")) }

// The cup that's being tried in practice, and the best net at it.
pub fn try_place(tab: BrowserTab) -> List<Text> { tab.texts(css(".place > *")) }

// A finished try's verdict, points and net.
pub fn try_figures(tab: BrowserTab) -> List<Text> { tab.texts(css(".figures > *")) }

// Holds Space, moves on at once, and waits four seconds.
pub fn pour(tab: BrowserTab, press: Duration) {
  hold_space(tab, press)
  tab.press("right")
  wait(4s)
}

// Pours each of the five cups with one press, and serves it.
pub fn play_round(tab: BrowserTab, press: Duration) {
  for _ in 0..5 { pour(tab, press) }
}

// Plays a round with each of this many pots, and goes on from each review but the game's last.
pub fn play_pots(tab: BrowserTab, count: Int, press: Duration) {
  for _ in 0..count {
    play_round(tab, press)
    tab.press("enter")
  }
}

// This leaves 91 dribbled, 0 fell short, 368 overshot and 153 ran over on the first pot's cloth.
pub fn play_rough_round(tab: BrowserTab) { play_round(tab, 2800ms) }

// A spout that's been pinched four times takes 34 seconds to run dry.
pub fn wait_for_review(tab: BrowserTab, within: Duration = 40s) {
  expect becomes_true(within, () => is_in_review(tab))
}

// Holds Space at the first cup until the pot is empty and its review has opened.
pub fn pour_pot_dry(tab: BrowserTab) {
  tab.key_down("space")
  wait_for_review(tab)
  tab.key_up("space")
}

pub fn pour_five_pots_dry(tab: BrowserTab) {
  for _ in 0..5 {
    pour_pot_dry(tab)
    wait(1s)
    tab.press("enter")
  }
}

// Holds Space in practice until the pot is empty and the try has its figures. Space stays down.
pub fn pour_try_dry(tab: BrowserTab) {
  tab.key_down("space")
  expect becomes_true(40s, () => try_figures(tab) != [])
}

// The part of the page that a window of this size shows.
pub data Screen { width: Int, height: Int }

pub const phones: List<Screen> = [
  Screen(360, 640), Screen(390, 664), Screen(667, 375), Screen(844, 390),
]

pub fn Screen.new(width: Int, height: Int) -> Screen { Screen { width, height } }

pub fn Screen.shows(self, box: BoundingBox) -> Bool {
  is_inside(box, BoundingBox { x: 0.0, y: 0.0, width: F64(@width), height: F64(@height) })
}

// Whether all of these are in the window, with none on top of another.
pub fn are_in_view(tab: BrowserTab, screen: Screen, targets: [Text]) -> Bool {
  boxes = targets.flat_map(target => tab.bounding_boxes(target))
  boxes.all(box => screen.shows(box) and boxes.count(other => other.overlaps(box)) == 1)
}

// A browser scrolls by whole pixels, so an edge can be out by a fraction of one.
pub fn is_inside(box: BoundingBox, frame: BoundingBox) -> Bool {
  box.x > frame.x - 1.0
    and box.x + box.width < frame.x + frame.width + 1.0
    and box.y > frame.y - 1.0
    and box.y + box.height < frame.y + frame.height + 1.0
}
