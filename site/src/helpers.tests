import test_tabs { BoundingBox, BrowserTab, becomes_true, css, open_blank_tab, open_tab, wait }

// A small window at ten frames a second keeps a test quick, and each frame is exactly twelve ticks.
pub fn open_game() -> BrowserTab {
  tab = open_tab("/")
  tab.resize(640, 600)
  tab.set_frame_rate(10)
  wait(500ms)
  tab
}

pub fn hold_space(tab: BrowserTab, time: Duration) {
  tab.key_down("space")
  wait(time)
  tab.key_up("space")
}

// Lets time pass while a Space that's down repeats. A keyboard is quicker, but each repeat costs a
// test several frames.
pub fn repeat_space(tab: BrowserTab, time: Duration) {
  for _ in 0..time.ms() / 500 {
    wait(500ms)
    tab.key_repeat("space")
  }
}

pub fn hold_button(tab: BrowserTab, time: Duration) {
  tab.finger_down("Hold to pour", 20.0, 20.0)
  wait(time)
  tab.finger_up()
}

pub fn numbers(tab: BrowserTab, selector: Str) -> List<Int> {
  tab.texts(css(selector)).map(text => text.replace(",", "").to_int() else panic("not a number"))
}

pub data Drops { pot: Int, air: Int, cups: Int, cloth: Int }

pub fn ledger(tab: BrowserTab) -> Drops {
  [pot, air, cups, cloth] = numbers(tab, ".ledger dd") else panic("the ledger has four places")
  Drops { pot, air, cups, cloth }
}

pub fn remark(tab: BrowserTab) -> Text { tab.texts(css(".remark")).join("") }

// Holds Space, moves on at once, and waits four seconds.
pub fn pour(tab: BrowserTab, press: Duration) {
  hold_space(tab, press)
  tab.press("right")
  wait(4s)
}

// Pours each of the five cups with one press, and serves it.
pub fn play_round(tab: BrowserTab, press: Duration) {
  for _ in 0..5 { pour(tab, press) }
}

// This leaves 91 dribbled, 0 fell short, 368 overshot and 153 ran over on the first pot's cloth.
pub fn play_rough_round(tab: BrowserTab) { play_round(tab, 2800ms) }

// Holds Space at the first cup until the pot is empty and its review has opened.
pub fn pour_pot_dry(tab: BrowserTab) {
  tab.key_down("space")
  expect becomes_true(40s, () => tab.count(css(".review")) == 1)
  tab.key_up("space")
}

// The part of the page that a window of this size shows.
pub data Screen { width: Int, height: Int }

pub const phones: List<Screen> = [
  Screen(360, 640), Screen(390, 664), Screen(667, 375), Screen(844, 390),
]

pub fn Screen.new(width: Int, height: Int) -> Screen { Screen { width, height } }

// A touch screen gets larger text and buttons, so it has less room.
pub fn Screen.open_game(self, has_touch: Bool = true) -> BrowserTab {
  tab = open_blank_tab()
  if has_touch { tab.add_touch_screen() }
  tab.resize(@width, @height)
  tab.visit("/")
  tab.set_frame_rate(4)
  wait(500ms)
  tab
}

pub fn Screen.shows(self, box: BoundingBox) -> Bool {
  is_inside(box, BoundingBox { x: 0.0, y: 0.0, width: F64(@width), height: F64(@height) })
}

// Whether all of these are in the window, with none on top of another.
pub fn are_in_view(tab: BrowserTab, screen: Screen, targets: [Text]) -> Bool {
  boxes = targets.flat_map(target => tab.bounding_boxes(target))
  boxes.all(box => screen.shows(box) and boxes.count(other => other.overlaps(box)) == 1)
}

// A browser scrolls by whole pixels, so an edge can be out by a fraction of one.
pub fn is_inside(box: BoundingBox, frame: BoundingBox) -> Bool {
  box.x > frame.x - 1.0
    and box.x + box.width < frame.x + frame.width + 1.0
    and box.y > frame.y - 1.0
    and box.y + box.height < frame.y + frame.height + 1.0
}
