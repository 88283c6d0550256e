// What the mouse and the fingers do. They hold a Holdable, and tap a Button.
//
// The mouse is followed by its pointer events, and fingers by their touch events. That's because a
// browser only makes a click of a lone finger, and sends no pointer events at all once any finger
// has begun to scroll.
import browser
import ../play
import ../sound

// Holding

// Pressing anywhere in this tilts the pot.
pub view Holdable(children: view(), ...div) {
  <div
    ...
    on.mount={listen_for_fingers(element)}
    on.pointerdown={
      if event.button == 0 and not event.touch {
        play.act_by_pointer(:hold(:pointer(event.id)), event)
      }
    }
    // With this handler, the element hears a release that happens outside it.
    on.pointermove={}
    on.pointerup={play.act_by_pointer(:let_go(:pointer(event.id)), event)}
    on.pointercancel={play.act_by_pointer(:let_go(:pointer(event.id)), event)}
    // A long press on a phone would open a menu in the middle of a pour.
    on.contextmenu.prevent={}
  >
    children()
  </div>
}

fn listen_for_fingers(area: HTMLElement) {
  area.on_touchstart(event => {
    for touch in touches_of(area, event) {
      play.act_by_pointer(:hold(:finger(touch.identifier)), as_pointer(event))
    }
  }, passive: true)

  area.on_touchend(event => lift(event))
  area.on_touchcancel(event => lift(event))
}

fn lift(event: TouchEvent) {
  for touch in event.changed_touches {
    play.act_by_pointer(:let_go(:finger(touch.identifier)), as_pointer(event))
  }
}

// Tapping

// A finger that moves fewer pixels than this hasn't slid. The browser gives a button the touches
// that just miss it, too.
const wobble = 5.0

// Where a finger came down on the screen, and how the page was scrolled and zoomed then.
data Landing { x: F64, y: F64, view: (F64, F64, F64)? }

// A finger can tap this wherever the other fingers are.
pub view Button(children: view(), on.press: PointerEvent, ...button) {
  var landings = Map<Int, Landing>()

  fn forget_if_slid(button: HTMLButtonElement, touch: Touch) {
    landing = @landings.get(touch.identifier) else return
    if (touch.screen_x - landing.x).hypot(touch.screen_y - landing.y) < wobble { return }

    // A finger that drags the page along stays on the button, and isn't tapping it.
    is_on_button = button.contains(document.element_from_point(touch.client_x, touch.client_y))
    if not is_on_button or view_now() != landing.view {
      _ = @landings.swap_remove(touch.identifier)
    }
  }

  fn listen(button: HTMLButtonElement) {
    button.on_touchstart(event => {
      for touch in touches_of(button, event) {
        @landings[touch.identifier] = Landing {
          x: touch.screen_x,
          y: touch.screen_y,
          view: view_now(),
        }
      }
    }, passive: true)

    button.on_touchmove(event => {
      for touch in touches_of(button, event) { forget_if_slid(button, touch) }
    }, passive: true)

    button.on_touchend(event => {
      // A lone finger's click would press it again, or press whatever has taken its place.
      if event.cancelable { event.prevent_default() }
      for touch in touches_of(button, event) {
        forget_if_slid(button, touch)
        if @landings.swap_remove(touch.identifier) is none or button.disabled { continue }
        button.focus(focus_visible: false, prevent_scroll: true)
        on.press(as_pointer(event))
      }
    })
  }

  <button ... on.mount={listen(element)} on.click={on.press(event)}>children()</button>
}

fn view_now() -> (F64, F64, F64)? {
  window.visual_viewport.map(view => (view.page_left, view.page_top, view.scale))
}

// Anywhere on the page

// A Button's tap makes no click, so the browser can't tell that the focus needs no ring.
pub var hides_focus_ring = false

pub fn show_focus_ring() { @hides_focus_ring = false }

// A mouse allows sound when it goes down, and a finger when it comes up.
pub fn down(event: PointerEvent) {
  if event.touch { note_time(event) } else { sound.wake() }
}

pub fn up(event: PointerEvent) {
  @hides_focus_ring = event.touch
  note_time(event)
  sound.wake()
}

// Reading a touch event

// The latest pointer event: the browser's own stamp on it, and its time on the frames' clock.
var stamp: F64? = none
var time = 0.0

fn note_time(event: PointerEvent) {
  @stamp = browser.event_of(event.handle)?.time_stamp
  @time = event.time_stamp
}

// Stet doesn't put a touch event on the frames' clock, so it gets the time of the pointer event
// that came with it. If none did, it counts from now.
fn as_pointer(event: TouchEvent) -> PointerEvent {
  time_stamp = if @stamp == some(event.time_stamp) { @time } else { window.performance.now() }
  PointerEvent { touch: true, time_stamp }
}

// One event lists every finger that has just changed, wherever it is. These began on the element.
fn touches_of(element: Element, event: TouchEvent) -> List<Touch> {
  event.changed_touches.filter(touch => element.contains(touch.target.as<Node>()))
}
