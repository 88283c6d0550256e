// The page follows fingers by their touch events. A browser only makes a click of a lone finger,
// and sends no pointer events at all once any finger has begun to scroll.
import browser

// The latest pointer event: the browser's own stamp on it, and its time on the frames' clock.
var stamp: F64? = none
var time = 0.0

pub fn note_time(event: PointerEvent) {
  @stamp = browser.event_of(event.handle)?.time_stamp
  @time = event.time_stamp
}

// Stet doesn't put a touch event on the frames' clock, so it gets the time of the pointer event
// that came with it. If none did, it counts from now.
pub fn as_pointer(event: TouchEvent) -> PointerEvent {
  time_stamp = if @stamp == some(event.time_stamp) { @time } else { window.performance.now() }
  PointerEvent { touch: true, time_stamp }
}

// One event lists every finger that has just changed, wherever it is. These began on the element.
pub fn touches_of(element: Element, event: TouchEvent) -> List<Touch> {
  event.changed_touches.filter(touch => element.contains(touch.target.as<Node>()))
}
