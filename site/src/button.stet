// A button that a finger can tap, wherever the other fingers are.
import browser
import ./fingers { as_pointer, touches_of }

// A finger that moves fewer pixels than this hasn't slid. The browser gives a button the touches
// that just miss it, too.
const wobble = 5.0

// Where a finger came down on the screen, and how the page was scrolled and zoomed then.
data Landing { x: F64, y: F64, view: (F64, F64, F64)? }

pub view Button(children: view(), on.press: PointerEvent, ...button) {
  var landings = Map<Int, Landing>()

  fn forget_if_slid(button: HTMLButtonElement, touch: Touch) {
    landing = @landings.get(touch.identifier) else return
    if (touch.screen_x - landing.x).hypot(touch.screen_y - landing.y) < wobble { return }

    // A finger that drags the page along stays on the button, and isn't tapping it.
    is_on_button = button.contains(document.element_from_point(touch.client_x, touch.client_y))
    if not is_on_button or view_now() != landing.view {
      _ = @landings.swap_remove(touch.identifier)
    }
  }

  fn listen(button: HTMLButtonElement) {
    button.on_touchstart(event => {
      for touch in touches_of(button, event) {
        @landings[touch.identifier] = Landing {
          x: touch.screen_x,
          y: touch.screen_y,
          view: view_now(),
        }
      }
    }, passive: true)

    button.on_touchmove(event => {
      for touch in touches_of(button, event) { forget_if_slid(button, touch) }
    }, passive: true)

    button.on_touchend(event => {
      // A lone finger's click would press it again, or press whatever has taken its place.
      if event.cancelable { event.prevent_default() }
      for touch in touches_of(button, event) {
        forget_if_slid(button, touch)
        if @landings.swap_remove(touch.identifier) is none or button.disabled { continue }
        button.focus(focus_visible: false, prevent_scroll: true)
        on.press(as_pointer(event))
      }
    })
  }

  <button ... on.mount={listen(element)} on.click={on.press(event)}>children()</button>
}

fn view_now() -> (F64, F64, F64)? {
  window.visual_viewport.map(view => (view.page_left, view.page_top, view.scale))
}
