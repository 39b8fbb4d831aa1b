// A button that answers a finger while others are down. The browser sends a click only for a lone
// finger, so this follows each finger itself, and leaves clicks to the mouse and the keyboard.
import browser
import ./leaving { wait_until_left }

pub view TapButton(children: view(), on.press, ...button) {
  // The fingers that came down on the button, and haven't lifted.
  var fingers = List<Int>()

  // A lone finger's click would press the button again, or whatever had appeared in its place. A
  // pen keeps its click, and so does a finger that the browser has steered here from close by.
  var cancels_click = false

  fn land(event: PointerEvent) {
    if event.touch and is_over_button(event) { @fingers.push(event.id) }
    @cancels_click = not @fingers.is_empty()
  }

  fn lift(event: PointerEvent) {
    is_tap = @fingers.has(event.id) and is_over_button(event)
    forget(event.id)
    if is_tap { on.press() }
  }

  fn forget(finger: Int) { @fingers.retain(other => other != finger) }

  // Leaving the page interrupts a touch, as it does a grip.
  task forget_on_leaving {
    loop {
      await wait_until_left()
      @fingers.clear()
    }
  }

  <button
    on.pointerdown={land(event)}
    on.pointerup={lift(event)}
    on.pointercancel={forget(event.id)}
    on.touchend={if @cancels_click { event.prevent_default() }}
    on.click={on.press()}
    ...
  >
    children()
  </button>
}

// A finger's events go to the element that it came down on, wherever it has slid since.
fn is_over_button(event: PointerEvent) -> Bool {
  button = browser.event_of(event.handle)?.current_target?.as<HTMLElement>() else return false
  button.contains(document.element_from_point(event.client_x, event.client_y))
}
