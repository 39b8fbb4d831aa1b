// A button that closes a dialog. The second half of a double click or tap on it would land on
// whatever was behind, so that's ignored.
import browser

const quiet_time = 500ms
const quiet_pixels = 20.0

// Where in the window such a button has just been clicked.
var quiet_spot: (F64, F64)? = none

// A press is judged as it comes down, however long it's then held.
var is_ignoring_press = false

pub view ClosingButton(children: view(), on.press, ...button) {
  fn press(event: PointerEvent) {
    // A key's click has no count.
    if event.click_count > 0 { @quiet_spot = (event.client_x, event.client_y) }
    on.press()
  }

  <button on.click={press(event)} ...>children()</button>
}

// The window hears each event before any element does.
task screen_presses {
  window.on_pointerdown(event => judge(event), capture: true)
  window.on_mousedown(event => swallow_if_ignored(event), capture: true)
  window.on_click(event => if event.detail > 0 { swallow_if_ignored(event) }, capture: true)
  await until false
}

task keep_quiet {
  run while @quiet_spot is not none
  restart on @quiet_spot

  // The slider answers the touch itself. Listening for that all the time would slow scrolling.
  window.on_touchstart(event => swallow_if_ignored(event), capture: true, passive: false)
  await sleep(quiet_time)
  @quiet_spot = none
}

fn judge(press: browser.PointerEvent) {
  @is_ignoring_press =
    @quiet_spot is some((x, y)) and (press.client_x - x).hypot(press.client_y - y) <= quiet_pixels
  swallow_if_ignored(press)
}

fn swallow_if_ignored(event: Event) {
  if @is_ignoring_press {
    event.prevent_default()
    event.stop_immediate_propagation()
  }
}
