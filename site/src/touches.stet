// Which touches may press a button. A browser clicks whatever is under a finger when it lifts, even
// if that wasn't there when it landed.
import browser

// These have landed since `shut_out_until`.
var fingers_that_may_press = Set<Int>()
var shut_out_until = Clock.monotonic()

// The finger whose click may be about to come. Not every browser says that in the click itself.
var lifted: Int? = none

// Whether the latest finger landed while another was down.
var is_multi_touch = false

// No touch that has begun by now presses anything, and nor does one that begins within `time`.
pub fn shut_out(time: Duration) {
  @fingers_that_may_press = Set()
  @shut_out_until = Clock.monotonic() + time
}

task watch_touches {
  window.on_pointerdown(event => land(event), capture: true)
  window.on_pointerup(event => @lifted = finger_of(event), capture: true)

  // This is the event that would move the focus.
  window.on_mousedown(event => stop_if_shut_out(event), capture: true)
  window.on_click(event => {
    stop_if_shut_out(event)
    @lifted = none
  }, capture: true)
}

fn finger_of(event: browser.PointerEvent) -> Int? {
  if event.pointer_type == "touch" { event.pointer_id } else { none }
}

fn land(event: browser.PointerEvent) {
  finger = finger_of(event) else {
    @lifted = none
    return
  }

  @is_multi_touch = not event.is_primary
  if Clock.monotonic() >= @shut_out_until {
    @fingers_that_may_press.add(finger)
  } else {
    @fingers_that_may_press.swap_remove(finger)
  }
}

// A click with no count comes from a keyboard.
fn stop_if_shut_out(event: MouseEvent) {
  if event.detail > 0 and @lifted is some(finger) and not @fingers_that_may_press.has(finger) {
    event.prevent_default()
    event.stop_propagation()
  }
}

// A browser clicks only for a finger that's alone. This says whether one that wasn't has just
// tapped the handler's element, and if so makes sure that no click follows.
pub fn take_multi_touch_tap(event: PointerEvent) -> Bool {
  is_inside = 0.0 <= event.x <= event.width and 0.0 <= event.y <= event.height
  is_tap = event.touch and @is_multi_touch and is_inside and @fingers_that_may_press.has(event.id)
  if is_tap { @fingers_that_may_press.swap_remove(event.id) }
  is_tap
}
