// Lets any finger press any button. A browser makes no click for a finger that has company, or
// that slides or lingers, so the page makes those clicks itself.
import browser

// No browser takes a touch for a long press within this many milliseconds.
const quick_tap = 250.0

// The button that each finger has stayed on since it landed.
var pressing = Map<Int, HTMLButtonElement>()

// When the only finger that's down landed, as long as it has been alone and still.
var still_since: F64? = none

// What the latest press landed on.
var landed_on: Element? = none

task listen {
  window.on_touchstart(event => land(event), capture: true)
  window.on_touchmove(event => slide(event), capture: true)
  window.on_touchend(event => lift(event), capture: true)

  // The browser has taken the fingers away, as it does to scroll or zoom.
  window.on_pointercancel(_ => @pressing.clear(), capture: true)

  window.on_pointerdown(event => @landed_on = event.target_element, capture: true)
  window.on_click(event => ignore_if_stray(event), capture: true)
}

fn button_under(finger: Touch) -> HTMLButtonElement? {
  (try document.element_from_point(finger.client_x, finger.client_y)).closest("button")
}

fn is_on_its_button(finger: Touch) -> Bool {
  button = @pressing.get(finger.identifier) else return false
  button.is_same_node(button_under(finger))
}

// A finger that lands just beside a button is left to the browser, which may count it as a tap.
fn land(event: TouchEvent) {
  @still_since = if event.touches.size == 1 { event.time_stamp } else { none }
  for finger in event.changed_touches {
    _ = @pressing.swap_remove(finger.identifier)
    if button_under(finger) is some(button) { @pressing[finger.identifier] = button }
  }
}

fn slide(event: TouchEvent) {
  @still_since = none
  for finger in event.changed_touches {
    if not is_on_its_button(finger) { _ = @pressing.swap_remove(finger.identifier) }
  }
}

fn lift(event: TouchEvent) {
  for finger in event.changed_touches {
    is_tap = is_on_its_button(finger)
    button = @pressing.swap_remove(finger.identifier) else continue

    // An ordinary tap is left to the browser, which also sees to the focus.
    if is_tap and @still_since is some(since) and event.time_stamp - since < quick_tap { continue }

    // Otherwise the browser would click too, on whatever is beneath the finger by then.
    if event.cancelable { event.prevent_default() }
    if is_tap { click(button) }
  }
}

// `detail` is the click_count. A count of 1 tells stir.stet that a pointer made the click.
action click(button: HTMLButtonElement) {
  queue if running

  _ = await button.dispatch_event(MouseEvent("click", detail: 1, bubbles: true, cancelable: true))
}

// The browser aims a finger's click at what's there when it lifts, which may have only just come.
fn ignore_if_stray(event: browser.PointerEvent) {
  target = event.target_element else return
  if event.pointer_type == "touch" and not target.is_same_node(@landed_on) {
    event.stop_propagation()
  }
}
