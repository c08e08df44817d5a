// Touches that mustn't give an order, though they look like taps.
import browser

// Whether the last finger landed while the page was scrolling, as one does to stop it coasting.
pub var has_landed_mid_scroll = false

// A browser won't let the page cancel the start of such a touch.
pub fn note_start(touch_start: EventHandle) {
  @has_landed_mid_scroll = browser.event_of(touch_start)?.cancelable != true
}

// A browser aims a tap's click after the finger has lifted, so it would land on whatever the tap
// has just put there, such as "Switch off". A touch that can't be canceled gives no click.
pub fn forgo_click(touch_end: EventHandle) {
  if browser.event_of(touch_end) is some(event) and event.cancelable { event.prevent_default() }
}
