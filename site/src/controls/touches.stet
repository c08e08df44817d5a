// Touches that mustn't give an order, though they look like taps on the map or moves of a lever.
import browser

// Whether the last finger landed while the page was scrolling, as one does to stop it coasting.
pub var has_landed_mid_scroll = false

// A browser won't let the page cancel the start of such a touch.
pub fn note_start(touch_start: EventHandle) {
  @has_landed_mid_scroll = browser.event_of(touch_start)?.cancelable != true
}

// A browser aims a tap's click after the finger has lifted, so it would land on whatever the tap
// has just put there, such as "Switch off". A touch that can't be canceled gives no click.
pub fn forgo_click(touch_end: EventHandle) {
  if browser.event_of(touch_end) is some(event) and event.cancelable { event.prevent_default() }
}

// A browser moves a slider as soon as a finger lands on it, though the finger may go on to scroll.
// So what it has `asked` for waits until it lifts, or slides sideways. The mouse and the keys have
// a `free` hand.
type Grip = free | undecided(asked: u16?) | scrolling

// The browser moves the knob, and the rest is what a finger does.
type Gesture = knob_moved(to: u16) | landed | slid_sideways | scrolled | lifted | called_off

// The grip that follows, and the setting that now takes effect, if one does.
table respond(grip: Grip, gesture: Gesture) -> (Grip, u16?) {
  _                 | :landed                   => (:undecided(none), none)
  :free             | :knob_moved(to)           => (:free, to)
  :undecided(_)     | :knob_moved(to)           => (:undecided(to), none)
  :undecided(asked) | :slid_sideways or :lifted => (:free, asked)
  :undecided(_)     | :scrolled                 => (:scrolling, none)
  _                 | :lifted or :called_off    => (:free, none)
  _                 | _                         => (grip, none)
}

// A finger may waver by this many pixels before a browser decides whether it's scrolling.
const waver = 16.0

// A slider that a finger can scroll past without setting it.
pub view Slider(setting: u16, on.set: u16, ...input) {
  var grip = Grip.free
  var landed_at = (0.0, 0.0)

  fn feel(gesture: Gesture) {
    (next, wanted) = respond(@grip, gesture)
    @grip = next
    if wanted is some(new_setting) { on.set(new_setting) }
  }

  fn follow(pointer: PointerEvent) {
    (across, down) = (pointer.client_x - @landed_at.0, pointer.client_y - @landed_at.1)
    if across.abs() > max(waver, down.abs()) { feel(:slid_sideways) }
  }

  <input
    type="range"
    ...
    value={setting}
    on.input={feel(:knob_moved(value))}
    on.pointerdown={@landed_at = (event.client_x, event.client_y)}
    on.touchstart={feel(:landed)}
    on.pointermove={follow(event)}
    on.pointercancel={feel(:scrolled)}
    on.touchend={feel(if @has_landed_mid_scroll { :called_off } else { :lifted })}
    on.touchcancel={feel(:called_off)}
  />
}
