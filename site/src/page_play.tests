// The steps that tests of the page have in common.
import test_tabs { BoundingBox, BrowserTab, css, open_blank_tab, wait }

pub const phone_width = 390

// The GPU is drawn in software, so it only draws when a test looks.
pub fn open_game(width: Int = 1100, height: Int = 600, is_touch: Bool = false) -> BrowserTab {
  tab = open_blank_tab()
  tab.add_gpu()
  if is_touch or width == phone_width { tab.add_touch_screen() }
  tab.resize(width, height)
  tab.set_frame_rate(5)
  tab.set_gpu_drawing(false)
  tab.visit("/")
  wait(400ms)
  tab
}

pub fn caption(tab: BrowserTab) -> Text { tab.texts(css(".caption")).join("") }

pub fn is_within(inner: BoundingBox, outer: BoundingBox) -> Bool {
  outer.x <= inner.x <= outer.x + outer.width - inner.width
    and outer.y <= inner.y <= outer.y + outer.height - inner.height
}

pub fn whole_window(width: Int, height: Int = 600) -> BoundingBox {
  BoundingBox { x: 0.0, y: 0.0, width: F64(width), height: F64(height) }
}

pub fn switch_off(tab: BrowserTab, line: Str) {
  for button in [line, "Switch off"] { tab.press_in(button, "enter") }
}

pub fn switch_on(tab: BrowserTab, line: Str) {
  for button in [line, "Switch on"] { tab.press_in(button, "enter") }
}

// It's left paused, with its briefing read.
pub fn begin_shift(tab: BrowserTab, title: Str) {
  for button in ["Shifts", title, "To the grid"] { tab.click(button) }
}

// `x` and `y` are in the window. Unlike `tab.tap`, these scroll nothing into view first.
pub fn put_finger_at(tab: BrowserTab, x: F64, y: F64) {
  tab.finger_down(css("main"), x, y + scroll_of(tab))
}

pub fn tap_at(tab: BrowserTab, x: F64, y: F64) {
  put_finger_at(tab, x, y)
  tab.finger_up()
}

// How far down the page is scrolled.
pub fn scroll_of(tab: BrowserTab) -> F64 { -tab.bounding_box(css("main")).y }

// How many ticks the shift has had.
pub fn tick_of(tab: BrowserTab) -> Int {
  tab.attribute(css(".shift progress"), "value")?.to_int() else panic("no shift is in play")
}

// Plays on until the shift has had this many ticks. A frame has two, so the number has to be even.
pub fn wait_for_tick(tab: BrowserTab, tick: Int) {
  wait(100ms * (tick - tick_of(tab)))
  expect tick_of(tab) == tick
}
