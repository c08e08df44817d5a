// The steps that tests of the page have in common.
import test_tabs { BoundingBox, BrowserTab, css, open_blank_tab, wait }

pub data Screen { width: Int, height: Int, has_touch: Bool = false }

pub const small_window = Screen { width: 1100, height: 600 }
pub const laptop = Screen { width: 1366, height: 768 }
pub const phone = Screen { width: 390, height: 844, has_touch: true }
pub const short_phone = Screen { ..phone, height: 664 }
pub const shortest_phone = Screen { ..phone, height: 600 }
pub const phone_on_its_side = Screen { ..phone, width: 844, height: 390 }

pub fn Screen.box(self) -> BoundingBox {
  BoundingBox { x: 0.0, y: 0.0, width: F64(@width), height: F64(@height) }
}

// The GPU is drawn in software, so it only draws when a test looks.
pub fn open_game(screen: Screen = small_window) -> BrowserTab {
  tab = open_blank_tab()
  tab.add_gpu()
  if screen.has_touch { tab.add_touch_screen() }
  tab.resize(screen.width, screen.height)
  tab.set_frame_rate(5)
  tab.set_gpu_drawing(false)
  tab.visit("/")
  wait(400ms)
  tab
}

pub fn caption(tab: BrowserTab) -> Text { tab.texts(css(".caption")).join("") }

// What each line's label says now, and what it says the line will carry.
pub fn readings(tab: BrowserTab) -> (List<Text>, List<Text>) {
  var now = List<Text>(), next = List<Text>()
  for label in tab.texts(css(".reading")) {
    (before, after) = label.cut_text(" → ")
    now.push(before)
    next.push(after else before)
  }

  (now, next)
}

pub fn has_empty_hand(tab: BrowserTab) -> Bool { tab.count(css(".map [aria-pressed=true]")) == 0 }

pub fn is_within(inner: BoundingBox, outer: BoundingBox) -> Bool {
  outer.x <= inner.x <= outer.x + outer.width - inner.width
    and outer.y <= inner.y <= outer.y + outer.height - inner.height
}

pub fn switch_off(tab: BrowserTab, line: Str) {
  for button in [line, "Switch off"] { tab.press_in(button, "enter") }
}

pub fn switch_on(tab: BrowserTab, line: Str) {
  for button in [line, "Switch on"] { tab.press_in(button, "enter") }
}

// It's left paused, with its briefing read.
pub fn begin_shift(tab: BrowserTab, title: Str) {
  for button in ["Shifts", title, "To the grid"] { tab.click(button) }
}

// Starts "Wait for night" with its trunk switched off, so that other lines will trip.
pub fn start_cascade(tab: BrowserTab) {
  begin_shift(tab, "Wait for night")
  switch_off(tab, "Highfell–Elk Ford")
  tab.click("Start")
}

// A finger's tap, at pixels of the window. Unlike `tab.tap`, it scrolls nothing into view first.
pub fn tap_window(tab: BrowserTab, x: F64, y: F64) {
  tab.finger_down(css("main"), x, y + scroll_of(tab))
  tab.finger_up()
}

// How far down the page is scrolled.
pub fn scroll_of(tab: BrowserTab) -> F64 { -tab.bounding_box(css("main")).y }

// How many ticks the shift has had.
pub fn tick_of(tab: BrowserTab) -> Int {
  tab.attribute(css(".shift progress"), "value")?.to_int() else panic("no shift is in play")
}

// Plays on until the shift has had this many ticks. A frame has two, so the number has to be even.
pub fn wait_for_tick(tab: BrowserTab, tick: Int) {
  wait(100ms * (tick - tick_of(tab)))
  expect tick_of(tab) == tick
}
