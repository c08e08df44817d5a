import test_tabs { BrowserTab, css, wait }
import ../page_play { Screen, begin_shift, open_game, phone, scroll_of, short_phone }

with test_tabs

test "a swipe up from a lever only scrolls, and a tap there sets it" {
  set_time_limit(15m)
  tab = open_game(phone)
  begin_shift(tab, "Share the load")
  tab.click("Start")
  box = tab.bounding_box("Gas")
  (x, y) = (box.width - 30.0, box.height / 2.0)
  tab.finger_down("Gas", x, y)
  before = scroll_of(tab)
  always(
    () => tab.value("Gas") == "60" and tab.is_disabled("Undo"),
    () => {
      tab.finger_move("Gas", x, y - 120.0)
      tab.finger_up()
      wait(400ms)
    },
  )
  expect scroll_of(tab) > before + 60.0

  tab.finger_down("Gas", x, y)
  tab.finger_up()
  expect tab.value("Gas") == "195" and tab.texts(css(".plant-gas .figures")) == ["195 MW"]
  tab.tap("Undo")
  expect tab.value("Gas") == "60"
}

// Each is where a finger goes, in pixels from where it landed. One wavers as it sets off, and one
// turns aside once the page is scrolling.
const swipes: List<List<(F64, F64)>> = [
  [(0.0, -60.0)],
  [(-45.0, 60.0)],
  [(10.0, 0.0), (10.0, -80.0)],
  [(0.0, 40.0), (-90.0, 40.0)],
]

// That includes Ingrid's hint, what Undo offers, and where each lever's knob is.
fn read_desk(tab: BrowserTab) -> (Text, Text?) { (tab.screen(), tab.attribute("Undo", "data-tip")) }

test "no swipe that scrolls gives an order, even for a moment, whichever control it starts on" {
  set_time_limit(30m)
  screen = each(short_phone, Screen { width: 1100, height: 500, has_touch: true })
  tab = open_game(screen)
  tab.press("p")
  tab.type("Wood", "45")
  tab.click("Ask for a hint")
  before = read_desk(tab)
  for control in ["Wind", "Gas", "Wood", "Undo", css(".job"), "Let her play"] {
    box = tab.bounding_box(control)
    for at, swipe in swipes {
      (x, y) = (box.width * (0.2 + 0.2 * F64(at)), box.height / 2.0)
      tab.finger_down(control, x, y)
      expect read_desk(tab) == before

      // Near the window's top or bottom, it may have to go the other way.
      landed = tab.bounding_box(control).y + y
      way = if swipe.all(((_, down)) => 0.0 < landed + down < F64(screen.height)) {
        1.0
      } else {
        -1.0
      }

      for (across, down) in swipe { tab.finger_move(control, x + across, y + down * way) }
      expect read_desk(tab) == before
      tab.finger_up()
      expect read_desk(tab) == before
    }
  }
}

test "a lever follows a sideways drag as it goes, and the keys and the mouse work after a swipe" {
  set_time_limit(15m)
  tab = open_game(phone)
  tab.press("p")
  box = tab.bounding_box("Gas")
  (x, y) = (box.width - 30.0, box.height / 2.0)
  tab.finger_down("Gas", x, y)
  for (across, setting) in [(-44.0, "145"), (-88.0, "95"), (0.0, "195")] {
    tab.finger_move("Gas", x + across, y)
    expect tab.value("Gas") == setting and tab.texts(css(".plant-gas .figures")) == ["{setting} MW"]
  }

  tab.finger_up()
  tab.tap("Undo")
  tab.finger_down("Gas", x, y)
  tab.finger_move("Gas", x, y - 60.0)
  tab.finger_up()
  tab.press_in("Gas", "right")
  expect tab.texts(css(".plant-gas .figures")) == ["65 MW"]
  tab.click("Gas")
  expect tab.texts(css(".plant-gas .figures")) == ["110 MW"]
}

// A test's page never coasts after a swipe, so here another finger keeps it scrolling.
test "a finger that lands on a lever while the page is scrolling doesn't set it" {
  set_time_limit(15m)
  tab = open_game(phone)
  tab.press("p")
  tab.finger_down(css(".plant-wood"), 10.0, 10.0)
  tab.finger_move(css(".plant-wood"), 10.0, -60.0)
  tab.finger_down("Gas", 180.0, 12.0, finger: 2)
  for finger in [2, 1] { tab.finger_up(finger: finger) }
  expect tab.is_disabled("Undo") and tab.value("Gas") == "60"

  // On a page at rest, the same touch is an order.
  tab.finger_down("Gas", 180.0, 12.0)
  tab.finger_up()
  expect tab.value("Gas") == "195"
}
