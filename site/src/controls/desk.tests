import test_tabs { BrowserTab, css, role, wait }
import ../page_play {
  Screen, begin_shift, is_within, laptop, open_game, phone, scroll_of, short_phone, start_cascade,
  switch_off, wait_for_tick,
}

with test_tabs

fn tooltip(tab: BrowserTab) -> Text {
  tab.hover(css("h1"))
  tab.hover("Undo")
  wait(400ms)
  tab.texts(role(:tooltip)).join("")
}

test "Undo says what it would do, does it once, and leaves the keys working" {
  set_time_limit(15m)
  tab = open_game()
  begin_shift(tab, "Share the load")
  fresh = tab.texts(css("aside, .reading"))
  expect tab.is_disabled("Undo") and tab.texts("Elk Ford–Havnby") == ["75%"]
  switch_off(tab, "Raven Pass–Havnby")
  expect tab.texts("Elk Ford–Havnby") == ["104%"]
  expect tooltip(tab) == "Undo: switch on Raven Pass–Havnby"

  tab.click("Undo")
  expect tab.is_disabled("Undo") and tab.texts(css("aside, .reading")) == fresh
  tab.press("u")
  expect tab.texts(css("aside, .reading")) == fresh and not tab.is_visible(css(".toast"))
  tab.press("?")
  expect tab.has_text(role(:dialog), "Undo takes back the last order")
  expect tab.has_text(role(:dialog), "Undo the last order")
}

test "U puts a lever back while it has the focus, and a new game has nothing to undo" {
  set_time_limit(15m)
  tab = open_game()
  tab.type("Wood", "70")
  tab.press_in("Wood", "u")
  expect tab.value("Wood") == "40"
  tab.type("Wood", "70")
  expect not tab.is_disabled("Undo")
  begin_shift(tab, "Share the load")
  expect tab.is_disabled("Undo")
}

test "a whole drag of a lever is undone" {
  set_time_limit(15m)
  tab = open_game(laptop)
  box = tab.bounding_box("Gas")
  tab.point_at("Gas", box.width * 0.3, box.height / 2.0)
  tab.pointer_down()
  var settings = Set<Text>()
  for across in [0.4, 0.5, 0.6] {
    tab.point_at("Gas", box.width * across, box.height / 2.0)
    wait(200ms)
    settings.add(tab.value("Gas"))
  }

  tab.pointer_up()
  expect settings.size == 3 and tooltip(tab) == "Undo: set gas to 60 MW"
  tab.click("Undo")
  expect tab.value("Gas") == "60"
}

test "a bypass that was off when it was reeled in comes back off" {
  set_time_limit(15m)
  tab = open_game()
  begin_shift(tab, "The end of the line")
  bypass = "Raven Pass–Ensom bypass"
  for place in ["Raven Pass", "Ensom"] { tab.press_in(place, "enter") }
  expect tooltip(tab) == "Undo: reel in {bypass}"
  switch_off(tab, bypass)
  for button in [bypass, "Reel in"] { tab.press_in(button, "enter") }
  expect tooltip(tab) == "Undo: string 28 km from Raven Pass to Ensom, switched off"
  tab.click("Undo")
  expect tab.texts(bypass) == ["off"] and tab.texts("Norwick–Ensom") == ["50%"]
  expect tab.texts(css(".cable")) == ["2 of 30 km"]
}

test "the tooltip follows Ingrid's move, which can be undone while she stays on duty" {
  set_time_limit(15m)
  tab = open_game()
  tab.type("Wood", "45")
  tab.click("Let her play")
  is_by_keyboard = each(false, true)
  if is_by_keyboard { tab.press_in("Pause", "shift+tab") } else { tab.hover("Undo") }
  wait(400ms)
  expect tab.texts(role(:tooltip)) == ["Undo: set wood to 40 MW"]
  wait(2s)
  expect tab.texts(role(:tooltip)) == ["Undo: switch on Elk Ford–Birkelund"]
  tab.press(if is_by_keyboard { "enter" } else { "u" })
  expect tab.texts("Elk Ford–Birkelund") != ["off"] and tab.is_checked("Let her play")

  // Her next move enables the button again, and doesn't take the focus to it.
  wait(2s)
  expect not tab.is_disabled("Undo") and not tab.is_focused("Undo")
}

test "an undo that would be refused says why, before and after it's pressed" {
  set_time_limit(15m)
  tab = open_game()
  start_cascade(tab)
  wait(1s)
  tab.click("Pause")
  line = "Raven Pass–Havnby"
  switch_off(tab, line)
  too_hot = "{line} is too hot to switch on. It will be cold in 4 seconds."
  expect tooltip(tab) == "Undo: switch on {line}. {too_hot}"
  tab.click("Undo")
  expect tab.has_text(css(".toasts"), too_hot) and not tab.is_disabled("Undo")

  for button in ["Give up", "See the map", "Undo"] { tab.click(button) }
  expect tab.has_text(css(".toasts"), "The shift is over") and tab.texts(line) == ["off"]
}

test "a phone shows only the newest toast, clear of the buttons, and the help hides any toast" {
  set_time_limit(15m)
  (screen, count) = each((phone, 1), (laptop, 3))
  tab = open_game(screen)
  start_cascade(tab)
  wait(6s)
  for button in ["Undo", "Pause", "Give up"] {
    box = tab.bounding_box(button)
    expect is_within(box, screen.box())
    expect not tab.bounding_boxes(css(".toast")).any(toast => toast.overlaps(box))
  }

  expect tab.texts(css(".toast")).size == count
  expect tab.texts(css(".toast"))[0] == "Raven Pass–Norwick has tripped. ×"

  tab.click("Help")
  expect not tab.is_visible(css(".toast"))
  tab.click("Back to the grid")
  expect tab.texts(css(".toast")).size == count
}

test "a swipe up from a lever only scrolls, and a tap there sets it" {
  set_time_limit(15m)
  tab = open_game(phone)
  begin_shift(tab, "Share the load")
  tab.click("Start")
  box = tab.bounding_box("Gas")
  (x, y) = (box.width - 30.0, box.height / 2.0)
  tab.finger_down("Gas", x, y)
  before = scroll_of(tab)
  always(
    () => tab.value("Gas") == "60" and tab.is_disabled("Undo"),
    () => {
      tab.finger_move("Gas", x, y - 120.0)
      tab.finger_up()
      wait(400ms)
    },
  )
  expect scroll_of(tab) > before + 60.0

  tab.finger_down("Gas", x, y)
  tab.finger_up()
  expect tab.value("Gas") == "195" and tab.texts(css(".plant-gas .figures")) == ["195 MW"]
  tab.tap("Undo")
  expect tab.value("Gas") == "60"
}

// Each is where a finger goes, in pixels from where it landed. One wavers as it sets off, and one
// turns aside once the page is scrolling.
const swipes: List<List<(F64, F64)>> = [
  [(0.0, -60.0)],
  [(-45.0, 60.0)],
  [(10.0, 0.0), (10.0, -80.0)],
  [(0.0, 40.0), (-90.0, 40.0)],
]

// That includes Ingrid's hint, what Undo offers, and where each lever's knob is.
fn read_desk(tab: BrowserTab) -> (Text, Text?) { (tab.screen(), tab.attribute("Undo", "data-tip")) }

test "no swipe that scrolls gives an order, even for a moment, whichever control it starts on" {
  set_time_limit(30m)
  screen = each(short_phone, Screen { width: 1100, height: 500, has_touch: true })
  tab = open_game(screen)
  tab.press("p")
  tab.type("Wood", "45")
  tab.click("Ask for a hint")
  before = read_desk(tab)
  for control in ["Wind", "Gas", "Wood", "Undo", css(".job"), "Let her play"] {
    box = tab.bounding_box(control)
    for at, swipe in swipes {
      (x, y) = (box.width * (0.2 + 0.2 * F64(at)), box.height / 2.0)
      tab.finger_down(control, x, y)
      expect read_desk(tab) == before

      // Near the window's top or bottom, it may have to go the other way.
      landed = tab.bounding_box(control).y + y
      way = if swipe.all(((_, down)) => 0.0 < landed + down < F64(screen.height)) {
        1.0
      } else {
        -1.0
      }

      for (across, down) in swipe { tab.finger_move(control, x + across, y + down * way) }
      expect read_desk(tab) == before
      tab.finger_up()
      expect read_desk(tab) == before
    }
  }
}

test "a lever follows a sideways drag as it goes, and the keys and the mouse work after a swipe" {
  set_time_limit(15m)
  tab = open_game(phone)
  tab.press("p")
  box = tab.bounding_box("Gas")
  (x, y) = (box.width - 30.0, box.height / 2.0)
  tab.finger_down("Gas", x, y)
  for (across, setting) in [(-44.0, "145"), (-88.0, "95"), (0.0, "195")] {
    tab.finger_move("Gas", x + across, y)
    expect tab.value("Gas") == setting and tab.texts(css(".plant-gas .figures")) == ["{setting} MW"]
  }

  tab.finger_up()
  tab.tap("Undo")
  tab.finger_down("Gas", x, y)
  tab.finger_move("Gas", x, y - 60.0)
  tab.finger_up()
  tab.press_in("Gas", "right")
  expect tab.texts(css(".plant-gas .figures")) == ["65 MW"]
  tab.click("Gas")
  expect tab.texts(css(".plant-gas .figures")) == ["110 MW"]
}

// A test's page never coasts after a swipe, so here another finger keeps it scrolling.
test "a finger that lands on a lever while the page is scrolling doesn't set it" {
  set_time_limit(15m)
  tab = open_game(phone)
  tab.press("p")
  tab.finger_down(css(".plant-wood"), 10.0, 10.0)
  tab.finger_move(css(".plant-wood"), 10.0, -60.0)
  tab.finger_down("Gas", 180.0, 12.0, finger: 2)
  for finger in [2, 1] { tab.finger_up(finger: finger) }
  expect tab.is_disabled("Undo") and tab.value("Gas") == "60"

  // On a page at rest, the same touch is an order.
  tab.finger_down("Gas", 180.0, 12.0)
  tab.finger_up()
  expect tab.value("Gas") == "195"
}

// Leaves Undo offering to switch on a line that will be cold in 7 seconds, with the clock running.
fn make_undo_too_hot(tab: BrowserTab) {
  start_cascade(tab)
  wait(2s)
  switch_off(tab, "Raven Pass–Havnby")
}

test "after a refused undo, the page stays at the levers, and Undo keeps the focus" {
  set_time_limit(15m)
  tab = open_game(short_phone)
  make_undo_too_hot(tab)
  tab.tap("Undo")
  expect tab.has_text(css(".toasts"), "It will be cold in 7 seconds.")
  tab.scroll_by("Undo", 0.0, tab.bounding_box("Gas").y - 332.0)
  wait(200ms)
  expect (tab.bounding_box("Gas").y - 332.0).abs() < 60.0
  for _ in 0..15 {
    before = scroll_of(tab)
    wait(200ms)
    expect scroll_of(tab) >= before and is_within(tab.bounding_box("Gas"), short_phone.box())
  }

  expect tab.is_focused("Undo")
}

test "after a refused undo, its tooltip counts down, and Enter works once the line is cold" {
  set_time_limit(15m)
  tab = open_game()
  make_undo_too_hot(tab)
  tab.press_in("Undo", "enter")
  for left in [6, 5, 4] {
    wait(1s)
    expect tab.has_text(role(:tooltip), "It will be cold in {left} seconds.")
  }

  wait(4s)
  tab.press("enter")
  expect tab.is_disabled("Undo")
}

test "on duty, Ingrid makes a move every two seconds, and says what it is" {
  set_time_limit(15m)
  tab = open_game(laptop)
  begin_shift(tab, "Too much wind")
  for button in ["Let her play", "Start"] { tab.click(button) }
  for (tick, words, wind) in [
    (18, "I'm here if you need me.", "130"),
    (22, "Let's set wind to 60 MW.", "60"),
    (38, "Let's set wind to 60 MW.", "60"),
    (42, "Let's switch off Gannet Head–Skarvik.", "60"),
  ] {
    wait_for_tick(tab, tick)
    expect tab.texts(css(".speech")) == [words] and tab.value("Wind") == wind
  }
}

test "the help holds the clock, and in free play another line wears out soon after a repair" {
  set_time_limit(15m)
  tab = open_game(laptop)
  switch_off(tab, "Elk Ford–Birkelund")
  tab.click("Help")
  wait(5s)
  expect tab.texts(css(".clock")) == ["Day 1, 16:00"]

  tab.click("Back to the grid")
  wait(14s)
  expect tab.texts(css(".job")) == ["None for now."]
  wait(4s)
  expect tab.is_visible("Raven Pass–Havnby is wearing out.")
  expect tab.texts(css(".job > *")) == ["Raven Pass–Havnby", "bears 70 MW"]
}
