import test_tabs { BrowserTab, css, role, wait }
import ../page_play {
  begin_shift, is_within, laptop, open_game, scroll_of, short_phone, start_cascade, switch_off,
}

with test_tabs

// The levers and the islands.

test "a pause stops the clock, and a lever still shifts generation away from the dam" {
  set_time_limit(15m)
  tab = open_game()
  tab.click("Pause")
  wait(3s)
  expect tab.texts(css(".clock")) == ["Day 1, 16:00"]
  expect tab.texts(css(".megawatts")) == ["260 MW", "92 MW", "60 MW", "40 MW"]
  tab.type("Gas", "100")
  expect tab.texts(css(".megawatts")) == ["220 MW", "92 MW", "100 MW", "40 MW"]
  expect tab.texts(css(".island")) == ["Highfell and 12 more 452 = 452 MW"]
}

test "a lever shows its setting too, whenever its station gives less or more than that" {
  set_time_limit(15m)
  tab = open_game(laptop)
  tab.click("Pause")
  expect tab.texts(css(".figures")) == ["260 MW", "gives 92 MW set to 130 MW", "60 MW", "40 MW"]

  // The lever mustn't move under the player's hand as the words come and go.
  lever = tab.bounding_box("Wind")
  tab.type("Wind", "90")
  expect tab.texts(css(".plant-wind .figures")) == ["90 MW"] and tab.bounding_box("Wind") == lever

  // Skarvik's six districts want 8 + 11 + 10 + 12 + 11 + 9, and now have only the gas.
  for line in ["Seal Point–Sundby", "Skarvik–Havnby", "Gannet Head–Skarvik"] {
    switch_off(tab, line)
  }

  tab.type("Gas", "20")
  expect tab.texts(css(".plant-gas .figures")) == ["gives 61 MW set to 20 MW"]
}

test "the desk has a row for each island as the grid breaks up, even one that's dark" {
  set_time_limit(15m)
  tab = open_game()
  tab.click("Pause")
  for line in ["Raven Pass–Norwick", "Gannet Head–Skarvik", "Norwick–Ensom"] {
    tab.click(line)
    tab.click("Switch off")
  }

  // Of the 452 MW that the towns want, Norwick has 12 + 10 + 9 + 12, and Ensom 10 + 9.
  expect tab.texts(css(".island"))
    == ["Highfell and 9 more 390 = 390 MW", "Gannet Head and 1 more 43 = 43 MW", "Ensom 0 = 0 MW"]

  tab.click("Raven Pass–Norwick")
  tab.click("Switch on")
  expect tab.texts(css(".island")) == ["Highfell and 11 more 433 = 433 MW", "Ensom 0 = 0 MW"]
}

// Undo.

fn tooltip(tab: BrowserTab) -> Text {
  tab.hover(css("h1"))
  tab.hover("Undo")
  wait(400ms)
  tab.texts(role(:tooltip)).join("")
}

test "Undo says what it would do, does it once, and leaves the keys working" {
  set_time_limit(15m)
  tab = open_game()
  begin_shift(tab, "Share the load")
  fresh = tab.texts(css("aside, .reading"))
  expect tab.is_disabled("Undo") and tab.texts("Elk Ford–Havnby") == ["75%"]
  switch_off(tab, "Raven Pass–Havnby")
  expect tab.texts("Elk Ford–Havnby") == ["104%"]
  expect tooltip(tab) == "Undo: switch on Raven Pass–Havnby"

  tab.click("Undo")
  expect tab.is_disabled("Undo") and tab.texts(css("aside, .reading")) == fresh
  tab.press("u")
  expect tab.texts(css("aside, .reading")) == fresh and not tab.is_visible(css(".toast"))
  tab.press("?")
  expect tab.has_text(role(:dialog), "Undo takes back the last order")
  expect tab.has_text(role(:dialog), "Undo the last order")
}

test "U puts a lever back while it has the focus, and a new game has nothing to undo" {
  set_time_limit(15m)
  tab = open_game()
  tab.type("Wood", "70")
  tab.press_in("Wood", "u")
  expect tab.value("Wood") == "40"
  tab.type("Wood", "70")
  expect not tab.is_disabled("Undo")
  begin_shift(tab, "Share the load")
  expect tab.is_disabled("Undo")
}

test "a whole drag of a lever is undone" {
  set_time_limit(15m)
  tab = open_game(laptop)
  box = tab.bounding_box("Gas")
  tab.point_at("Gas", box.width * 0.3, box.height / 2.0)
  tab.pointer_down()
  var settings = Set<Text>()
  for across in [0.4, 0.5, 0.6] {
    tab.point_at("Gas", box.width * across, box.height / 2.0)
    wait(200ms)
    settings.add(tab.value("Gas"))
  }

  tab.pointer_up()
  expect settings.size == 3 and tooltip(tab) == "Undo: set gas to 60 MW"
  tab.click("Undo")
  expect tab.value("Gas") == "60"
}

test "a bypass that was off when it was reeled in comes back off" {
  set_time_limit(15m)
  tab = open_game()
  begin_shift(tab, "The end of the line")
  bypass = "Raven Pass–Ensom bypass"
  for place in ["Raven Pass", "Ensom"] { tab.press_in(place, "enter") }
  expect tooltip(tab) == "Undo: reel in {bypass}"
  switch_off(tab, bypass)
  for button in [bypass, "Reel in"] { tab.press_in(button, "enter") }
  expect tooltip(tab) == "Undo: string 28 km from Raven Pass to Ensom, switched off"
  tab.click("Undo")
  expect tab.texts(bypass) == ["off"] and tab.texts("Norwick–Ensom") == ["50%"]
  expect tab.texts(css(".cable")) == ["2 of 30 km"]
}

test "the tooltip follows Ingrid's move, which can be undone while she stays on duty" {
  set_time_limit(15m)
  tab = open_game()
  tab.type("Wood", "45")
  tab.click("Let her play")
  is_by_keyboard = each(false, true)
  if is_by_keyboard { tab.press_in("Pause", "shift+tab") } else { tab.hover("Undo") }
  wait(400ms)
  expect tab.texts(role(:tooltip)) == ["Undo: set wood to 40 MW"]
  wait(2s)
  expect tab.texts(role(:tooltip)) == ["Undo: switch on Elk Ford–Birkelund"]
  tab.press(if is_by_keyboard { "enter" } else { "u" })
  expect tab.texts("Elk Ford–Birkelund") != ["off"] and tab.is_checked("Let her play")

  // Her next move enables the button again, and doesn't take the focus to it.
  wait(2s)
  expect not tab.is_disabled("Undo") and not tab.is_focused("Undo")
}

test "an undo that would be refused says why, before and after it's pressed" {
  set_time_limit(15m)
  tab = open_game()
  start_cascade(tab)
  wait(1s)
  tab.click("Pause")
  line = "Raven Pass–Havnby"
  switch_off(tab, line)
  too_hot = "{line} is too hot to switch on. It will be cold in 4 seconds."
  expect tooltip(tab) == "Undo: switch on {line}. {too_hot}"
  tab.click("Undo")
  expect tab.has_text(css(".toasts"), too_hot) and not tab.is_disabled("Undo")

  for button in ["Give up", "See the map", "Undo"] { tab.click(button) }
  expect tab.has_text(css(".toasts"), "The shift is over") and tab.texts(line) == ["off"]
}

// Leaves Undo offering to switch on a line that will be cold in 7 seconds, with the clock running.
fn make_undo_too_hot(tab: BrowserTab) {
  start_cascade(tab)
  wait(2s)
  switch_off(tab, "Raven Pass–Havnby")
}

test "after a refused undo, the page stays at the levers, and Undo keeps the focus" {
  set_time_limit(15m)
  tab = open_game(short_phone)
  make_undo_too_hot(tab)
  tab.tap("Undo")
  expect tab.has_text(css(".toasts"), "It will be cold in 7 seconds.")
  tab.scroll_by("Undo", 0.0, tab.bounding_box("Gas").y - 332.0)
  wait(200ms)
  expect (tab.bounding_box("Gas").y - 332.0).abs() < 60.0
  for _ in 0..15 {
    before = scroll_of(tab)
    wait(200ms)
    expect scroll_of(tab) >= before and is_within(tab.bounding_box("Gas"), short_phone.box())
  }

  expect tab.is_focused("Undo")
}

test "after a refused undo, its tooltip counts down, and Enter works once the line is cold" {
  set_time_limit(15m)
  tab = open_game()
  make_undo_too_hot(tab)
  tab.press_in("Undo", "enter")
  for left in [6, 5, 4] {
    wait(1s)
    expect tab.has_text(role(:tooltip), "It will be cold in {left} seconds.")
  }

  wait(4s)
  tab.press("enter")
  expect tab.is_disabled("Undo")
}
