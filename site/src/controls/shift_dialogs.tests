import test_tabs { BrowserTab, css, role, wait }
import ../page_play { begin_shift, caption, laptop, open_game, switch_off, switch_on }

with test_tabs

fn left_to_do(tab: BrowserTab) -> List<Text> { tab.texts(css(".shift li:not(.met)")) }

test "the list holds the clock, and a shift starts afresh, paused and with a briefing" {
  set_time_limit(15m)
  tab = open_game()
  tab.click("Let her play")
  tab.type("Gas", "100")
  tab.click("Highfell–Ostdal")
  tab.click("Shifts")
  wait(3s)
  expect tab.texts(css(".clock")) == ["Day 1, 16:00"]
  expect tab.texts(css(".choice b")) == [
    "Share the load",
    "Too much wind",
    "The end of the line",
    "Wait for night",
    "The big three",
    "Free play",
  ]

  tab.click("Share the load")
  expect tab.texts(css(".terms dd"))[..3] == ["Raven Pass–Havnby", "Day 1, 21:00", "None"]
  tab.click("To the grid")
  wait(3s)
  expect tab.texts(css(".clock, .shift h3, .deadline, .cable"))
    == ["Day 1, 17:00", "Share the load", "Deadline Day 1, 21:00 · no cable", "none"]
  expect left_to_do(tab) == ["Raven Pass–Havnby has to be mended"]
  expect tab.value("Gas") == "60"
    and not tab.is_checked("Let her play")
    and not tab.is_visible("Switch off")

  tab.click("Start")
  wait(2s)
  expect tab.texts(css(".clock")) == ["Day 1, 17:10"]
}

test "the desk says what's left to do, and a shift's limits don't follow into free play" {
  set_time_limit(15m)
  tab = open_game()
  begin_shift(tab, "The end of the line")
  air = "A bypass can't run beside a permanent line. The helicopter needs that air."
  tab.press_in("Norwick", "enter")
  tab.focus("Ensom")
  expect caption(tab) == air
  for place in ["Ensom", "Highfell", "Havnby"] { tab.press_in(place, "enter") }
  expect tab.has_text(css(".toasts"), air)
    and tab.has_text(css(".toasts"), "There isn't enough cable")

  switch_off(tab, "Norwick–Ensom")
  expect left_to_do(tab)
    == ["2 lines have to be mended", "Norwick–Ensom has to be back on", "2 districts are dark"]
  for place in ["Raven Pass", "Ensom 2 dark"] { tab.press_in(place, "enter") }
  expect tab.texts(css(".cable")) == ["2 of 30 km"]
  tab.click("Start")
  wait(19s)
  switch_on(tab, "Norwick–Ensom")
  expect left_to_do(tab) == ["Highfell–Ostdal has to be mended", "The bypass has to come in"]

  for button in ["Shifts", "Free play"] { tab.click(button) }
  for place in ["Norwick", "Ensom"] { tab.press_in(place, "enter") }
  wait(2s)
  expect tab.texts(css(".clock, .shift, .cable")) == ["Day 1, 16:10", "77 of 100 km"]
}

test "the keyboard can choose a shift and start it, and the help explains shifts" {
  set_time_limit(15m)
  tab = open_game()
  for key in ["s", "tab", "enter", "enter", "p"] { tab.press(key) }
  wait(2s)
  expect tab.texts(css(".clock, .shift h3")) == ["Day 3, 01:10", "Too much wind"]
  tab.press("?")
  expect tab.has_text(role(:dialog), "Take a shift for a game that you can win.")
}

test "a briefing gives the cable's terms, and the goals count several bypasses and overloads" {
  set_time_limit(15m)
  tab = open_game(laptop)
  for button in ["Shifts", "The big three"] { tab.click(button) }
  expect tab.texts(css(".terms dd"))[2] == "60 km, but never beside a permanent line"
  tab.click("To the grid")

  for place in ["Raven Pass", "Ensom", "Ensom", "Havnby"] { tab.press_in(place, "enter") }
  expect tab.texts(css(".cable")) == ["3 of 60 km"]
  expect left_to_do(tab).has("2 bypasses have to come in")

  // The cable is short too, but that isn't the reason that's given.
  for place in ["Ensom", "Raven Pass"] { tab.press_in(place, "enter") }
  expect tab.is_visible("There's already a bypass between those places.")

  switch_off(tab, "Highfell–Elk Ford")
  expect left_to_do(tab).has("5 lines are overloaded")
}
