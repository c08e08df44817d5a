import test_tabs { css, wait }
import ../page_play { begin_shift, caption, laptop, open_game, phone, switch_off, tap_window }

with test_tabs

test "the caption forecasts a bypass and a chosen line's switch together" {
  set_time_limit(15m)
  tab = open_game(laptop)
  tab.click("Pause")
  tab.click("Highfell–Elk Ford")
  tab.press_in("Highfell", "enter")
  tab.focus("Havnby")
  expect caption(tab)
    == "If you string 55 km from Highfell to Havnby and switch off Highfell–Elk Ford, every line will hold."
}

test "the caption asks for the cable's other end, unless there's a blackout to report" {
  set_time_limit(15m)
  tab = open_game(laptop)
  begin_shift(tab, "The end of the line")
  tab.press_in("Raven Pass", "enter")
  expect caption(tab) == "Take the cable from Raven Pass to another town or station."
  tab.press("escape")
  switch_off(tab, "Norwick–Ensom")
  tab.press_in("Raven Pass", "enter")
  expect caption(tab) == "There's no supply for 2 districts."
  tab.press_in("Ensom 2 dark", "enter")
  expect tab.texts(css(".cable")) == ["2 of 30 km"]
}

test "a tap on a town hides no warning, and a shift with no cable never asks for it" {
  set_time_limit(15m)
  tab = open_game(phone)
  begin_shift(tab, "Share the load")
  switch_off(tab, "Raven Pass–Havnby")
  tab.click("Start")
  name = tab.bounding_box("Elk Ford")
  tap_window(tab, name.x + name.width / 2.0, name.y + name.height / 2.0)
  wait(10s)
  expect caption(tab) == "Elk Ford–Havnby is overloaded, and heating up."
  wait(9s)
  expect caption(tab) == "There's no supply for 12 districts."
  expect tab.texts(css(".place[aria-pressed=true]"))[0].starts_with("Elk Ford")

  begin_shift(tab, "Share the load")
  tab.press_in("Elk Ford", "enter")
  expect caption(tab) == "The crew are flying to Raven Pass–Havnby."
}
