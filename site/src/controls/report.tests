import test_tabs { BrowserTab, css, role, wait }
import ../page_play {
  begin_shift, caption, is_within, open_game, phone_width, switch_off, switch_on, whole_window,
}

with test_tabs

test "giving up opens a report of the cascade, and another try starts with every line on" {
  set_time_limit(15m)
  tab = open_game()
  begin_shift(tab, "Share the load")
  fresh = tab.texts(css(".reading"))
  switch_off(tab, "Raven Pass–Havnby")
  tab.click("Start")
  wait(17600ms)
  tab.click("Give up")
  expect tab.texts(css(".result h2, .result p"))
    == ["Lost: you gave up", "Share the load · Day 1, 18:40"]
  expect tab.texts(css(".trips li")) == [
    "Elk Ford–Havnby Day 1, 18:20 It went from 75% to 104% when Raven Pass–Havnby was switched off.",
    "Birkelund–Sundby Day 1, 18:40 It went from 58% to 278% when Elk Ford–Havnby tripped.",
    "Havnby–Sundby Day 1, 18:40 It went from 10% to 254% when Elk Ford–Havnby tripped.",
  ]

  tab.click("Try again")
  tab.click("To the grid")
  wait(1s)
  expect tab.texts(css(".clock")) == ["Day 1, 17:00"] and tab.texts(css(".reading")) == fresh
}

test "the deadline stops the clock, and the map can be seen but not changed" {
  set_time_limit(15m)
  tab = open_game()
  begin_shift(tab, "Share the load")
  tab.type("Gas", "100")
  tab.type("Wood", "70")
  switch_off(tab, "Raven Pass–Havnby")
  tab.click("Start")
  wait(41s)
  expect tab.texts(css(".result h2, .result p"))
    == ["Lost: out of time", "Share the load · Day 1, 21:00"]
  expect tab.texts(css(".findings li"))[0] == "Raven Pass–Havnby is still off."

  tab.click("See the map")
  before = tab.texts(css("aside, .reading"))
  wait(10s)
  refusal = "The shift is over, so no more orders can be given."
  tab.click("Raven Pass–Havnby")
  expect caption(tab) == refusal
  tab.click("Switch on")
  expect tab.has_text(css(".toasts"), refusal) and tab.is_disabled("Gas")
  expect tab.texts(css("aside, .reading")) == before
    and tab.texts(css(".clock")) == ["Day 1, 21:00"]
  tab.click("Report")
  expect tab.is_visible("Try again")
}

test "on a phone, a long report lists ten trips, counts the rest, and keeps its buttons in view" {
  set_time_limit(15m)
  tab = open_game(width: phone_width)
  begin_shift(tab, "Wait for night")
  switch_off(tab, "Highfell–Elk Ford")
  tab.click("Start")
  wait(25s)
  tab.press_in("Give up", "enter")
  expect tab.count(css(".trips li")) == 10 and tab.texts(css(".trips p")) == ["And 6 more trips."]
  for part in [".result h2", ".report footer"] {
    expect is_within(tab.bounding_box(css(part)), whole_window(phone_width))
  }

  expect not tab.overflows_horizontally(css(".pages"))

  // A second Enter presses nothing, and Escape gives the focus back.
  tab.press("enter")
  tab.press("escape")
  expect tab.is_focused("Report") and not tab.is_visible(role(:dialog))
}
