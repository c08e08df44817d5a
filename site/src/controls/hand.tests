import test_tabs { css, role, wait }
import ../map_play { move_mouse }
import ../page_play { caption, has_empty_hand, open_game, readings, switch_off }

with test_tabs

test "the keyboard can string a bypass, let go of a line and open the help" {
  set_time_limit(15m)
  tab = open_game()
  tab.press_in("Ensom", "enter")
  tab.press_in("Havnby", "enter")
  expect tab.texts(css(".cable")) == ["71 of 100 km"]
  tab.press_in("Ensom–Havnby bypass", "enter")
  expect tab.is_visible("Reel in")
  tab.press("escape")
  expect not tab.is_visible("Reel in")
  tab.press("?")
  expect tab.is_visible("Back to the grid")
}

test "the keyboard gets a bypass's forecast before it's strung" {
  set_time_limit(15m)
  tab = open_game()
  tab.press_in("Raven Pass", "enter")
  tab.press("tab")
  expect caption(tab) == "If you string 28 km from Raven Pass to Ensom, every line will hold."
  tab.press("tab")
  expect caption(tab) == "Take the cable from Raven Pass to another town or station."
}

test "whatever the pointer finds out by resting on a place, the focus does too" {
  set_time_limit(15m)
  tab = open_game()
  tab.click("Pause")
  tab.click("Highfell–Elk Ford")
  tab.press_in("Highfell", "enter")
  by_keyboard = Place.all.map(place => {
    tab.focus(place.title)
    (caption(tab), readings(tab))
  })

  for site, place in Place.all {
    move_mouse(tab, place.at())
    expect by_keyboard[site] == (caption(tab), readings(tab))
  }
}

test "of two bypasses, the one that's chosen is switched off and reeled in" {
  set_time_limit(15m)
  tab = open_game()
  for place in ["Raven Pass", "Ensom", "Ensom", "Havnby"] { tab.press_in(place, "enter") }
  tab.click("Raven Pass–Ensom bypass")
  tab.click("Switch off")
  expect tab.texts("Raven Pass–Ensom bypass") == ["off"]
  tab.click("Raven Pass–Ensom bypass")
  tab.click("Reel in")
  expect tab.is_visible("Ensom–Havnby bypass") and not tab.is_visible("Raven Pass–Ensom bypass")
  expect tab.texts(css(".cable")) == ["71 of 100 km"] and not readings(tab).0.has("off")
}

test "a chosen bypass that the engineer reels in isn't chosen when it's strung again" {
  set_time_limit(15m)
  tab = open_game()
  for place in ["Ensom", "Havnby"] { tab.press_in(place, "enter") }
  tab.click("Ensom–Havnby bypass")
  tab.click("Let her play")
  wait(6s)
  expect tab.texts(css(".cable")) == ["100 of 100 km"]
  for place in ["Ensom", "Havnby"] { tab.press_in(place, "enter") }
  expect tab.is_visible("Ensom–Havnby bypass") and has_empty_hand(tab)
}

test "a hot bypass's refusals are forecast and then given, and the help explains them" {
  set_time_limit(15m)
  tab = open_game()
  for place in ["Highfell", "Elk Ford"] { tab.press_in(place, "enter") }
  switch_off(tab, "Highfell–Elk Ford")
  wait(5s)
  tab.click("Pause")

  bypass = "Highfell–Elk Ford bypass"
  too_hot = "{bypass} is too hot to reel in. It has to cool first."
  tab.click(bypass)
  if each(true, false) { tab.hover("Reel in") } else { tab.focus("Reel in") }
  expect caption(tab) == too_hot
  tab.click("Reel in")
  expect tab.has_text(css(".toast"), too_hot) and tab.texts(css(".cable")) == ["68 of 100 km"]

  tab.click(bypass)
  expect caption(tab).ends_with("{bypass} is hot, so it must then stay off for 4 seconds.")
  tab.click("Switch off")
  tab.click(bypass)
  not_yet = "{bypass} is too hot to switch on. It will be cold in 4 seconds."
  expect caption(tab) == not_yet
  tab.click("Switch on")
  expect tab.has_text(css(".toast"), not_yet) and tab.texts(bypass) == ["off"]

  tab.click("Help")
  expect tab.has_text(role(:dialog), "Let a hot line cool.")
}
