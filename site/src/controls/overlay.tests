import shading { vec2 }
import test_tabs { BrowserTab, css }
import ../game/orders { free_play }
import ../map_play { click_map, move_mouse, ruler_of }
import ../page_play {
  Screen, is_within, laptop, open_game, phone, readings, shortest_phone, small_window, switch_off,
}

with test_tabs

test "labels lie over the things that they name, in a wide window and in a tall one" {
  set_time_limit(15m)
  tab = open_game(Screen { width: each(900, 1400), height: 600 })
  for (label, point) in [("Elk Ford–Birkelund", vec2(96, 64)), ("Sundby", vec2(55, 91))] {
    (box, (left, top)) = (tab.bounding_box(label), ruler_of(tab).pixel_of(point))
    expect (box.x + box.width / 2.0 - left).abs() < 3.0 and (box.y - top).abs() < 3.0
  }
}

test "every label's forecast comes true, for a switch either way and for one with a bypass" {
  set_time_limit(15m)
  tab = open_game()
  tab.click("Pause")
  for button in ["Switch off", "Switch on"] {
    tab.click("Highfell–Elk Ford")
    (before, foretold) = readings(tab)
    tab.click(button)
    expect readings(tab) == (foretold, foretold) and foretold != before
  }

  tab.click("Highfell–Elk Ford")
  (_, without_bypass) = readings(tab)
  click_map(tab, Place.raven_pass.at())
  move_mouse(tab, Place.havnby.at())
  (_, with_bypass) = readings(tab)
  click_map(tab, Place.havnby.at())
  tab.click("Switch off")
  expect readings(tab).0[..map.lines.size] == with_bypass and with_bypass != without_bypass
}

test "a bypass's label doesn't hide the forecast for the line beside it" {
  set_time_limit(15m)
  tab = open_game(each(shortest_phone, Screen { width: 900, height: 600 }))
  for place in ["Havnby", "Raven Pass"] { tab.press_in(place, "enter") }
  tab.press_in("Highfell–Elk Ford", "enter")
  expect not tab.bounding_box("Havnby–Raven Pass bypass")
    .overlaps(tab.bounding_box("Raven Pass–Havnby"))
}

test "labels and buttons are no larger than the room that's left for them" {
  set_time_limit(15m)
  device =
    each(phone, Screen { width: 900, height: 600 }, laptop, Screen { width: 1920, height: 1080 })
  tab = open_game(device)
  for line in ["Highfell–Raven Pass", "Elk Ford–Havnby"] { switch_off(tab, line) }
  tab.press_in("Highfell–Ostdal", "enter")

  // This label has a wrench and two figures of three digits. Two more would add a seventh.
  expect tab.texts(css(".worn")).map(text => text.char_count()) == [11]
  label = tab.bounding_box(css(".worn"))
  room = labels.widest_label(F32(ruler_of(tab).pixels_per_km))
  expect label.width * 8.0 / 7.0 <= room.x and label.height <= room.y

  button = tab.bounding_box("Switch off")
  expect (button.width, button.height) == (84.0, if device.has_touch { 36.0 } else { 26.0 })
}

fn expect_buttons_in_view(tab: BrowserTab) {
  (stage, bar) = (tab.bounding_box(css(".stage")), tab.bounding_box(css(".caption")))
  for button in tab.bounding_boxes(css(".chosen button")) {
    expect is_within(button, stage) and not button.overlaps(bar)
  }

  buttons = tab.bounding_box(css(".orders"))
  expect not tab.bounding_boxes(css(".reading")).any(label => label.overlaps(buttons))
}

test "the buttons of every line and of every possible bypass are in full view, and cover no label" {
  set_time_limit(60m)
  tab = open_game(each(shortest_phone, small_window))
  for line in map.lines {
    tab.press_in(map.name_of(line), "enter")
    expect_buttons_in_view(tab)
  }

  for from in Place.all {
    for to in Place.all {
      if from == to or map.distance(from, to) > free_play.cable { continue }
      tab.press_in(from.title, "enter")
      tab.press_in(to.title, "enter")
      tab.press_in("{from.title}–{to.title} bypass", "enter")
      expect_buttons_in_view(tab)
      tab.press_in("Reel in", "enter")
    }
  }
}

test "a line's button doesn't hide the forecast for its own bypass" {
  set_time_limit(15m)
  tab = open_game(laptop)
  (from, to) = each(
    ("Highfell", "Ostdal"),
    ("Gannet Head", "Skarvik"),
    ("Gannet Head", "Norwick"),
    ("Norwick", "Ensom"),
  )
  for place in [from, to] { tab.press_in(place, "enter") }
  tab.click("{from}–{to}")
  expect_buttons_in_view(tab)
  button = tab.bounding_box("Switch off")
  expect not tab.bounding_boxes(css(".reading")).any(label => label.overlaps(button))
}

test "on a phone, a bypass along the south shore can be reeled in" {
  set_time_limit(15m)
  tab = open_game(shortest_phone)
  click_map(tab, Place.birkelund.at())
  click_map(tab, Place.timberly.at())
  tab.tap("Birkelund–Timberly bypass")
  expect is_within(tab.bounding_box("Reel in"), tab.bounding_box(css(".stage")))
  tab.tap("Reel in")
  expect tab.texts(css(".cable")) == ["100 of 100 km"]
}
