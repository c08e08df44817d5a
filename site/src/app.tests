import shading { vec2 }
import test_tabs { BrowserTab, becomes_true, css, role, wait }
import ./controls/labels
import ./game/line_numbers { highfell_to_elk_ford }
import ./game/map { Place }
import ./game/orders { free_play }
import ./map_play { click_map, move_mouse, ruler_of }
import ./page_play { Screen, has_empty_hand, is_within, laptop, open_game, phone, phone_on_its_side, readings, shortest_phone, small_window, switch_off }
import ./picture_play { colors_of_line, is_from_dam, look }

with test_tabs

test "a browser with no GPU is told so" {
  expect test_tabs.open_tab("/").is_visible("This page needs a browser with WebGPU.")
}

// The proofs count ticks, so this is what makes their three seconds real ones.
test "an hour takes ten seconds, whatever the frame rate" {
  set_time_limit(15m)
  tab = open_game()
  tab.set_frame_rate(each(4, 12))
  wait(9s)
  expect tab.texts(css(".clock")) == ["Day 1, 16:50"]
  wait(1s)
  expect tab.texts(css(".clock")) == ["Day 1, 17:00"]
}

test "a pause stops the clock, and a lever still shifts generation away from the dam" {
  set_time_limit(15m)
  tab = open_game()
  tab.click("Pause")
  wait(3s)
  expect tab.texts(css(".clock")) == ["Day 1, 16:00"]
  expect tab.texts(css(".megawatts")) == ["260 MW", "92 MW", "60 MW", "40 MW"]
  tab.type("Gas", "100")
  expect tab.texts(css(".megawatts")) == ["220 MW", "92 MW", "100 MW", "40 MW"]
  expect tab.texts(css(".island")) == ["Highfell and 12 more 452 = 452 MW"]
}

test "the desk has a row for each island as the grid breaks up, even one that's dark" {
  set_time_limit(15m)
  tab = open_game()
  tab.click("Pause")
  for line in ["Raven Pass–Norwick", "Gannet Head–Skarvik", "Norwick–Ensom"] {
    tab.click(line)
    tab.click("Switch off")
  }

  // Of the 452 MW that the towns want, Norwick has 12 + 10 + 9 + 12, and Ensom 10 + 9.
  expect tab.texts(css(".island"))
    == ["Highfell and 9 more 390 = 390 MW", "Gannet Head and 1 more 43 = 43 MW", "Ensom 0 = 0 MW"]

  tab.click("Raven Pass–Norwick")
  tab.click("Switch on")
  expect tab.texts(css(".island")) == ["Highfell and 11 more 433 = 433 MW", "Ensom 0 = 0 MW"]
}

test "a bypass that trips isn't announced as the permanent line beside it" {
  set_time_limit(15m)
  tab = open_game()
  for line in ["Highfell–Raven Pass", "Highfell–Elk Ford", "Highfell–Ostdal"] {
    tab.click(line)
    tab.click("Switch off")
  }

  for place in ["Highfell", "Elk Ford"] { tab.press_in(place, "enter") }
  wait(4s)
  expect tab.is_visible("Highfell–Elk Ford bypass has tripped.")
}

test "every label's forecast comes true, for a switch either way and for one with a bypass" {
  set_time_limit(15m)
  tab = open_game()
  tab.click("Pause")
  for button in ["Switch off", "Switch on"] {
    tab.click("Highfell–Elk Ford")
    (before, foretold) = readings(tab)
    tab.click(button)
    expect readings(tab) == (foretold, foretold) and foretold != before
  }

  tab.click("Highfell–Elk Ford")
  (_, without_bypass) = readings(tab)
  click_map(tab, Place.raven_pass.at())
  move_mouse(tab, Place.havnby.at())
  (_, with_bypass) = readings(tab)
  click_map(tab, Place.havnby.at())
  tab.click("Switch off")
  expect readings(tab).0[..map.lines.size] == with_bypass and with_bypass != without_bypass
}

test "the engineer gives a hint, and makes the move herself once she's on duty" {
  set_time_limit(15m)
  tab = open_game()
  tab.click("Ask for a hint")
  wait(2s)
  expect tab.texts(css(".speech")) == ["I'd switch off Elk Ford–Birkelund."]
  expect tab.texts("Elk Ford–Birkelund") != ["off"]
  tab.click("Let her play")
  wait(2s)
  expect tab.texts("Elk Ford–Birkelund") == ["off"]
}

test "two taps string a bypass, which is still there when a lost GPU comes back" {
  set_time_limit(15m)
  tab = open_game()
  click_map(tab, Place.ensom.at())
  click_map(tab, Place.havnby.at())
  tab.lose_gpu(1s)
  wait(3s)
  look(tab)
  expect tab.texts(css(".cable")) == ["71 of 100 km"]
  expect colors_of_line(tab, highfell_to_elk_ford).any(is_from_dam)
}

test "a phone shows the first job, and only the map scrolls sideways" {
  set_time_limit(15m)
  tab = open_game(shortest_phone)
  expect 0.0 < tab.bounding_box(css(".worn")).x < 340.0
  expect not tab.overflows_horizontally(css("html"))
}

test "labels lie over the things that they name, in a wide window and in a tall one" {
  set_time_limit(15m)
  tab = open_game(Screen { width: each(900, 1400), height: 600 })
  for (label, point) in [("Elk Ford–Birkelund", vec2(96, 64)), ("Sundby", vec2(55, 91))] {
    (box, (left, top)) = (tab.bounding_box(label), ruler_of(tab).pixel_of(point))
    expect (box.x + box.width / 2.0 - left).abs() < 3.0 and (box.y - top).abs() < 3.0
  }
}

test "on a phone, a bypass along the south shore can be reeled in" {
  set_time_limit(15m)
  tab = open_game(shortest_phone)
  click_map(tab, Place.birkelund.at())
  click_map(tab, Place.timberly.at())
  tab.tap("Birkelund–Timberly bypass")
  expect is_within(tab.bounding_box("Reel in"), tab.bounding_box(css(".stage")))
  tab.tap("Reel in")
  expect tab.texts(css(".cable")) == ["100 of 100 km"]
}

fn expect_buttons_in_view(tab: BrowserTab) {
  (stage, bar) = (tab.bounding_box(css(".stage")), tab.bounding_box(css(".caption")))
  for button in tab.bounding_boxes(css(".chosen button")) {
    expect is_within(button, stage) and not button.overlaps(bar)
  }

  buttons = tab.bounding_box(css(".orders"))
  expect not tab.bounding_boxes(css(".reading")).any(label => label.overlaps(buttons))
}

test "the buttons of every line and of every possible bypass are in full view, and cover no label" {
  set_time_limit(60m)
  tab = open_game(each(shortest_phone, small_window))
  for line in map.lines {
    tab.press_in(map.name_of(line), "enter")
    expect_buttons_in_view(tab)
  }

  for from in Place.all {
    for to in Place.all {
      if from == to or map.distance(from, to) > free_play.cable { continue }
      tab.press_in(from.title, "enter")
      tab.press_in(to.title, "enter")
      tab.press_in("{from.title}–{to.title} bypass", "enter")
      expect_buttons_in_view(tab)
      tab.press_in("Reel in", "enter")
    }
  }
}

test "whatever the pointer finds out from a tooltip, the Tab key does too" {
  set_time_limit(15m)
  tab = open_game()
  var tips = Set<Text>()
  while not tab.is_focused("Let her play") {
    tab.press("tab")
    wait(400ms)
    for tip in tab.texts(role(:tooltip)) { tips.add(tip) }
  }

  expect tips.size == tab.count(css("[data-tip]")) > map.lines.size
}

test "a bypass's label doesn't hide the forecast for the line beside it" {
  set_time_limit(15m)
  tab = open_game(each(shortest_phone, Screen { width: 900, height: 600 }))
  for place in ["Havnby", "Raven Pass"] { tab.press_in(place, "enter") }
  tab.press_in("Highfell–Elk Ford", "enter")
  expect not tab.bounding_box("Havnby–Raven Pass bypass")
    .overlaps(tab.bounding_box("Raven Pass–Havnby"))
}

test "a hint gives way to the greeting once its move would overload a line" {
  set_time_limit(15m)
  tab = open_game()
  tab.type("Gas", "30")
  tab.click("Ask for a hint")
  wait(11s)
  expect tab.texts(css(".speech")) == ["I'd switch off Elk Ford–Birkelund."]
  wait(1s)
  expect tab.texts(css(".speech")) == ["I'm here if you need me."]
}

const waiting_for_gpu = "Waiting for the graphics to come back. Your game is paused."

test "a lost GPU isn't blamed on the browser, and the game goes on from where it stopped" {
  set_time_limit(15m)
  tab = open_game()
  for place in ["Ensom", "Havnby"] { tab.press_in(place, "enter") }
  wait(2s)
  expect tab.texts(css(".clock")) == ["Day 1, 16:10"]

  tab.lose_gpu(8s)
  wait(4s)
  expect tab.texts(css(".no-gpu")) == [waiting_for_gpu]
  expect becomes_true(7s, () => tab.is_visible(css(".clock")))
  expect tab.texts(css(".clock, .cable, .no-gpu")) == ["Day 1, 16:10", "71 of 100 km"]
  wait(2s)
  expect tab.texts(css(".clock")) == ["Day 1, 16:20"]
}

test "however long and often the GPU is away, the player can read why, and no tick passes" {
  set_time_limit(15m)
  device = each(shortest_phone, small_window)
  tab = open_game(device)
  for away in [0s, 3s, 30s] {
    // The crowns change at almost every tick.
    before = tab.texts(css("aside"))
    tab.lose_gpu(away)
    while not tab.is_visible(css("aside")) {
      expect tab.texts(css(".no-gpu")) == [waiting_for_gpu]
      expect is_within(tab.bounding_box(css(".no-gpu")), device.box())
      wait(200ms)
    }

    expect tab.texts(css("aside, .no-gpu")) == before
    wait(1s)
    expect tab.texts(css("aside")) != before
  }
}

test "a line's button doesn't hide the forecast for its own bypass" {
  set_time_limit(15m)
  tab = open_game(laptop)
  (from, to) = each(
    ("Highfell", "Ostdal"),
    ("Gannet Head", "Skarvik"),
    ("Gannet Head", "Norwick"),
    ("Norwick", "Ensom"),
  )
  for place in [from, to] { tab.press_in(place, "enter") }
  tab.click("{from}–{to}")
  expect_buttons_in_view(tab)
  button = tab.bounding_box("Switch off")
  expect not tab.bounding_boxes(css(".reading")).any(label => label.overlaps(button))
}

test "labels and buttons are no larger than the room that's left for them" {
  set_time_limit(15m)
  device =
    each(phone, Screen { width: 900, height: 600 }, laptop, Screen { width: 1920, height: 1080 })
  tab = open_game(device)
  for line in ["Highfell–Raven Pass", "Elk Ford–Havnby"] { switch_off(tab, line) }
  tab.press_in("Highfell–Ostdal", "enter")

  // This label has a wrench and two figures of three digits. Two more would add a seventh.
  expect tab.texts(css(".worn")).map(text => text.char_count()) == [11]
  label = tab.bounding_box(css(".worn"))
  room = labels.widest_label(F32(ruler_of(tab).pixels_per_km))
  expect label.width * 8.0 / 7.0 <= room.x and label.height <= room.y

  button = tab.bounding_box("Switch off")
  expect (button.width, button.height) == (84.0, if device.has_touch { 36.0 } else { 26.0 })
}

test "each trip of a cascade is announced, clear of the desk, the caption and the labels" {
  set_time_limit(15m)
  tab = open_game(laptop)
  switch_off(tab, "Highfell–Elk Ford")

  var announced = Set<Text>()
  for _ in 0..70 {
    wait(200ms)
    if not tab.is_visible(css(".toast")) { continue }
    for text in tab.texts(css(".toast")) { announced.add(text.cut_text(" has tripped.").0) }
    others = tab.bounding_boxes(css("aside, .caption, .reading"))
    for toast in tab.bounding_boxes(css(".toast")) {
      expect is_within(toast, laptop.box())
      expect not others.any(other => other.overlaps(toast))
    }
  }

  tripped = map.lines.map(map.name_of).filter(name => tab.texts(name) == ["tripped"])
  expect announced == Set.of(tripped) and tripped.size == 8
}

test "a lever shows its setting too, whenever its station gives less or more than that" {
  set_time_limit(15m)
  tab = open_game(laptop)
  tab.click("Pause")
  expect tab.texts(css(".figures")) == ["260 MW", "gives 92 MW set to 130 MW", "60 MW", "40 MW"]

  // The lever mustn't move under the player's hand as the words come and go.
  lever = tab.bounding_box("Wind")
  tab.type("Wind", "90")
  expect tab.texts(css(".plant-wind .figures")) == ["90 MW"] and tab.bounding_box("Wind") == lever

  // Skarvik's six districts want 8 + 11 + 10 + 12 + 11 + 9, and now have only the gas.
  for line in ["Seal Point–Sundby", "Skarvik–Havnby", "Gannet Head–Skarvik"] {
    switch_off(tab, line)
  }

  tab.type("Gas", "20")
  expect tab.texts(css(".plant-gas .figures")) == ["gives 61 MW set to 20 MW"]
}

fn pause_in_cascade(tab: BrowserTab, after: Duration) {
  switch_off(tab, "Highfell–Elk Ford")
  wait(after)
  tab.press("p")
  wait(400ms)
}

test "on a phone, a marker brings a hidden overload into view, and gives no order" {
  set_time_limit(15m)
  tab = open_game(phone)
  expect not tab.is_visible(css(".marker"))
  pause_in_cascade(tab, 14s)

  expect not tab.bounding_box("Seal Point–Skarvik").overlaps(phone.box())
  expect tab.texts(css(".marker")) == ["107%"]
  marker = tab.bounding_box("Show Seal Point–Skarvik")
  expect marker.x < 10.0 and is_within(marker, tab.bounding_box(css(".window")))

  before = (readings(tab), tab.texts(css("aside")))
  tab.tap("Show Seal Point–Skarvik")
  wait(400ms)
  expect is_within(tab.bounding_box("Seal Point–Skarvik"), phone.box())
  expect (readings(tab), tab.texts(css("aside"))) == before and has_empty_hand(tab)

  // That has hidden the tripped lines in the east.
  expect tab.texts(css(".marker")) == ["tripped"] and tab.bounding_box(css(".marker")).x > 280.0
  tab.tap("Show Highfell–Ostdal")
  expect is_within(tab.bounding_box("Highfell–Ostdal"), phone.box())
}

test "of the lines that are hidden on one side, the marker is for the most overloaded" {
  set_time_limit(15m)
  tab = open_game(phone)
  pause_in_cascade(tab, 8s)

  // Raven Pass–Norwick has tripped, and comes before both of these on the map's list.
  for (line, load) in [("Havnby–Sundby", "274%"), ("Seal Point–Sundby", "240%")] {
    expect tab.texts(css(".at-left")) == [load]
    tab.tap("Show {line}")
    wait(400ms)
    expect is_within(tab.bounding_box(line), phone.box())
  }
}

test "a phone on its side gets markers below and above, and a whole map gets none" {
  set_time_limit(15m)
  tab = open_game(Screen { ..phone_on_its_side, has_touch: false })
  pause_in_cascade(tab, 8s)
  for (side, line) in [(".at-bottom", "Seal Point–Sundby"), (".at-top", "Raven Pass–Norwick")] {
    expect tab.name_of(css(side)) == "Show {line}" and tab.count(css(".marker")) == 1
    tab.click(css(side))
    wait(400ms)
    expect is_within(tab.bounding_box(line), phone_on_its_side.box())
  }

  tab.resize(laptop.width, laptop.height)
  wait(400ms)
  expect not tab.is_visible(css(".marker"))
}
