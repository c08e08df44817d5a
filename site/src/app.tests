import test_tabs { becomes_true, css, wait }
import ./game/line_numbers { highfell_to_elk_ford }
import ./game/map { Place }
import ./map_play { click_map }
import ./page_play { is_within, laptop, open_game, shortest_phone, small_window, switch_off }
import ./picture_play { colors_of_line, is_from_dam, look }

with test_tabs

test "a browser with no GPU is told so" {
  expect test_tabs.open_tab("/").is_visible("This page needs a browser with WebGPU.")
}

// The proofs count ticks, so this is what makes their three seconds real ones.
test "an hour takes ten seconds, whatever the frame rate" {
  set_time_limit(15m)
  tab = open_game()
  tab.set_frame_rate(each(4, 12))
  wait(9s)
  expect tab.texts(css(".clock")) == ["Day 1, 16:50"]
  wait(1s)
  expect tab.texts(css(".clock")) == ["Day 1, 17:00"]
}

test "a pause stops the clock, and a lever still shifts generation away from the dam" {
  set_time_limit(15m)
  tab = open_game()
  tab.click("Pause")
  wait(3s)
  expect tab.texts(css(".clock")) == ["Day 1, 16:00"]
  expect tab.texts(css(".megawatts")) == ["260 MW", "92 MW", "60 MW", "40 MW"]
  tab.type("Gas", "100")
  expect tab.texts(css(".megawatts")) == ["220 MW", "92 MW", "100 MW", "40 MW"]
  expect tab.texts(css(".island")) == ["Highfell and 12 more 452 = 452 MW"]
}

test "the desk has a row for each island as the grid breaks up, even one that's dark" {
  set_time_limit(15m)
  tab = open_game()
  tab.click("Pause")
  for line in ["Raven Pass–Norwick", "Gannet Head–Skarvik", "Norwick–Ensom"] {
    tab.click(line)
    tab.click("Switch off")
  }

  // Of the 452 MW that the towns want, Norwick has 12 + 10 + 9 + 12, and Ensom 10 + 9.
  expect tab.texts(css(".island"))
    == ["Highfell and 9 more 390 = 390 MW", "Gannet Head and 1 more 43 = 43 MW", "Ensom 0 = 0 MW"]

  tab.click("Raven Pass–Norwick")
  tab.click("Switch on")
  expect tab.texts(css(".island")) == ["Highfell and 11 more 433 = 433 MW", "Ensom 0 = 0 MW"]
}

test "a bypass that trips isn't announced as the permanent line beside it" {
  set_time_limit(15m)
  tab = open_game()
  for line in ["Highfell–Raven Pass", "Highfell–Elk Ford", "Highfell–Ostdal"] {
    tab.click(line)
    tab.click("Switch off")
  }

  for place in ["Highfell", "Elk Ford"] { tab.press_in(place, "enter") }
  wait(4s)
  expect tab.is_visible("Highfell–Elk Ford bypass has tripped.")
}

test "the engineer gives a hint, and makes the move herself once she's on duty" {
  set_time_limit(15m)
  tab = open_game()
  tab.click("Ask for a hint")
  wait(2s)
  expect tab.texts(css(".speech")) == ["I'd switch off Elk Ford–Birkelund."]
  expect tab.texts("Elk Ford–Birkelund") != ["off"]
  tab.click("Let her play")
  wait(2s)
  expect tab.texts("Elk Ford–Birkelund") == ["off"]
}

test "two taps string a bypass, which is still there when a lost GPU comes back" {
  set_time_limit(15m)
  tab = open_game()
  click_map(tab, Place.ensom.at())
  click_map(tab, Place.havnby.at())
  tab.lose_gpu(1s)
  wait(3s)
  look(tab)
  expect tab.texts(css(".cable")) == ["71 of 100 km"]
  expect colors_of_line(tab, highfell_to_elk_ford).any(is_from_dam)
}

test "a hint gives way to the greeting once its move would overload a line" {
  set_time_limit(15m)
  tab = open_game()
  tab.type("Gas", "30")
  tab.click("Ask for a hint")
  wait(11s)
  expect tab.texts(css(".speech")) == ["I'd switch off Elk Ford–Birkelund."]
  wait(1s)
  expect tab.texts(css(".speech")) == ["I'm here if you need me."]
}

const waiting_for_gpu = "Waiting for the graphics to come back. Your game is paused."

test "a lost GPU isn't blamed on the browser, and the game goes on from where it stopped" {
  set_time_limit(15m)
  tab = open_game()
  for place in ["Ensom", "Havnby"] { tab.press_in(place, "enter") }
  wait(2s)
  expect tab.texts(css(".clock")) == ["Day 1, 16:10"]

  tab.lose_gpu(8s)
  wait(4s)
  expect tab.texts(css(".no-gpu")) == [waiting_for_gpu]
  expect becomes_true(7s, () => tab.is_visible(css(".clock")))
  expect tab.texts(css(".clock, .cable, .no-gpu")) == ["Day 1, 16:10", "71 of 100 km"]
  wait(2s)
  expect tab.texts(css(".clock")) == ["Day 1, 16:20"]
}

test "however long and often the GPU is away, the player can read why, and no tick passes" {
  set_time_limit(15m)
  device = each(shortest_phone, small_window)
  tab = open_game(device)
  for away in [0s, 3s, 30s] {
    // The crowns change at almost every tick.
    before = tab.texts(css("aside"))
    tab.lose_gpu(away)
    while not tab.is_visible(css("aside")) {
      expect tab.texts(css(".no-gpu")) == [waiting_for_gpu]
      expect is_within(tab.bounding_box(css(".no-gpu")), device.box())
      wait(200ms)
    }

    expect tab.texts(css("aside, .no-gpu")) == before
    wait(1s)
    expect tab.texts(css("aside")) != before
  }
}

test "each trip of a cascade is announced, clear of the desk, the caption and the labels" {
  set_time_limit(15m)
  tab = open_game(laptop)
  switch_off(tab, "Highfell–Elk Ford")

  var announced = Set<Text>()
  for _ in 0..70 {
    wait(200ms)
    if not tab.is_visible(css(".toast")) { continue }
    for text in tab.texts(css(".toast")) { announced.add(text.cut_text(" has tripped.").0) }
    others = tab.bounding_boxes(css("aside, .caption, .reading"))
    for toast in tab.bounding_boxes(css(".toast")) {
      expect is_within(toast, laptop.box())
      expect not others.any(other => other.overlaps(toast))
    }
  }

  tripped = map.lines.map(map.name_of).filter(name => tab.texts(name) == ["tripped"])
  expect announced == Set.of(tripped) and tripped.size == 8
}

test "a lever shows its setting too, whenever its station gives less or more than that" {
  set_time_limit(15m)
  tab = open_game(laptop)
  tab.click("Pause")
  expect tab.texts(css(".figures")) == ["260 MW", "gives 92 MW set to 130 MW", "60 MW", "40 MW"]

  // The lever mustn't move under the player's hand as the words come and go.
  lever = tab.bounding_box("Wind")
  tab.type("Wind", "90")
  expect tab.texts(css(".plant-wind .figures")) == ["90 MW"] and tab.bounding_box("Wind") == lever

  // Skarvik's six districts want 8 + 11 + 10 + 12 + 11 + 9, and now have only the gas.
  for line in ["Seal Point–Sundby", "Skarvik–Havnby", "Gannet Head–Skarvik"] {
    switch_off(tab, line)
  }

  tab.type("Gas", "20")
  expect tab.texts(css(".plant-gas .figures")) == ["gives 61 MW set to 20 MW"]
}
