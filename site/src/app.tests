import test_tabs { becomes_true, css, open_tab, wait }
import ./game/line_numbers { highfell_to_elk_ford }
import ./game/map { Place }
import ./map_play { click_map }
import ./page_play {
  begin_shift, caption, is_within, laptop, open_game, phone, shortest_phone, small_window,
  switch_off,
}
import ./picture_play { colors_of_line, is_from_dam, look }

with test_tabs

test "the first shift in README.md plays as it says" {
  set_time_limit(15m)
  tab = open_game(each(laptop, phone))
  begin_shift(tab, "Share the load")
  tab.click(css(".job", showing: "Raven Pass–Havnby"))
  expect caption(tab) == "If you switch off Raven Pass–Havnby, Elk Ford–Havnby will be at 104%."
  tab.type("Gas", "100")
  tab.type("Wood", "70")
  expect caption(tab) == "If you switch off Raven Pass–Havnby, every line will hold."

  for button in ["Switch off", "Start"] { tab.click(button) }
  wait(16s)
  expect caption(tab) == "Raven Pass–Havnby is sound, and can be switched back on."

  // A new player may take until nearly the deadline.
  wait(23s)
  expect tab.texts(css(".clock")) == ["Day 1, 20:50"] and tab.texts("Raven Pass–Havnby") == ["off"]
  for button in ["Raven Pass–Havnby", "Switch on"] { tab.click(button) }
  wait(400ms)
  expect tab.texts(css(".result h2")) == ["Shift won"] and tab.count(css(".result .earned")) == 3
}

// The clock.

// The proofs count ticks, so this is what makes their three seconds real ones.
test "an hour takes ten seconds, whatever the frame rate" {
  set_time_limit(15m)
  tab = open_game()
  tab.set_frame_rate(each(4, 12))
  wait(9s)
  expect tab.texts(css(".clock")) == ["Day 1, 16:50"]
  wait(1s)
  expect tab.texts(css(".clock")) == ["Day 1, 17:00"]
}

test "the help holds the clock, and in free play another line wears out soon after a repair" {
  set_time_limit(15m)
  tab = open_game(laptop)
  switch_off(tab, "Elk Ford–Birkelund")
  tab.click("Help")
  wait(5s)
  expect tab.texts(css(".clock")) == ["Day 1, 16:00"]

  tab.click("Back to the grid")
  wait(14s)
  expect tab.texts(css(".job")) == ["None for now."]
  wait(4s)
  expect tab.is_visible("Raven Pass–Havnby is wearing out.")
  expect tab.texts(css(".job > *")) == ["Raven Pass–Havnby", "bears 70 MW"]
}

// A GPU that's missing or lost.

test "a browser with no GPU is told so" {
  expect open_tab("/").is_visible("This page needs a browser with WebGPU.")
}

const waiting_for_gpu = "Waiting for the graphics to come back. Your game is paused."

test "a lost GPU isn't blamed on the browser, and the game goes on from where it stopped" {
  set_time_limit(15m)
  tab = open_game()
  for place in ["Ensom", "Havnby"] { tab.press_in(place, "enter") }
  wait(2s)
  expect tab.texts(css(".clock")) == ["Day 1, 16:10"]

  tab.lose_gpu(8s)
  wait(4s)
  expect tab.texts(css(".no-gpu")) == [waiting_for_gpu]
  expect becomes_true(7s, () => tab.is_visible(css(".clock")))
  expect tab.texts(css(".clock, .cable, .no-gpu")) == ["Day 1, 16:10", "71 of 100 km"]
  wait(2s)
  expect tab.texts(css(".clock")) == ["Day 1, 16:20"]
}

test "however long and often the GPU is away, the player can read why, and no tick passes" {
  set_time_limit(15m)
  device = each(shortest_phone, small_window)
  tab = open_game(device)
  for away in [0s, 3s, 30s] {
    // The crowns change at almost every tick.
    before = tab.texts(css("aside"))
    tab.lose_gpu(away)
    while not tab.is_visible(css("aside")) {
      expect tab.texts(css(".no-gpu")) == [waiting_for_gpu]
      expect is_within(tab.bounding_box(css(".no-gpu")), device.box())
      wait(200ms)
    }

    expect tab.texts(css("aside, .no-gpu")) == before
    wait(1s)
    expect tab.texts(css("aside")) != before
  }
}

test "two taps string a bypass, which is still there when a lost GPU comes back" {
  set_time_limit(15m)
  tab = open_game()
  click_map(tab, Place.ensom.at())
  click_map(tab, Place.havnby.at())
  tab.lose_gpu(1s)
  wait(3s)
  look(tab)
  expect tab.texts(css(".cable")) == ["71 of 100 km"]
  expect colors_of_line(tab, highfell_to_elk_ford).any(is_from_dam)
}
