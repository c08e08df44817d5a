import test_tabs { css, wait }
import ./game/map
import ./page_play {
  begin_shift, is_within, laptop, open_game, phone, start_cascade, switch_off, wait_for_tick,
}

with test_tabs

// Ingrid.

test "the engineer gives a hint, and makes the move herself once she's on duty" {
  set_time_limit(15m)
  tab = open_game()
  tab.click("Ask for a hint")
  wait(2s)
  expect tab.texts(css(".speech")) == ["I'd switch off Elk Ford–Birkelund."]
  expect tab.texts("Elk Ford–Birkelund") != ["off"]
  tab.click("Let her play")
  wait(2s)
  expect tab.texts("Elk Ford–Birkelund") == ["off"]
}

test "a hint gives way to the greeting once its move would overload a line" {
  set_time_limit(15m)
  tab = open_game()
  tab.type("Gas", "30")
  tab.click("Ask for a hint")
  wait(11s)
  expect tab.texts(css(".speech")) == ["I'd switch off Elk Ford–Birkelund."]
  wait(1s)
  expect tab.texts(css(".speech")) == ["I'm here if you need me."]
}

test "on duty, Ingrid makes a move every two seconds, and says what it is" {
  set_time_limit(15m)
  tab = open_game(laptop)
  begin_shift(tab, "Too much wind")
  for button in ["Let her play", "Start"] { tab.click(button) }
  for (tick, words, wind) in [
    (18, "I'm here if you need me.", "130"),
    (22, "Let's set wind to 60 MW.", "60"),
    (38, "Let's set wind to 60 MW.", "60"),
    (42, "Let's switch off Gannet Head–Skarvik.", "60"),
  ] {
    wait_for_tick(tab, tick)
    expect tab.texts(css(".speech")) == [words] and tab.value("Wind") == wind
  }
}

// The toasts.

test "a bypass that trips isn't announced as the permanent line beside it" {
  set_time_limit(15m)
  tab = open_game()
  for line in ["Highfell–Raven Pass", "Highfell–Elk Ford", "Highfell–Ostdal"] {
    tab.click(line)
    tab.click("Switch off")
  }

  for place in ["Highfell", "Elk Ford"] { tab.press_in(place, "enter") }
  wait(4s)
  expect tab.is_visible("Highfell–Elk Ford bypass has tripped.")
}

test "each trip of a cascade is announced, clear of the desk, the caption and the labels" {
  set_time_limit(15m)
  tab = open_game(laptop)
  switch_off(tab, "Highfell–Elk Ford")

  var announced = Set<Text>()
  for _ in 0..70 {
    wait(200ms)
    if not tab.is_visible(css(".toast")) { continue }
    for text in tab.texts(css(".toast")) { announced.add(text.cut_text(" has tripped.").0) }
    others = tab.bounding_boxes(css("aside, .caption, .reading"))
    for toast in tab.bounding_boxes(css(".toast")) {
      expect is_within(toast, laptop.box())
      expect not others.any(other => other.overlaps(toast))
    }
  }

  tripped = map.lines.map(map.name_of).filter(name => tab.texts(name) == ["tripped"])
  expect announced == Set.of(tripped) and tripped.size == 8
}

test "a phone shows only the newest toast, clear of the buttons, and the help hides any toast" {
  set_time_limit(15m)
  (screen, count) = each((phone, 1), (laptop, 3))
  tab = open_game(screen)
  start_cascade(tab)
  wait(6s)
  for button in ["Undo", "Pause", "Give up"] {
    box = tab.bounding_box(button)
    expect is_within(box, screen.box())
    expect not tab.bounding_boxes(css(".toast")).any(toast => toast.overlaps(box))
  }

  expect tab.texts(css(".toast")).size == count
  expect tab.texts(css(".toast"))[0] == "Raven Pass–Norwick has tripped. ×"

  tab.click("Help")
  expect not tab.is_visible(css(".toast"))
  tab.click("Back to the grid")
  expect tab.texts(css(".toast")).size == count
}
