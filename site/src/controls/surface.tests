import test_tabs { BrowserTab, css, wait }
import ../game/line_numbers { highfell_to_elk_ford }
import ../map_play { move_finger, move_mouse, put_finger, ruler_of }
import ../page_play {
  Screen, caption, has_empty_hand, open_game, phone, phone_on_its_side, shortest_phone,
  start_cascade, tap_window,
}
import ../scene/cable

with test_tabs

// `across` runs from 0 at the name's left end to 1 at its right.
fn point_at_name(tab: BrowserTab, place: Place, across: F64) {
  (name, surface) = (tab.bounding_box(place.title), tab.bounding_box(css(".surface")))
  tab.point_at(
    css(".surface"),
    name.x + name.width * across - surface.x,
    name.y + name.height / 2.0 - surface.y,
  )
}

test "a drag from the end of one name to the end of another strings a bypass" {
  set_time_limit(15m)
  tab = open_game()
  point_at_name(tab, :gannet_head, 0.9)
  tab.pointer_down()
  point_at_name(tab, :raven_pass, 0.1)
  tab.pointer_up()
  expect tab.texts(css(".cable")) == ["39 of 100 km"]
}

test "every name stands for its place, from one end to the other" {
  set_time_limit(15m)
  tab = open_game(Screen { width: each(900, 1400), height: 600 })
  for place in Place.all {
    for across in [0.05, 0.5, 0.95] {
      point_at_name(tab, place, across)
      tab.pointer_down()
      tab.pointer_up()
      expect caption(tab) == "Take the cable from {place.title} to another town or station."
      tab.press("escape")
    }
  }
}

test "a drag that Escape has called off doesn't choose the line where it ends" {
  set_time_limit(15m)
  tab = open_game()
  move_mouse(tab, Place.raven_pass.at())
  tab.pointer_down()
  move_mouse(tab, vec2(52, 33))
  tab.press("escape")
  tab.pointer_up()
  expect has_empty_hand(tab)
}

test "a pinch that starts on a town doesn't leave the cable in hand" {
  set_time_limit(15m)
  tab = open_game(shortest_phone)
  put_finger(tab, Place.elk_ford.at())
  expect not has_empty_hand(tab)
  put_finger(tab, vec2(112, 60), finger: 2)
  move_finger(tab, vec2(120, 76), finger: 2)
  for finger in [1, 2] { tab.finger_up(finger: finger) }
  expect has_empty_hand(tab)
}

type Interruption = escape | browser | second_finger | second_finger_stays

test "a press that's interrupted does nothing, wherever it starts and ends" {
  set_time_limit(15m)
  tab = open_game()

  // It starts on a town, a line or the snow, and ends on a town or a line.
  for start in [Place.raven_pass.at(), vec2(48.9, 21), vec2(62, 45)] {
    for end in [Place.elk_ford.at(), vec2(88, 17)] {
      for interruption in Interruption.all {
        put_finger(tab, start)
        move_finger(tab, end)
        match interruption {
          :escape => {
            tab.press("escape")
            tab.finger_up()
          }
          :browser => tab.cancel_touch()
          :second_finger | :second_finger_stays => {
            put_finger(tab, Place.havnby.at(), finger: 2)
            first = if interruption == :second_finger { 2 } else { 1 }
            for finger in [first, 3 - first] { tab.finger_up(finger: finger) }
          }
        }

        expect has_empty_hand(tab) and tab.texts(css(".cable")) == ["100 of 100 km"]
      }
    }
  }

  // The same drag still works when it's left alone.
  put_finger(tab, Place.raven_pass.at())
  move_finger(tab, Place.elk_ford.at())
  tab.finger_up()
  expect tab.is_visible("Raven Pass–Elk Ford bypass")
}

test "one tap on a wire shows its forecast, and it takes a second to switch it" {
  set_time_limit(15m)
  tab = open_game(phone)
  tab.press("p")
  tap_window(tab, 220.0, 132.0)
  expect tab.is_disabled("Undo") and tab.name_of(css(".chosen .reading")) == "Highfell–Elk Ford"
  expect caption(tab)
    .starts_with("If you switch off Highfell–Elk Ford, Raven Pass–Havnby will be at")
  tab.tap("Switch off")
  expect tab.texts("Highfell–Elk Ford") == ["off"]
}

// Where a point of a permanent line's wire is in the window, while it's cold.
fn on_wire(tab: BrowserTab, line: Size, along: F32) -> (F64, F64) {
  ruler_of(tab).pixel_of(cable.cables(map.lines)[line].point(along))
}

// A key opens the tooltip of a label that has the focus, and that could cover the next wire.
fn let_go(tab: BrowserTab) {
  for _ in 0..2 { tab.press("escape") }
}

test "one tap on a wire that's being mended doesn't cost the repair" {
  set_time_limit(15m)
  tab = open_game(phone)
  start_cascade(tab)
  wait(11s)
  tab.press("p")
  progress = tab.attribute(css(".job progress"), "value")
  expect progress is some(ticks) and ticks != "0"
  for step in 3..=8 {
    (x, y) = on_wire(tab, highfell_to_elk_ford, F32(step) / 10)
    tap_window(tab, x, y)
    expect tab.texts("Highfell–Elk Ford")[0].starts_with("off")
    expect tab.attribute(css(".job progress"), "value") == progress
    let_go(tab)
  }
}

// Undo is enabled by any order, so it tells whether there has been one.
test "a tap along any wire picks one thing and gives no order, whatever appears under the finger" {
  set_time_limit(30m)
  screen = each(phone, phone_on_its_side, Screen { width: 1180, height: 820, has_touch: true })
  tab = open_game(screen)
  tab.press("p")
  var taps = 0
  for id in 0..map.lines.size {
    for along in [F32(0.3), 0.42, 0.7] {
      // Choosing a line may scroll to its label.
      (x, y) = on_wire(tab, id, along)
      if not (0.0 < x < F64(screen.width) and 0.0 < y < F64(screen.height)) { continue }
      tap_window(tab, x, y)
      expect tab.is_disabled("Undo")
      expect tab.count(css(".map [aria-pressed=true]")) == 1
      let_go(tab)
      taps += 1
    }
  }

  expect taps >= 20
}
