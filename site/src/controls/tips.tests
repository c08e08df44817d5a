import test_tabs { css, role, wait }
import ../game/line_numbers { highfell_to_elk_ford }
import ../game/map
import ../game/shift_play { cascade, run_to }
import ../page_play { laptop, open_game, start_cascade }

with test_tabs

test "whatever the pointer finds out from a tooltip, the Tab key does too" {
  set_time_limit(15m)
  tab = open_game()
  var tips = Set<Text>()
  while not tab.is_focused("Let her play") {
    tab.press("tab")
    wait(400ms)
    for tip in tab.texts(role(:tooltip)) { tips.add(tip) }
  }

  expect tips.size == tab.count(css("[data-tip]")) > map.lines.size
}

test "a line's tooltip follows it through an overload and a trip, while the pointer rests" {
  set_time_limit(15m)
  tab = open_game(laptop)
  start_cascade(tab)
  tab.hover("Havnby–Sundby")
  for (time, megawatts) in [(1s, 1), (6s, 65), (2s, 0)] {
    wait(time)
    expect tab.texts(role(:tooltip)) == ["Havnby–Sundby: {megawatts} of 30 MW"]
  }
}

test "any line's open tooltip has its flow and rating at that tick, by pointer or by keyboard" {
  set_time_limit(30m)
  is_by_keyboard = each(false, true)
  tab = open_game(laptop)
  start_cascade(tab)
  if is_by_keyboard { tab.press("tab") }
  var room = cascade()

  // The worn line comes last, and its tooltip stays open until it has its full rating back.
  var looks = List.filled_by(map.lines.size, id => (id, 2))
  looks.push((highfell_to_elk_ford, 10))
  for (id, count) in looks {
    name = map.name_of(map.lines[id])
    if is_by_keyboard { tab.focus(name) } else { tab.hover(name) }
    for _ in 0..count {
      wait(400ms)
      run_to(
        edit room,
        tab.attribute(css(".shift progress"), "value")?.to_int() else panic("no tick"),
      )
      (flow, rating) = (room.game.grid.flows[id].abs(), room.game.grid.lines[id].rating)
      expect tab.texts(role(:tooltip)) == ["{name}: {flow} of {rating} MW"]
    }
  }

  expect tab.texts(role(:tooltip)) == ["Highfell–Elk Ford: 0 of 185 MW"]
}

test "a bypass's open tooltip goes with it when it's undone" {
  set_time_limit(15m)
  tab = open_game(laptop)
  for place in ["Ensom", "Havnby"] { tab.press_in(place, "enter") }
  tab.hover("Ensom–Havnby bypass")
  wait(1s)
  expect tab.has_text(role(:tooltip), "Ensom–Havnby bypass: ")

  tab.press("u")
  expect not tab.is_visible("Ensom–Havnby bypass") and not tab.is_visible(role(:tooltip))
  expect tab.texts(css(".cable")) == ["100 of 100 km"]
}
