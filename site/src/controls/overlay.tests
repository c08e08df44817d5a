import test_tabs { BrowserTab, css, role, wait }
import ../game/line_numbers { highfell_to_elk_ford }
import ../game/shift_play { cascade, run_to }
import ../page_play { begin_shift, caption, is_within, laptop, open_game, phone, start_cascade, switch_off, tap_window }

with test_tabs

fn is_in_view(tab: BrowserTab, target: Str) -> Bool {
  is_within(tab.bounding_box(target), phone.box())
}

test "on a phone, a tapped line's buttons are in view, and nothing scrolls" {
  set_time_limit(15m)
  tab = open_game(phone)
  tab.click("Pause")
  for _ in 0..3 {
    stage = tab.bounding_box(css(".stage"))
    for name in map.lines.map(map.name_of) {
      if not is_in_view(tab, name) { continue }

      // `tab.tap` would scroll the label away from the edge first.
      label = tab.bounding_box(name)
      tab.finger_down(css(".window"), label.x + label.width / 2.0, label.y + label.height / 2.0)
      tab.finger_up()
      expect is_in_view(tab, "Switch off") and tab.bounding_box(css(".stage")) == stage
    }

    tab.press("escape")
    tab.scroll_by(css(".window"), -155.0, 0.0)
    wait(200ms)
    expect tab.bounding_box(css(".stage")) != stage or stage.x == 0.0
  }
}

test "on a phone, a shift opens on its worn line, and a job that's chosen on the desk comes into view" {
  set_time_limit(15m)
  tab = open_game(phone)
  begin_shift(tab, "The end of the line")
  wait(200ms)
  expect is_in_view(tab, "Norwick–Ensom") and not is_in_view(tab, "Highfell–Ostdal")

  tab.tap(css(".job", showing: "Highfell–Ostdal"))
  wait(400ms)
  expect is_in_view(tab, "Highfell–Ostdal") and is_in_view(tab, "Switch off")
}

test "a tap on a town hides no warning, and a shift with no cable never asks for it" {
  set_time_limit(15m)
  tab = open_game(phone)
  begin_shift(tab, "Share the load")
  switch_off(tab, "Raven Pass–Havnby")
  tab.click("Start")
  name = tab.bounding_box("Elk Ford")
  tap_window(tab, name.x + name.width / 2.0, name.y + name.height / 2.0)
  wait(10s)
  expect caption(tab) == "Elk Ford–Havnby is overloaded, and heating up."
  wait(9s)
  expect caption(tab) == "There's no supply for 12 districts."
  expect tab.texts(css(".place[aria-pressed=true]"))[0].starts_with("Elk Ford")

  begin_shift(tab, "Share the load")
  tab.press_in("Elk Ford", "enter")
  expect caption(tab) == "The crew are flying to Raven Pass–Havnby."
}

test "the caption asks for the cable's other end, unless there's a blackout to report" {
  set_time_limit(15m)
  tab = open_game(laptop)
  begin_shift(tab, "The end of the line")
  tab.press_in("Raven Pass", "enter")
  expect caption(tab) == "Take the cable from Raven Pass to another town or station."
  tab.press("escape")
  switch_off(tab, "Norwick–Ensom")
  tab.press_in("Raven Pass", "enter")
  expect caption(tab) == "There's no supply for 2 districts."
  tab.press_in("Ensom 2 dark", "enter")
  expect tab.texts(css(".cable")) == ["2 of 30 km"]
}

test "a line's tooltip follows it through an overload and a trip, while the pointer rests" {
  set_time_limit(15m)
  tab = open_game(laptop)
  start_cascade(tab)
  tab.hover("Havnby–Sundby")
  for (time, megawatts) in [(1s, 1), (6s, 65), (2s, 0)] {
    wait(time)
    expect tab.texts(role(:tooltip)) == ["Havnby–Sundby: {megawatts} of 30 MW"]
  }
}

test "any line's open tooltip has its flow and rating at that tick, by pointer or by keyboard" {
  set_time_limit(30m)
  is_by_keyboard = each(false, true)
  tab = open_game(laptop)
  start_cascade(tab)
  if is_by_keyboard { tab.press("tab") }
  var room = cascade()

  // The worn line comes last, and its tooltip stays open until it has its full rating back.
  var looks = List.filled_by(map.lines.size, id => (id, 2))
  looks.push((highfell_to_elk_ford, 10))
  for (id, count) in looks {
    name = map.name_of(map.lines[id])
    if is_by_keyboard { tab.focus(name) } else { tab.hover(name) }
    for _ in 0..count {
      wait(400ms)
      run_to(
        edit room,
        tab.attribute(css(".shift progress"), "value")?.to_int() else panic("no tick"),
      )
      (flow, rating) = (room.game.grid.flows[id].abs(), room.game.grid.lines[id].rating)
      expect tab.texts(role(:tooltip)) == ["{name}: {flow} of {rating} MW"]
    }
  }

  expect tab.texts(role(:tooltip)) == ["Highfell–Elk Ford: 0 of 185 MW"]
}

test "the caption forecasts a bypass and a chosen line's switch together" {
  set_time_limit(15m)
  tab = open_game(laptop)
  tab.click("Pause")
  tab.click("Highfell–Elk Ford")
  tab.press_in("Highfell", "enter")
  tab.focus("Havnby")
  expect caption(tab)
    == "If you string 55 km from Highfell to Havnby and switch off Highfell–Elk Ford, every line will hold."
}

test "a bypass's open tooltip goes with it when it's undone" {
  set_time_limit(15m)
  tab = open_game(laptop)
  for place in ["Ensom", "Havnby"] { tab.press_in(place, "enter") }
  tab.hover("Ensom–Havnby bypass")
  wait(1s)
  expect tab.has_text(role(:tooltip), "Ensom–Havnby bypass: ")

  tab.press("u")
  expect not tab.is_visible("Ensom–Havnby bypass") and not tab.is_visible(role(:tooltip))
  expect tab.texts(css(".cable")) == ["100 of 100 km"]
}
