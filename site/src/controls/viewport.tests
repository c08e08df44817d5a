import test_tabs { BrowserTab, css, wait }
import ../page_play {
  Screen, begin_shift, is_within, open_game, phone, short_phone, shortest_phone,
}

with test_tabs

test "a phone shows the first job, and only the map scrolls sideways" {
  set_time_limit(15m)
  tab = open_game(shortest_phone)
  expect 0.0 < tab.bounding_box(css(".worn")).x < 340.0
  expect not tab.overflows_horizontally(css("html"))
}

fn is_in_view(tab: BrowserTab, target: Str) -> Bool {
  is_within(tab.bounding_box(target), phone.box())
}

test "on a phone, a tapped line's buttons are in view, and nothing scrolls" {
  set_time_limit(15m)
  tab = open_game(phone)
  tab.click("Pause")
  for _ in 0..3 {
    stage = tab.bounding_box(css(".stage"))
    for name in map.lines.map(map.name_of) {
      if not is_in_view(tab, name) { continue }

      // `tab.tap` would scroll the label away from the edge first.
      label = tab.bounding_box(name)
      tab.finger_down(css(".window"), label.x + label.width / 2.0, label.y + label.height / 2.0)
      tab.finger_up()
      expect is_in_view(tab, "Switch off") and tab.bounding_box(css(".stage")) == stage
    }

    tab.press("escape")
    tab.scroll_by(css(".window"), -155.0, 0.0)
    wait(200ms)
    expect tab.bounding_box(css(".stage")) != stage or stage.x == 0.0
  }
}

test "on a phone, a shift opens on its worn line, and a job that's chosen on the desk comes into view" {
  set_time_limit(15m)
  tab = open_game(phone)
  begin_shift(tab, "The end of the line")
  wait(200ms)
  expect is_in_view(tab, "Norwick–Ensom") and not is_in_view(tab, "Highfell–Ostdal")

  tab.tap(css(".job", showing: "Highfell–Ostdal"))
  wait(400ms)
  expect is_in_view(tab, "Highfell–Ostdal") and is_in_view(tab, "Switch off")
}

test "only the player scrolls the page, whatever has the focus or is chosen while Ingrid plays" {
  set_time_limit(30m)
  tab = open_game(each(short_phone, Screen { width: 1100, height: 400 }))
  for place in ["Ensom", "Havnby", "Norwick", "Skarvik"] { tab.press_in(place, "enter") }
  tab.press("i")
  if each(true, false) {
    tab.focus("Undo")
  } else {
    tab.press_in("Norwick–Skarvik bypass", "enter")
  }

  tab.scroll_by("Gas", 0.0, 1000.0)
  wait(200ms)
  lever = tab.bounding_box("Gas")
  for _ in 0..10 {
    wait(1s)
    expect tab.bounding_box("Gas") == lever
  }

  // Her moves have changed what Undo offers, and reeling in one bypass has renumbered the other.
  expect tab.texts(css(".cable")) == ["58 of 100 km"]
}
