import test_tabs { BrowserTab, css, wait }
import ../game/map
import ../page_play { begin_shift, is_within, open_game, phone_width, whole_window }

with test_tabs

const phone_height = 844

fn is_in_view(tab: BrowserTab, target: Str) -> Bool {
  is_within(tab.bounding_box(target), whole_window(phone_width, phone_height))
}

test "on a phone, a tapped line's buttons are in view, and nothing scrolls" {
  set_time_limit(15m)
  tab = open_game(phone_width, phone_height)
  tab.click("Pause")
  for _ in 0..3 {
    stage = tab.bounding_box(css(".stage"))
    for name in map.lines.map(map.name_of) {
      if not is_in_view(tab, name) { continue }

      // `tab.tap` would scroll the label away from the edge first.
      label = tab.bounding_box(name)
      tab.finger_down(css(".window"), label.x + label.width / 2.0, label.y + label.height / 2.0)
      tab.finger_up()
      expect is_in_view(tab, "Switch off") and tab.bounding_box(css(".stage")) == stage
    }

    tab.press("escape")
    tab.scroll_by(css(".window"), -155.0, 0.0)
    wait(200ms)
    expect tab.bounding_box(css(".stage")) != stage or stage.x == 0.0
  }
}

test "on a phone, a shift opens on its worn line, and a job that's chosen on the desk comes into view" {
  set_time_limit(15m)
  tab = open_game(phone_width, phone_height)
  begin_shift(tab, "The end of the line")
  wait(200ms)
  expect is_in_view(tab, "Norwick–Ensom") and not is_in_view(tab, "Highfell–Ostdal")

  tab.tap(css(".job", showing: "Highfell–Ostdal"))
  wait(400ms)
  expect is_in_view(tab, "Highfell–Ostdal") and is_in_view(tab, "Switch off")
}
