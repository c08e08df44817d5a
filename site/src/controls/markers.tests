import test_tabs { BrowserTab, css, wait }
import ../page_play {
  Screen, has_empty_hand, is_within, laptop, open_game, phone, phone_on_its_side, readings,
  switch_off,
}

with test_tabs

fn pause_in_cascade(tab: BrowserTab, after: Duration) {
  switch_off(tab, "Highfell–Elk Ford")
  wait(after)
  tab.press("p")
  wait(400ms)
}

test "on a phone, a marker brings a hidden overload into view, and gives no order" {
  set_time_limit(15m)
  tab = open_game(phone)
  expect not tab.is_visible(css(".marker"))
  pause_in_cascade(tab, 14s)

  expect not tab.bounding_box("Seal Point–Skarvik").overlaps(phone.box())
  expect tab.texts(css(".marker")) == ["107%"]
  marker = tab.bounding_box("Show Seal Point–Skarvik")
  expect marker.x < 10.0 and is_within(marker, tab.bounding_box(css(".window")))

  before = (readings(tab), tab.texts(css("aside")))
  tab.tap("Show Seal Point–Skarvik")
  wait(400ms)
  expect is_within(tab.bounding_box("Seal Point–Skarvik"), phone.box())
  expect (readings(tab), tab.texts(css("aside"))) == before and has_empty_hand(tab)

  // That has hidden the tripped lines in the east.
  expect tab.texts(css(".marker")) == ["tripped"] and tab.bounding_box(css(".marker")).x > 280.0
  tab.tap("Show Highfell–Ostdal")
  expect is_within(tab.bounding_box("Highfell–Ostdal"), phone.box())
}

test "of the lines that are hidden on one side, the marker is for the most overloaded" {
  set_time_limit(15m)
  tab = open_game(phone)
  pause_in_cascade(tab, 8s)

  // Raven Pass–Norwick has tripped, and comes before both of these on the map's list.
  for (line, load) in [("Havnby–Sundby", "274%"), ("Seal Point–Sundby", "240%")] {
    expect tab.texts(css(".at-left")) == [load]
    tab.tap("Show {line}")
    wait(400ms)
    expect is_within(tab.bounding_box(line), phone.box())
  }
}

test "a phone on its side gets markers below and above, and a whole map gets none" {
  set_time_limit(15m)
  tab = open_game(Screen { ..phone_on_its_side, has_touch: false })
  pause_in_cascade(tab, 8s)
  for (side, line) in [(".at-bottom", "Seal Point–Sundby"), (".at-top", "Raven Pass–Norwick")] {
    expect tab.name_of(css(side)) == "Show {line}" and tab.count(css(".marker")) == 1
    tab.click(css(side))
    wait(400ms)
    expect is_within(tab.bounding_box(line), phone_on_its_side.box())
  }

  tab.resize(laptop.width, laptop.height)
  wait(400ms)
  expect not tab.is_visible(css(".marker"))
}
