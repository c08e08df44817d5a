import test_tabs { BrowserTab, css, role, wait }
import ../page_play {
  begin_shift, caption, is_within, laptop, open_game, shortest_phone, start_cascade, switch_off,
  switch_on, tick_of, wait_for_tick,
}

with test_tabs

// In "Share the load", this sets the levers for three stars and switches off the worn line.
fn play_good_opening(tab: BrowserTab) {
  tab.type("Gas", "100")
  tab.type("Wood", "70")
  switch_off(tab, "Raven Pass–Havnby")
}

test "giving up opens a report of the cascade, and another try starts with every line on" {
  set_time_limit(15m)
  tab = open_game()
  begin_shift(tab, "Share the load")
  fresh = tab.texts(css(".reading"))
  switch_off(tab, "Raven Pass–Havnby")
  tab.click("Start")
  wait(17600ms)
  tab.click("Give up")
  expect tab.texts(css(".result h2, .result p"))
    == ["Lost: you gave up", "Share the load · Day 1, 18:40"]
  expect tab.texts(css(".trips li")) == [
    "Elk Ford–Havnby Day 1, 18:20 It went from 75% to 104% when Raven Pass–Havnby was switched off.",
    "Birkelund–Sundby Day 1, 18:40 It went from 58% to 278% when Elk Ford–Havnby tripped.",
    "Havnby–Sundby Day 1, 18:40 It went from 10% to 254% when Elk Ford–Havnby tripped.",
  ]

  tab.click("Try again")
  tab.click("To the grid")
  wait(1s)
  expect tab.texts(css(".clock")) == ["Day 1, 17:00"] and tab.texts(css(".reading")) == fresh
}

test "the deadline stops the clock, and the map can be seen but not changed" {
  set_time_limit(15m)
  tab = open_game()
  begin_shift(tab, "Share the load")
  play_good_opening(tab)
  tab.click("Start")
  wait(41s)
  expect tab.texts(css(".result h2, .result p"))
    == ["Lost: out of time", "Share the load · Day 1, 21:00"]
  expect tab.texts(css(".findings li"))
    == ["Raven Pass–Havnby is still off.", "A loss sets no best."]

  tab.click("See the map")
  before = tab.texts(css("aside, .reading"))
  wait(10s)
  refusal = "The shift is over, so no more orders can be given."
  tab.click("Raven Pass–Havnby")
  expect caption(tab) == refusal
  tab.click("Switch on")
  expect tab.has_text(css(".toasts"), refusal) and tab.is_disabled("Gas")
  expect tab.texts(css("aside, .reading")) == before
    and tab.texts(css(".clock")) == ["Day 1, 21:00"]
  tab.click("Report")
  expect tab.is_visible("Try again")
}

test "on a phone, a long report lists ten trips, counts the rest, and keeps its buttons in view" {
  set_time_limit(15m)
  tab = open_game(shortest_phone)
  start_cascade(tab)
  wait(25s)
  tab.press_in("Give up", "enter")
  expect tab.count(css(".trips li")) == 10 and tab.texts(css(".trips p")) == ["And 6 more trips."]
  for part in [".result h2", ".report footer"] {
    expect is_within(tab.bounding_box(css(part)), shortest_phone.box())
  }

  expect not tab.overflows_horizontally(css(".pages"))

  // The cascade's toasts are still up, and mustn't be in the way.
  for button in ["Try again", "See the map"] { tab.hover(button) }

  // A second Enter presses nothing, and Escape gives the focus back.
  tab.press("enter")
  tab.press("escape")
  expect tab.is_focused("Report") and not tab.is_visible(role(:dialog))
}

// Plays "Share the load" for three stars, and switches the line back on after this long.
fn share_the_load(tab: BrowserTab, ready: Duration) {
  play_good_opening(tab)
  tab.click("Start")
  wait(ready)
  switch_on(tab, "Raven Pass–Havnby")
  wait(400ms)
}

fn word_on_best(tab: BrowserTab) -> Text { tab.texts(css(".word-on-best")).join("") }

fn listed_bests(tab: BrowserTab) -> List<Text> { tab.texts(css(".best small")) }

const no_best = "No best yet"

test "a best survives a reload, which ends the shift, and a slower win leaves it" {
  set_time_limit(15m)
  tab = open_game()
  begin_shift(tab, "Share the load")
  share_the_load(tab, 15800ms)
  expect tab.texts(css(".result h2, .result p")) == ["Shift won", "Share the load · Day 1, 18:30"]
  expect tab.count(css(".result .earned")) == 3 and tab.is_visible("No line tripped.")
  expect word_on_best(tab) == "That's your new best."

  tab.reload()
  wait(400ms)
  expect tab.texts(css(".clock, .shift, .cable")) == ["Day 1, 16:00", "100 of 100 km"]
  tab.click("Shifts")
  expect listed_bests(tab) == ["Day 1, 18:30", no_best, no_best, no_best, no_best]
  expect tab.count(css(".best .earned")) == 3

  for button in ["Share the load", "To the grid"] { tab.click(button) }
  share_the_load(tab, 17s)
  expect word_on_best(tab) == "Your best is still 3 stars, at Day 1, 18:30."
}

test "Ingrid's win sets no best, she's off duty for the next try, and a hint is free" {
  set_time_limit(15m)
  tab = open_game()
  begin_shift(tab, "Too much wind")
  for button in ["Let her play", "Start"] { tab.click(button) }
  wait(21s)
  expect tab.texts(css(".result h2")) == ["Shift won"]
  expect word_on_best(tab) == "Ingrid made a move, so this sets no best."
  tab.click(css(".report button", text: "Shifts"))
  expect listed_bests(tab) == List.filled(5, Text(no_best))
  tab.press("escape")

  for button in ["Report", "Try again", "To the grid", "Ask for a hint"] { tab.click(button) }
  expect not tab.is_checked("Let her play")
  tab.type("Wind", "40")
  switch_off(tab, "Gannet Head–Skarvik")
  tab.click("Start")
  wait(20200ms)
  switch_on(tab, "Gannet Head–Skarvik")
  wait(400ms)
  tab.click(css(".report button", text: "Shifts"))
  expect listed_bests(tab)[1] == "Day 3, 03:00" and tab.count(css(".best .earned")) == 3
}

test "with bests that can be neither read nor stored, a shift can still be won" {
  set_time_limit(15m)
  tab = open_game()
  tab.store(:local, "bests", "\{ not what was saved")
  tab.reload()
  wait(400ms)
  tab.set_storage_full(true)
  begin_shift(tab, "Share the load")
  share_the_load(tab, 15800ms)
  expect word_on_best(tab)
    == "That's your new best. This browser couldn't store it, so it will be lost when you leave."
  tab.click(css(".report button", text: "Shifts"))
  expect listed_bests(tab)[0] == "Day 1, 18:30"
}

test "a better win in another tab isn't written over, even if this one hasn't heard of it" {
  set_time_limit(15m)
  tab = open_game()
  begin_shift(tab, "Share the load")
  better = `{"by_shift":[["share_the_load",{"stars":3,"ticks":158}]]}`
  tab.store(:local, "bests", better, is_heard: false)
  share_the_load(tab, 17s)
  expect word_on_best(tab) == "Your best is still 3 stars, at Day 1, 18:30."
  expect tab.stored(:local, "bests") == better
}

test "giving up with every goal met still loses, and Ingrid then has no hint" {
  set_time_limit(15m)
  tab = open_game(laptop)
  begin_shift(tab, "Share the load")
  play_good_opening(tab)
  tab.click("Ask for a hint")
  expect tab.texts(css(".speech")) == ["I'd wait for now."]

  tab.click("Start")
  wait_for_tick(tab, 158)
  tab.click("Pause")
  expect tab.texts(css(".job")) == ["None left."]
  switch_on(tab, "Raven Pass–Havnby")
  expect tab.count(css(".shift li.met")) == 5

  tab.click("Give up")
  expect tab.texts(css(".result h2, .findings li")) == [
    "Lost: you gave up",
    "Nothing was left undone, but only a tick can win a shift.",
    "A loss sets no best.",
  ]

  for button in ["See the map", "Ask for a hint"] { tab.click(button) }
  expect tab.texts(css(".speech")) == ["The shift is over."]
}

test "a win with one star says why, and lists the trips that a lever caused" {
  set_time_limit(30m)
  tab = open_game(laptop)
  begin_shift(tab, "Wait for night")
  tab.type("Gas", "160")
  tab.click("Start")
  wait_for_tick(tab, 160)
  tab.type("Gas", "60")
  tab.type("Wood", "60")
  wait_for_tick(tab, 600)
  tab.type("Wind", "80")
  tab.type("Gas", "90")
  switch_off(tab, "Highfell–Elk Ford")
  wait_for_tick(tab, 724)
  switch_on(tab, "Highfell–Elk Ford")
  wait(400ms)

  expect tick_of(tab) == 725 and tab.texts(css(".result h2")) == ["Shift won"]
  expect tab.count(css(".result .earned")) == 1
  expect tab.texts(css(".findings li"))
    == ["A line tripped, which leaves one star.", "That's your new best."]
  expect tab.texts(css(".trips li")) == [
    "Seal Point–Sundby Day 2, 19:40 It went from 54% to 137% when gas was set to 160 MW.",
    "Seal Point–Skarvik Day 2, 19:40 It went from 42% to 119% when gas was set to 160 MW.",
  ]
}
