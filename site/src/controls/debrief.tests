import random
import ../game/control_room { ControlRoom }
import ../game/drawn_play { drawn_order }
import ../game/line_numbers {
  elk_ford_to_havnby, first_bypass, highfell_to_elk_ford, lines_from_the_dam, norwick_to_ensom,
}
import ../game/orders { Order, Refusal }
import ../game/shift_play {
  attempt_in, cascade, finished, good_opening, late_opening, rash_opening, run_to,
}
import ../game/shifts { Shift }
import ../game/weather { clock_text }
import ../grid/grid { Grid }
import ../grid/line { Breaker }

fn told(room: ControlRoom) -> List<Text> {
  room.trips.first.map(trip => "{clock_text(trip.time)} {trip.line.name()}: {explain(trip.surge)}")
}

test "a cascade is traced to the order that began it, and then to the trip" {
  var room = rash_opening()
  run_to(edit room, 175)
  expect told(room) == [
    "Day 1, 18:20 Elk Ford–Havnby: It went from 75% to 104% when Raven Pass–Havnby was switched off.",
    "Day 1, 18:40 Birkelund–Sundby: It went from 58% to 278% when Elk Ford–Havnby tripped.",
    "Day 1, 18:40 Havnby–Sundby: It went from 10% to 254% when Elk Ford–Havnby tripped.",
  ]
}

test "a line that creeps over is put down to demand, wind or wear" {
  var room = cascade()
  run_to(edit room, 60)
  expect told(room).map(text => text.cut_text("0 ").1 else "") == [
    "Raven Pass–Havnby: It went from 72% to 188% when Highfell–Elk Ford was switched off.",
    "Ostdal–Timberly: It went from 8% to 118% when Highfell–Elk Ford was switched off.",
    "Raven Pass–Norwick: It went from 100% to 102% because of demand, wind or wear.",
  ]
}

test "a bypass keeps its own name once it's reeled in, and another has taken its number" {
  var room = ControlRoom.of_shift(:big_three)
  room.obey(:string_bypass(:highfell, :havnby, :on))
  room.obey(:set_target(:gas, 90))
  room.obey(:set_target(:wood, 60))
  room.obey(:switch_off(elk_ford_to_havnby))
  room.obey(:reel_in(first_bypass))
  room.obey(:string_bypass(:ensom, :skarvik, :on))
  run_to(edit room, 100)
  expect told(room)[0].ends_with("when Highfell–Havnby bypass was reeled in.")
}

test "a bypass that's overloaded as it's strung was at 0%, and its trip outlasts it" {
  var room = ControlRoom.of_shift(:big_three)
  for id in lines_from_the_dam { room.obey(:switch_off(id)) }
  room.obey(:string_bypass(:highfell, :havnby, :on))
  load = room.game.grid.load_percent(first_bypass)
  run_to(edit room, 30)
  room.obey(:switch_off(first_bypass))
  run_to(edit room, 160)
  room.obey(:reel_in(first_bypass))
  bypass = "Highfell–Havnby bypass"
  expect told(room)
    .has("Day 4, 18:10 {bypass}: It went from 0% to {load}% when {bypass} was strung.")
}

test "an undo reads as the order that it amounts to" {
  var room = rash_opening()
  for gas in [u16(80), 100] { room.obey(:set_target(:gas, gas)) }
  run_to(edit room, 10)
  room.undo()
  run_to(edit room, 185)
  room.give_up()
  expect told(room)[0]
    == "Day 1, 18:30 Elk Ford–Havnby: It went from 87% to 104% when gas was set to 60 MW."
}

// A slow model keeps every grid, with the words for what led to it, and looks back from each trip.
data Step { grid: Grid, words: Text }

fn load_in(grid: Grid, name: Str) -> Int {
  for id in 0..grid.lines.size {
    if captions.line_name(id, grid) == name { return grid.load_percent(id) }
  }

  0
}

fn last_surge(name: Str, steps: [Step]) -> Text {
  var at = steps.size - 1
  while load_in(steps[at - 1].grid, name) > 100 { at -= 1 }
  (before, after) = (load_in(steps[at - 1].grid, name), load_in(steps[at].grid, name))
  "It went from {before}% to {after}% {steps[at].words}."
}

fn names_that_became(breaker: Breaker, before: Grid, after: Grid) -> List<Text> {
  var names = List<Text>()
  for id, line in after.lines {
    if before.lines[id].breaker != breaker and line.breaker == breaker {
      names.push(captions.line_name(id, after))
    }
  }

  names
}

fn words_for_tick(tripped: [Text], closed: [Text]) -> Text {
  match (tripped.size, closed.size) {
    (0, 0) => "because of demand, wind or wear"
    (_, 0) => "when {listed(tripped)} tripped"
    (0, _) => "when {listed(closed)} closed again"
    else => "when {listed(tripped)} tripped, and {listed(closed)} closed again"
  }
}

fn words_for_order(order: Order, grid: Grid) -> Text {
  match order {
    :switch_off(id) => "when {captions.line_name(id, grid)} was switched off"
    :switch_on(id) => "when {captions.line_name(id, grid)} was switched on"
    :reel_in(id) => "when {captions.line_name(id, grid)} was reeled in"
    :string_bypass(from, to, _) => "when {from.title}–{to.title} bypass was strung"
    :set_target(plant, megawatts) => "when {plant.name} was set to {megawatts} MW"
  }
}

test "in drawn play, the first ten trips are as a slow model tells them, and the rest are counted" (
  seed: u32,
  shift: Shift,
) {
  set_time_limit(120s)
  var dice = random.new(seed), room = ControlRoom.of_shift(shift), expected = List<Text>()
  var steps: List<Step> = [Step { grid: room.game.grid, words: "" }]
  while not room.is_over() and steps.size < 400 {
    before = copy room.game.grid
    if dice.below(8) == 0 {
      undoing = if dice.below(4) == 0 { copy room.undoing } else { none }
      order = undoing else drawn_order(edit dice, room.game)
      (if undoing is none { room.obey(order) } else { room.undo() }) catch Refusal(_) { continue }
      steps.push(Step { grid: room.game.grid, words: words_for_order(order, before) })
      continue
    }

    _ = room.tick()
    tripped = names_that_became(:tripped, before, room.game.grid)
    for name in tripped {
      expected.push("{clock_text(room.game.time)} {name}: {last_surge(name, steps)}")
    }

    closed = names_that_became(:on, before, room.game.grid)
    steps.push(Step { grid: room.game.grid, words: words_for_tick(tripped, closed) })
  }

  expect told(room) == expected[..min(expected.size, 10)]
  expect room.trips.more == max(expected.size - 10, 0)
}

test "names are listed as in a sentence" {
  expect listed(["A"]) == "A"
    and listed(["A", "B"]) == "A and B"
    and listed(["A", "B", "C"]) == "A, B and C"
}

fn findings_of(room: ControlRoom) -> List<Text> { findings(attempt_in(room), room.game) }

test "a win's report says what cost a star" {
  expect findings_of(finished(good_opening())) == ["No line got hot, and no district went dark."]

  var room = late_opening(10)
  var expected: List<Text> = ["A line got hot, which cost a star."]
  if each(false, true) {
    room.obey(:switch_off(norwick_to_ensom))
    run_to(edit room, 11)
    room.obey(:switch_on(norwick_to_ensom))
    expected.insert(0, "A district went dark, which leaves one star.")
  }

  expect findings_of(finished(room)) == expected
}

test "a loss's report says all that was left undone, and the caption asks for nothing more" {
  var room = good_opening()
  run_to(edit room, 400)
  expect findings_of(room) == ["Raven Pass–Havnby is still off."]
  expect captions.situation(room.game).text == "The shift is over."

  room = ControlRoom.of_shift(:end_of_the_line)
  room.obey(:string_bypass(:ostdal, :elk_ford, :on))
  for id in [highfell_to_elk_ford, norwick_to_ensom] { room.obey(:switch_off(id)) }
  while room.trips.first.is_empty() { _ = room.tick() }
  room.give_up()
  expect findings_of(room) == [
    "Norwick–Ensom and Highfell–Ostdal are still worn.",
    "Highfell–Elk Ford and Norwick–Ensom are still off.",
    "Highfell–Ostdal is still tripped.",
    "Ostdal–Elk Ford bypass is still strung.",
    "Highfell–Raven Pass, Raven Pass–Havnby and Gannet Head–Skarvik are still overloaded.",
    "2 districts are still dark.",
  ]
}
