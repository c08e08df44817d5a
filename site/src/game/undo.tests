import random
import ./bests { Best, Bests }
import ./control_room { ControlRoom }
import ./drawn_play { drawn_order }
import ./game { Game }
import ./line_numbers {
  elk_ford_to_havnby, first_bypass, highfell_to_elk_ford, highfell_to_raven_pass,
  lines_from_the_dam, norwick_to_ensom, raven_pass_to_havnby,
}
import ./map { Plant }
import ./orders { Refusal, cable_left }
import ./shift_play { attempt_in, burn, cascade, good_opening, run_to }
import ./shifts { Shift }
import ./weather { clock_text }

fn load_of(line: Size, room: ControlRoom) -> Int { room.game.grid.load_percent(line) }

fn lever(plant: Plant, room: ControlRoom) -> Int { room.game.grid.stations[Int(plant)].target }

fn cable(room: ControlRoom) -> Int { cable_left(room.game.grid.lines, room.game.limits) }

test "a switch goes back, and there's no second step and no redo" {
  var room = ControlRoom.of_shift(:share_the_load)
  start = copy room.game.grid
  expect room.undoing is none and load_of(elk_ford_to_havnby, room) == 75
  room.obey(:switch_off(raven_pass_to_havnby))
  expect load_of(elk_ford_to_havnby, room) == 104
  for _ in 0..2 {
    room.undo()
    expect room.undoing is none and room.game.grid == start
  }
}

test "a line that was switched on goes back off, even if it has tripped since" {
  var room = ControlRoom.of_shift(:wait_for_night)
  for id in [raven_pass_to_havnby, highfell_to_elk_ford] { room.obey(:switch_off(id)) }
  room.obey(:switch_on(raven_pass_to_havnby))
  run_to(edit room, 60)
  expect room.game.grid.lines[raven_pass_to_havnby].breaker == :tripped
  room.undo()
  expect room.game.grid.lines[raven_pass_to_havnby].breaker == :off
}

test "moves of one lever count as one, unless another order is obeyed between them" {
  var room = ControlRoom.of_shift(:share_the_load)
  room.obey(:set_target(:gas, 80))
  expect room.obey(:reel_in(highfell_to_raven_pass)) fails Refusal.permanent_line
  run_to(edit room, 5)
  room.obey(:set_target(:gas, 100))
  room.undo()
  expect lever(:gas, room) == 60

  burn(edit room, 100, 70)
  room.obey(:set_target(:gas, 120))
  room.undo()
  expect (lever(:gas, room), lever(:wood, room)) == (100, 70)
}

test "an old order can be undone, its repair stays done, and the win is a best" {
  var room = good_opening(), bests = Bests()
  run_to(edit room, 157)
  room.undo()
  expect room.game.grid.lines[raven_pass_to_havnby].is_closed() and room.game.score.mended == 1
  run_to(edit room, 158)
  expect clock_text(room.game.time) == "Day 1, 18:30"
  expect bests.record(attempt_in(room))
  expect bests.at(:share_the_load) == Best { stars: 3, ticks: 158 }
}

test "a bypass that was strung is reeled in, though another was refused since" {
  var room = ControlRoom.of_shift(:end_of_the_line)
  room.obey(:string_bypass(:raven_pass, :ensom, :on))
  expect cable(room) == 2
  expect room.obey(:string_bypass(:highfell, :havnby, :on)) fails Refusal.not_enough_cable
  room.undo()
  expect room.game.grid.lines.size == first_bypass and cable(room) == 30
}

test "a bypass that was reeled in comes back, on or off as it was" {
  var room = ControlRoom.of_shift(:end_of_the_line)
  room.obey(:string_bypass(:raven_pass, :ensom, :on))
  is_off = each(true, false)
  if is_off { room.obey(:switch_off(first_bypass)) }
  before = copy room.game.grid
  room.obey(:reel_in(first_bypass))
  room.undo()
  expect room.game.grid == before and cable(room) == 2
  expect (load_of(norwick_to_ensom, room) == 50) == is_off
}

test "an undo doesn't switch on a hot line, but works once that's cold" {
  var room = cascade()
  run_to(edit room, each(10, 60))
  room.obey(:switch_off(raven_pass_to_havnby))
  while room.game.grid.lines[raven_pass_to_havnby].is_hot() {
    expect room.undo() fails Refusal.too_hot_to_switch_on(raven_pass_to_havnby)
    _ = room.tick()
  }

  room.undo()
  expect room.game.grid.lines[raven_pass_to_havnby].is_closed()
}

test "an undo doesn't reel in a hot bypass" {
  var room = ControlRoom.of_shift(:big_three)
  for id in lines_from_the_dam { room.obey(:switch_off(id)) }
  room.obey(:string_bypass(:highfell, :havnby, :on))
  run_to(edit room, 1)
  expect room.undo() fails Refusal.too_hot_to_reel_in(first_bypass)
  expect room.undoing == :reel_in(first_bypass)
}

test "nothing is undone after a shift's end" {
  var room = ControlRoom.of_shift(:share_the_load)
  room.obey(:set_target(:gas, 100))
  if each(true, false) { room.give_up() } else { run_to(edit room, 400) }
  expect room.undo() fails Refusal.shift_is_over
  expect lever(:gas, room) == 100
}

test "Ingrid's move can be undone, and still counts as help" {
  var room = ControlRoom.of_shift(:share_the_load)
  room.obey_engineer(:set_target(:gas, 100), "set gas to 100 MW")
  room.undo()
  expect lever(:gas, room) == 60 and room.attempt?.was_helped == true and room.remark == :greeting
}

test "an undo that switches on the crew's line makes them start again" {
  var room = good_opening()
  run_to(edit room, 100)
  expect room.game.crew.duty is :mending(_, _)
  room.undo()
  expect room.game.crew.duty == :waiting(raven_pass_to_havnby)
}

// A slow model notes in words how everything was set before each order.
fn noted(grid: Grid) -> List<Text> {
  var notes = grid.stations.map(station => "the lever at {station.site} is at {station.target}")
  for id, line in grid.lines {
    kind = if id >= first_bypass { "bypass" } else { "line" }
    notes.push(
      "the {kind} {map.name_of(line)} is {if line.breaker == :off { "off" } else { "on" }}"
    )
  }

  notes.sorted()
}

test "in drawn play, an undo sets everything as it was before the last order, and only once" (
  seed: u32,
  shift: Shift?,
) {
  set_time_limit(120s)
  var dice = random.new(seed), wanted: List<Text>? = none, last_lever: Plant? = none
  var room = if shift is some(chosen) {
    ControlRoom.of_shift(chosen)
  } else {
    ControlRoom(Game(seed))
  }

  for _ in 0..150 {
    if dice.below(5) == 0 {
      for _ in 0..dice.below(20) { _ = room.tick() }
    }

    before = copy room.game
    expect (room.undoing is none) == (wanted is none)
    if dice.below(3) > 0 {
      order = drawn_order(edit dice, before)
      (if dice.below(4) == 0 {
        room.obey_engineer(order, "")
      } else {
        room.obey(order)
      }) catch Refusal(_) {
        continue
      }

      moved: Plant? = if order is :set_target(plant, _) { plant } else { none }
      if moved is none or moved != last_lever { wanted = noted(before.grid) }
      last_lever = moved
      continue
    }

    room.undo() catch refusal {
      expect refusal is :too_hot_to_switch_on(_) | :too_hot_to_reel_in(_) | :shift_is_over
      expect room.game.grid == before.grid
      continue
    }

    expect noted(room.game.grid) == (wanted else noted(before.grid))
    expect (room.game.time, room.game.score) == (before.time, before.score)
    (wanted, last_lever) = (none, none)
  }
}
