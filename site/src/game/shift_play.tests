// The moves that tests of shifts have in common.
import ./attempt { Attempt }
import ./control_room { ControlRoom }
import ./line_numbers { highfell_to_elk_ford, raven_pass_to_havnby }

pub fn attempt_in(room: ControlRoom) -> Attempt { room.attempt else panic("it's a shift") }

// Plays on until the shift has had this many ticks.
pub fn run_to(edit room: ControlRoom, tick: Int) {
  for _ in attempt_in(room).ticks..tick { _ = room.tick() }
}

pub fn burn(edit room: ControlRoom, gas: u16, wood: u16) {
  room.obey(:set_target(:gas, gas))
  room.obey(:set_target(:wood, wood))
}

// The opening of "Share the load" that earns three stars: the levers, and then its worn line off.
pub fn good_opening() -> ControlRoom {
  var room = ControlRoom.of_shift(:share_the_load)
  burn(edit room, 100, 70)
  room.obey(:switch_off(raven_pass_to_havnby))
  room
}

// The line is switched off without the levers, which overloads Elk Ford–Havnby.
pub fn rash_opening() -> ControlRoom {
  var room = ControlRoom.of_shift(:share_the_load)
  room.obey(:switch_off(raven_pass_to_havnby))
  room
}

// The levers come to the rescue of a rash opening, after `delay` ticks of its overload.
pub fn late_opening(delay: Int) -> ControlRoom {
  var room = rash_opening()
  expect not room.game.grid.is_well()
  run_to(edit room, delay)
  burn(edit room, 100, 70)
  room
}

// After any of those, the line is switched back on at tick `ready`, and there's one tick more.
// The crew are done at tick 157.
pub fn finished(take room: ControlRoom, ready: Int = 157) -> ControlRoom {
  run_to(edit room, ready)
  room.obey(:switch_on(raven_pass_to_havnby))
  run_to(edit room, ready + 1)
  room
}

// "Wait for night", with its trunk switched off in the evening, so that other lines will trip.
pub fn cascade() -> ControlRoom {
  var room = ControlRoom.of_shift(:wait_for_night)
  room.obey(:switch_off(highfell_to_elk_ford))
  room
}
