// The moves that tests of shifts have in common.
import ./control_room { ControlRoom }
import ./line_numbers { raven_pass_to_havnby }

// Plays on until the shift has had this many ticks.
pub fn run_to(edit room: ControlRoom, tick: Int) {
  for _ in (room.attempt?.ticks else 0)..tick { _ = room.tick() }
}

pub fn burn(edit room: ControlRoom, gas: u16, wood: u16) {
  room.obey(:set_target(:gas, gas))
  room.obey(:set_target(:wood, wood))
}

// "Share the load", with its line mended and switched on after `ready` ticks, and one tick more.
pub fn shared_load(ready: Int) -> ControlRoom {
  var room = ControlRoom.of_shift(:share_the_load)
  burn(edit room, 100, 70)
  room.obey(:switch_off(raven_pass_to_havnby))
  run_to(edit room, ready)
  room.obey(:switch_on(raven_pass_to_havnby))
  run_to(edit room, ready + 1)
  room
}
