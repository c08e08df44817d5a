// The moves that tests of shifts have in common.
import ./control_room { ControlRoom }
import ./map

pub fn line_named(name: Str) -> Size {
  map.lines.find_where(line => map.name_of(line) == name) else panic("there's no {name}")
}

// Plays on until the shift has had this many ticks.
pub fn run_to(edit room: ControlRoom, tick: Int) {
  for _ in (room.attempt?.ticks else 0)..tick { _ = room.tick() }
}

pub fn switch_off(edit room: ControlRoom, name: Str) { room.obey(:switch_off(line_named(name))) }

pub fn switch_on(edit room: ControlRoom, name: Str) { room.obey(:switch_on(line_named(name))) }

pub fn burn(edit room: ControlRoom, gas: u16, wood: u16) {
  room.obey(:set_target(:gas, gas))
  room.obey(:set_target(:wood, wood))
}

// "Share the load", with its line mended and switched on after `ready` ticks, and one tick more.
pub fn shared_load(ready: Int) -> ControlRoom {
  var room = ControlRoom.of_shift(:share_the_load)
  burn(edit room, 100, 70)
  switch_off(edit room, "Raven Pass–Havnby")
  run_to(edit room, ready)
  switch_on(edit room, "Raven Pass–Havnby")
  run_to(edit room, ready + 1)
  room
}
