import ./line_numbers { elk_ford_to_birkelund, elk_ford_to_havnby, highfell_to_raven_pass }
import ./orders { Refusal }

const switch_off_first_job = Order.switch_off(elk_ford_to_birkelund)

fn with_hint() -> ControlRoom {
  var room = ControlRoom(Game())
  room.obey(:set_target(:gas, 30))
  room.ask_for_hint()
  room
}

test "a hint goes at the first tick when its move would overload a line" {
  var room = with_hint()
  for _ in 0..118 { _ = room.tick() }
  expect room.remark == :hint(switch_off_first_job)

  _ = room.tick()
  expect room.remark == :greeting
  expect orders.forecast(
    room.game.grid,
    [switch_off_first_job],
    orders.free_play,
  ).flows[elk_ford_to_havnby] == 111
}

test "a hint stays gone until it's asked for, even if its move is safe again" {
  var room = with_hint()
  for _ in 0..119 { _ = room.tick() }
  while not engineer.is_advisable(switch_off_first_job, room.game.grid, orders.free_play) {
    _ = room.tick()
  }

  expect room.remark == :greeting
  room.ask_for_hint()
  expect room.remark is :hint(_)
}

test "a refused order leaves the hint, and one that's obeyed takes it away" {
  var room = with_hint()
  expect room.obey(:reel_in(highfell_to_raven_pass)) fails Refusal.permanent_line
  expect room.remark == :hint(switch_off_first_job)
  room.obey(:set_target(:gas, 35))
  expect room.remark == :greeting
}
