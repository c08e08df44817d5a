import ./control_room { ControlRoom }
import ./orders { Order, Refusal }
import ./shift_play { burn, run_to, shared_load, switch_off, switch_on }
import ./weather

const first_bypass = 17

fn standing(room: ControlRoom) -> Text {
  attempt = room.attempt else panic("it's a shift")
  ending = attempt.ending else return "playing"
  "{ending.name} at tick {attempt.ticks}, {weather.clock_text(room.game.time)}, with {attempt.stars() else 0}"
}

test "a mended line has to be back on for a tick to win" {
  var room = ControlRoom.of_shift(:share_the_load)
  burn(edit room, 100, 70)
  switch_off(edit room, "Raven Pass–Havnby")
  run_to(edit room, 156)
  expect room.game.score.mended == 0
  run_to(edit room, 157)
  expect room.game.score.mended == 1 and standing(room) == "playing"
  switch_on(edit room, "Raven Pass–Havnby")
  expect standing(room) == "playing"
  run_to(edit room, 200)
  expect standing(room) == "won at tick 158, Day 1, 18:30, with 3"
}

test "the tick that reaches the deadline can still win" {
  expect standing(shared_load(399)) == "won at tick 400, Day 1, 21:00, with 3"
}

test "otherwise it loses, and then nothing changes" {
  var room = ControlRoom.of_shift(:share_the_load)
  burn(edit room, 100, 70)
  switch_off(edit room, "Raven Pass–Havnby")
  run_to(edit room, 399)
  expect standing(room) == "playing"
  run_to(edit room, 500)
  expect standing(room) == "out_of_time at tick 400, Day 1, 21:00, with 0"
  expect Chores.of(room.game) == Chores { worn: [], open: [4], dark: 0 }

  ended = copy room.game.grid
  order = each(Order.switch_on(4), :switch_off(0), :set_target(:gas, 0), :reel_in(99))
  expect room.obey(order) fails Refusal.shift_is_over
  room.give_up()
  expect room.tick() == [] and room.game.grid == ended
  expect standing(room) == "out_of_time at tick 400, Day 1, 21:00, with 0"
}

test "a line that got hot costs a star, but an overload that no tick saw costs nothing" {
  (delay, stars) = each((10, 2), (0, 3))
  var room = ControlRoom.of_shift(:share_the_load)
  switch_off(edit room, "Raven Pass–Havnby")
  expect not room.game.grid.is_well()
  run_to(edit room, delay)
  burn(edit room, 100, 70)
  run_to(edit room, 157)
  switch_on(edit room, "Raven Pass–Havnby")
  run_to(edit room, 158)
  expect standing(room) == "won at tick 158, Day 1, 18:30, with {stars}"
}

test "waiting for night wins, and a trip on the way costs two stars, though nothing went dark" {
  (has_trip, stars) = each((false, 3), (true, 1))
  var room = ControlRoom.of_shift(:wait_for_night)
  if has_trip {
    burn(edit room, 160, 40)
    while room.attempt?.has_tripped == false { _ = room.tick() }
    burn(edit room, 60, 60)
  }

  run_to(edit room, 600)
  room.obey(:set_target(:wind, 80))
  burn(edit room, 90, 60)
  switch_off(edit room, "Highfell–Elk Ford")
  run_to(edit room, 720)
  switch_on(edit room, "Highfell–Elk Ford")
  run_to(edit room, 721)
  expect standing(room) == "won at tick 721, Day 3, 02:10, with {stars}"
  expect room.attempt?.went_dark == false
}

test "a bypass has to come in, and one dark tick costs two stars" {
  (dark_ticks, stars) = each((0, 3), (1, 1))
  var room = ControlRoom.of_shift(:end_of_the_line)
  switch_off(edit room, "Norwick–Ensom")
  run_to(edit room, dark_ticks)
  room.obey(:string_bypass(:raven_pass, :ensom, :on))
  run_to(edit room, 182)
  switch_on(edit room, "Norwick–Ensom")
  room.obey(:reel_in(first_bypass))
  burn(edit room, 80, 70)
  room.obey(:string_bypass(:ostdal, :elk_ford, :on))
  switch_off(edit room, "Highfell–Ostdal")
  run_to(edit room, 360)
  switch_on(edit room, "Highfell–Ostdal")
  run_to(edit room, 380)
  expect Chores.of(room.game) == Chores { worn: [], bypasses: [first_bypass], dark: 0 }
  expect standing(room) == "playing"
  room.obey(:reel_in(first_bypass))
  run_to(edit room, 381)
  expect standing(room) == "won at tick 381, Day 2, 19:40, with {stars}"
}

test "the big three can be mended in turn, with one bypass" {
  var room = ControlRoom.of_shift(:big_three)
  room.obey(:string_bypass(:highfell, :havnby, :on))
  burn(edit room, 90, 60)
  for (name, mended) in [
    ("Elk Ford–Havnby", 143),
    ("Highfell–Raven Pass", 290),
    ("Highfell–Elk Ford", 424),
  ] {
    switch_off(edit room, name)
    run_to(edit room, mended)
    switch_on(edit room, name)
  }

  room.obey(:reel_in(first_bypass))
  run_to(edit room, 425)
  expect standing(room) == "won at tick 425, Day 4, 22:10, with 3"
}

test "giving up loses at once, even if the next tick would win, and the hint goes" {
  var room = ControlRoom.of_shift(:share_the_load)
  burn(edit room, 100, 70)
  switch_off(edit room, "Raven Pass–Havnby")
  run_to(edit room, 157)
  room.ask_for_hint()
  expect room.remark == :hint(:switch_on(4))
  if each(true, false) { switch_on(edit room, "Raven Pass–Havnby") }
  room.give_up()
  run_to(edit room, 158)
  expect standing(room) == "gave_up at tick 157, Day 1, 18:30, with 0" and room.remark == :greeting
  room.ask_for_hint()
  expect room.remark == :no_hint
}
