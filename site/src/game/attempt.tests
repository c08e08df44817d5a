import ./control_room { ControlRoom }
import ./line_numbers {
  elk_ford_to_havnby, first_bypass, highfell_to_elk_ford, highfell_to_ostdal,
  highfell_to_raven_pass, norwick_to_ensom, raven_pass_to_havnby,
}
import ./orders { Order, Refusal }
import ./shift_play { attempt_in, burn, finished, good_opening, late_opening, run_to }
import ./weather

fn standing(room: ControlRoom) -> Text {
  attempt = attempt_in(room)
  ending = attempt.ending else return "playing"
  "{ending.name} at tick {attempt.ticks}, {weather.clock_text(room.game.time)}, with {attempt.stars() else 0}"
}

test "a mended line has to be back on for a tick to win" {
  var room = good_opening()
  run_to(edit room, 156)
  expect room.game.score.mended == 0
  run_to(edit room, 157)
  expect room.game.score.mended == 1 and standing(room) == "playing"
  room.obey(:switch_on(raven_pass_to_havnby))
  expect standing(room) == "playing"
  run_to(edit room, 200)
  expect standing(room) == "won at tick 158, Day 1, 18:30, with 3"
}

test "the tick that reaches the deadline can still win" {
  expect standing(finished(good_opening(), ready: 399)) == "won at tick 400, Day 1, 21:00, with 3"
}

test "otherwise it loses, and then nothing changes" {
  var room = good_opening()
  run_to(edit room, 399)
  expect standing(room) == "playing"
  run_to(edit room, 500)
  expect standing(room) == "out_of_time at tick 400, Day 1, 21:00, with 0"
  expect Chores.of(room.game) == Chores { worn: [], open: [raven_pass_to_havnby], dark: 0 }

  ended = copy room.game.grid
  order = each(
    Order.switch_on(raven_pass_to_havnby),
    :switch_off(highfell_to_raven_pass),
    :set_target(:gas, 0),
    :reel_in(99),
  )
  expect room.obey(order) fails Refusal.shift_is_over
  room.give_up()
  expect room.tick() == [] and room.game.grid == ended
  expect standing(room) == "out_of_time at tick 400, Day 1, 21:00, with 0"
}

test "a line that got hot costs a star, but an overload that no tick saw costs nothing" {
  (delay, stars) = each((10, 2), (0, 3))
  room = finished(late_opening(delay))
  expect standing(room) == "won at tick 158, Day 1, 18:30, with {stars}"
}

test "waiting for night wins, and a trip on the way costs two stars, though nothing went dark" {
  (has_trip, stars) = each((false, 3), (true, 1))
  var room = ControlRoom.of_shift(:wait_for_night)
  if has_trip {
    burn(edit room, 160, 40)
    while room.attempt?.has_tripped == false { _ = room.tick() }
    burn(edit room, 60, 60)
  }

  run_to(edit room, 600)
  room.obey(:set_target(:wind, 80))
  burn(edit room, 90, 60)
  room.obey(:switch_off(highfell_to_elk_ford))
  run_to(edit room, 720)
  room.obey(:switch_on(highfell_to_elk_ford))
  run_to(edit room, 721)
  expect standing(room) == "won at tick 721, Day 3, 02:10, with {stars}"
  expect room.attempt?.went_dark == false
}

test "a bypass has to come in, and one dark tick costs two stars" {
  (dark_ticks, stars) = each((0, 3), (1, 1))
  var room = ControlRoom.of_shift(:end_of_the_line)
  room.obey(:switch_off(norwick_to_ensom))
  run_to(edit room, dark_ticks)
  room.obey(:string_bypass(:raven_pass, :ensom, :on))
  run_to(edit room, 182)
  room.obey(:switch_on(norwick_to_ensom))
  room.obey(:reel_in(first_bypass))
  burn(edit room, 80, 70)
  room.obey(:string_bypass(:ostdal, :elk_ford, :on))
  room.obey(:switch_off(highfell_to_ostdal))
  run_to(edit room, 360)
  room.obey(:switch_on(highfell_to_ostdal))
  run_to(edit room, 380)
  expect Chores.of(room.game) == Chores { worn: [], bypasses: [first_bypass], dark: 0 }
  expect standing(room) == "playing"
  room.obey(:reel_in(first_bypass))
  run_to(edit room, 381)
  expect standing(room) == "won at tick 381, Day 2, 19:40, with {stars}"
}

test "the big three can be mended in turn, with one bypass" {
  var room = ControlRoom.of_shift(:big_three)
  room.obey(:string_bypass(:highfell, :havnby, :on))
  burn(edit room, 90, 60)
  for (id, mended) in [
    (elk_ford_to_havnby, 143),
    (highfell_to_raven_pass, 290),
    (highfell_to_elk_ford, 424),
  ] {
    room.obey(:switch_off(id))
    run_to(edit room, mended)
    room.obey(:switch_on(id))
  }

  room.obey(:reel_in(first_bypass))
  run_to(edit room, 425)
  expect standing(room) == "won at tick 425, Day 4, 22:10, with 3"
}

test "giving up loses at once, even if the next tick would win, and the hint goes" {
  var room = good_opening()
  run_to(edit room, 157)
  room.ask_for_hint()
  expect room.remark == :hint(:switch_on(raven_pass_to_havnby))
  if each(true, false) { room.obey(:switch_on(raven_pass_to_havnby)) }
  room.give_up()
  run_to(edit room, 158)
  expect standing(room) == "gave_up at tick 157, Day 1, 18:30, with 0" and room.remark == :greeting
  room.ask_for_hint()
  expect room.remark == :no_hint
}
