import ./control_room { ControlRoom }
import ./line_numbers { gannet_head_to_skarvik }
import ./shift_play { attempt_in, finished, good_opening, late_opening, run_to }

fn two_stars_at_158() -> Attempt { attempt_in(finished(late_opening(10))) }

fn three_stars_at(tick: Int) -> Attempt { attempt_in(finished(good_opening(), ready: tick - 1)) }

test "more stars are better, and then fewer ticks, and a tie sets no new best" {
  var bests = Bests()
  expect bests.record(two_stars_at_158())
  expect bests.record(three_stars_at(400))
  expect not bests.record(two_stars_at_158())
  expect bests.at(:share_the_load) == Best { stars: 3, ticks: 400 }

  expect bests.record(three_stars_at(158))
  expect not bests.record(three_stars_at(each(158, 400)))
  expect bests.at(:share_the_load) == Best { stars: 3, ticks: 158 } and bests.at(:big_three) is none
}

test "one move of Ingrid's sets no best, nor does a loss, but hints are free" {
  var room = ControlRoom.of_shift(:too_much_wind), bests = Bests()
  how = each("hint", "move", "loss")
  room.ask_for_hint()
  if how == "move" { room.obey_engineer(:set_target(:wind, 60), "") }
  room.obey(:set_target(:wind, 40))
  room.obey(:switch_off(gannet_head_to_skarvik))
  run_to(edit room, 199)
  room.obey(:switch_on(gannet_head_to_skarvik))
  if how == "loss" { room.give_up() }
  run_to(edit room, 200)
  expect bests.record(attempt_in(room)) == (how == "hint")
  expect bests.at(:too_much_wind)
    == (if how == "hint" { Best { stars: 3, ticks: 200 } } else { none })
}

fn saved(stars: Int, ticks: Int) -> Bests? {
  json.try_decode<Bests>(
    json.fill(`{"by_shift":[["share_the_load",{"stars":?,"ticks":?}]]}`, stars, ticks)
  )
}

test "a saved best that no win could have given is unreadable" {
  expect saved(1, 400)?.at(:share_the_load) == Best { stars: 1, ticks: 400 }
  (stars, ticks) = each((0, 158), (4, 158), (3, 0), (3, -1), (3, 401), (3, Int.max_value()))
  expect saved(stars, ticks) is none
}
