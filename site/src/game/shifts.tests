import ./game { Game }
import ./game_play { run_ticks }
import ./line_numbers { raven_pass_to_havnby }
import ./orders { Refusal, cable_left }
import ./map
import ./crew

test "each shift starts as its row says, with all well, the usual levers and the crew at their pad" {
  (shift, row) = each(
    (Shift.share_the_load, "Day 1, 17:00 to Day 1, 21:00 with 0 km: Raven Pass–Havnby"),
    (Shift.too_much_wind, "Day 3, 01:00 to Day 3, 05:00 with 0 km: Gannet Head–Skarvik"),
    (
      Shift.end_of_the_line,
      "Day 2, 16:00 to Day 3, 00:00 with 30 km: Norwick–Ensom Highfell–Ostdal",
    ),
    (Shift.wait_for_night, "Day 2, 19:00 to Day 3, 05:00 with 0 km: Highfell–Elk Ford"),
    (
      Shift.big_three,
      "Day 4, 18:00 to Day 5, 01:00 with 60 km: Highfell–Raven Pass Highfell–Elk Ford Elk Ford–Havnby",
    ),
  )

  game = Game.of_shift(shift)
  (from, to) = (weather.clock_text(game.time), weather.clock_text(shift.deadline()))
  worn = game.wear.jobs.map(job => map.name_of(map.lines[job.line])).join(" ")
  expect "{from} to {to} with {cable_left(game.grid.lines, game.limits)} km: {worn}" == row
  expect game.grid.lines == map.lines and game.wear.jobs.all(job => job.age == 0)
  expect game.grid.stations.map(station => station.target) == [0, 130, 60, 40]
  expect game.crew.at == crew.helipad and game.grid.is_well()
}

test "a shift's lines weaken as usual, and no other wears out, even once they're mended" {
  var game = Game.of_shift(:share_the_load)
  _ = run_ticks(edit game, 900)
  expect game.wear.jobs.size == 1 and game.grid.lines[raven_pass_to_havnby].rating == 49

  game.obey(:switch_off(raven_pass_to_havnby))
  _ = run_ticks(edit game, 900)
  expect game.wear.jobs.is_empty() and game.score.mended == 1
}

test "a shift has its own cable and keeps the air clear, and free play is as it was" {
  var game = Game.of_shift(:end_of_the_line)
  expect game.obey(:string_bypass(:norwick, :ensom, :on)) fails Refusal.helicopter_needs_air
  expect game.obey(:string_bypass(:highfell, :havnby, :on)) fails Refusal.not_enough_cable
  game.obey(:string_bypass(:raven_pass, :ensom, :on))
  expect cable_left(game.grid.lines, game.limits) == 2

  game = Game()
  game.obey(:string_bypass(:norwick, :ensom, :on))
  expect cable_left(game.grid.lines, game.limits) == 77
}
