import ../game/weather { ticks_per_hour }

const trunk = 1

test "a forecast names the line that would be worst off, until enough is done for it" {
  var game = Game(time: 18 * ticks_per_hour)
  expect prediction([:switch_off(trunk)], game.grid) == Caption {
    text: "If you switch off Highfell–Elk Ford, Raven Pass–Havnby will be at 183%.",
    tone: :bad,
  }

  game.obey(:set_target(:gas, 80))
  game.obey(:set_target(:wood, 60))
  expect prediction([:switch_off(trunk)], game.grid).tone == :bad
  game.obey(:string_bypass(:highfell, :elk_ford))
  expect prediction([:switch_off(trunk)], game.grid).tone == :good
}

test "a forecast says if the cable won't reach" {
  expect prediction([:string_bypass(:gannet_head, :timberly)], Game().grid).text
    == explain(:not_enough_cable)
}

test "each island is listed with its own balance" {
  var game = Game(time: 18 * ticks_per_hour)
  for id in [3, 14] { game.obey(:switch_off(id)) }
  expect island_balances(game.grid) == [
    Balance { name: "Highfell and 9 more", generated: 408, used: 408 },
    Balance { name: "Gannet Head and 2 more", generated: 65, used: 65 },
  ]
}
