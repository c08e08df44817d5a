import ./line_numbers {
  elk_ford_to_havnby, first_bypass, highfell_to_elk_ford, highfell_to_raven_pass,
  raven_pass_to_havnby,
}
import ./shifts { Shift }
import ./control_room { ControlRoom }
import ./drawn_play { drawn_games }
import ./weather { ticks_per_day }

data Played { game: Game, given: List<Order> = [], trips: Int = 0 }

fn play(seed: Int, ticks: Int) -> Played {
  var played = Played { game: Game(seed) }
  for tick in 1..=ticks {
    played.trips += played.game.tick().count(news => news.what == :tripped)
    if tick % 20 == 0 and advice(played.game) is some(order) {
      played.game.obey(order)
      played.given.push(order)
    }
  }

  played
}

test "the first three jobs need nothing, a lever and a bypass, in that order" {
  var needs = List<Text>(), need = "nothing"
  for order in play(1, 800).given {
    match order {
      :switch_off(_) => needs.push(replace(edit need, "nothing"))
      :set_target(_, _) => if need == "nothing" { need = "a lever" }
      :string_bypass(_, _, _) => need = "a bypass"
      else => {}
    }
  }

  expect needs[..3] == ["nothing", "a lever", "a bypass"]
}

test "her advice overloads no line while another is still tripped" {
  var game = Game()
  trunk = each(highfell_to_elk_ford, elk_ford_to_havnby)
  game.obey(:switch_off(trunk))
  while not game.tick().any(news => news.what == :tripped) {}
  game.obey(:switch_on(trunk))
  for _ in 0..4 {
    if advice(game) is some(order) { game.obey(order) }
    for id in 0..game.grid.lines.size { expect game.grid.load_percent(id) <= 100 }
  }
}

test "she doesn't advise switching a line back on until it's cold" {
  var game = Game()
  game.obey(:switch_off(highfell_to_elk_ford))
  for _ in 0..20 { _ = game.tick() }
  game.obey(:switch_on(highfell_to_elk_ford))
  game.obey(:switch_off(raven_pass_to_havnby))
  for _ in 0..57 {
    expect advice(game) != :switch_on(raven_pass_to_havnby)
    _ = game.tick()
  }

  expect advice(game) == :switch_on(raven_pass_to_havnby)
}

test "a bypass that's too hot to reel in doesn't keep her from another saving" {
  var game = Game()
  game.obey(:string_bypass(:highfell, :elk_ford, :on))
  game.obey(:switch_off(highfell_to_elk_ford))
  for _ in 0..50 { _ = game.tick() }
  game.obey(:switch_on(highfell_to_elk_ford))
  game.obey(:set_target(:gas, 65))
  expect saving(game.grid, game.grid, game.limits) == :set_target(:gas, 60)
}

// Her claim would allow an engineer who never dares to move.
test "she takes over from careless play, and gets the lines back on and the repairs going" {
  set_time_limit(120s)
  var game = copy drawn_games(each(0..12), 30)[29]
  mended = copy game.score.mended
  for tick in 1..=1800 {
    _ = game.tick()
    if tick % 20 == 0 and advice(game) is some(order) { game.obey(order) }
  }

  expect game.score.mended > mended and game.grid.lines.count(line => line.breaker == :off) <= 1
}

test "the game can be played well, right into the depth of winter" {
  set_time_limit(120s)
  played = play(each(1, 2, 3), 8 * ticks_per_day)
  expect played.game.score.mended >= 80 and played.trips == 0
}

test "she wins each shift that she plays from the start, and none of her moves is refused" {
  var room = ControlRoom.of_shift(each(Shift.all))
  while not room.is_over() {
    _ = room.tick()
    if room.game.time % 20 == 0 and advice(room.game) is some(order) {
      room.obey_engineer(order, "")
    }
  }

  expect room.attempt?.ending == :won and room.attempt?.was_helped == true
}

test "when only a bypass stands in the way of a win, she says to reel it in" {
  var game = Game.of_shift(:big_three)
  for order in [
    Order.string_bypass(:highfell, :havnby, :on),
    :set_target(:gas, 90),
    :set_target(:wood, 60),
  ] {
    game.obey(order)
  }

  for id in [elk_ford_to_havnby, highfell_to_raven_pass, highfell_to_elk_ford] {
    game.obey(:switch_off(id))
    while game.wear.is_worn(id) { _ = game.tick() }
    game.obey(:switch_on(id))
  }

  // Without the bypass, this leaves a line fuller than she'd like in free play.
  game.obey(:set_target(:gas, 15))
  game.obey(:set_target(:wood, 40))
  expect strain(forecast(game.grid, [:reel_in(first_bypass)], game.limits), comfortable_percent) > 0
  expect advice(game) == :reel_in(first_bypass)
}
