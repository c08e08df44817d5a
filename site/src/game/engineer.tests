import ./control_room { ControlRoom }
import ./drawn_play { drawn_games }
import ./game_play { with_hot_bypass, with_hot_line }
import ./line_numbers {
  elk_ford_to_havnby, first_bypass, highfell_to_elk_ford, highfell_to_raven_pass,
  raven_pass_to_havnby,
}
import ./shifts { Shift }
import ./weather { ticks_per_day }

data Played { room: ControlRoom, given: List<Order> = [], trips: Int = 0 }

// She plays for this many ticks, or until the shift is over. A refused move fails the test.
fn let_her_play(take room: ControlRoom, ticks: Int) -> Played {
  var played = Played { room }
  for tick in 1..=ticks {
    if played.room.is_over() { break }
    played.trips += played.room.tick().count(news => news.what == :tripped)
    if tick % ticks_per_move == 0 and advice(played.room.game) is some(order) {
      played.room.obey_engineer(order, "")
      played.given.push(order)
    }
  }

  played
}

test "the first three jobs need nothing, a lever and a bypass, in that order" {
  var needs = List<Text>(), need = "nothing"
  for order in let_her_play(ControlRoom(Game(seed: 1)), 800).given {
    match order {
      :switch_off(_) => needs.push(replace(edit need, "nothing"))
      :set_target(_, _) => if need == "nothing" { need = "a lever" }
      :string_bypass(_, _, _) => need = "a bypass"
      else => {}
    }
  }

  expect needs[..3] == ["nothing", "a lever", "a bypass"]
}

test "her advice overloads no line while another is still tripped" {
  var game = Game()
  trunk = each(highfell_to_elk_ford, elk_ford_to_havnby)
  game.obey(:switch_off(trunk))
  while not game.tick().any(news => news.what == :tripped) {}
  game.obey(:switch_on(trunk))
  for _ in 0..4 {
    if advice(game) is some(order) { game.obey(order) }
    for id in 0..game.grid.lines.size { expect game.grid.load_percent(id) <= 100 }
  }
}

test "she doesn't advise switching a line back on until it's cold" {
  var game = with_hot_line()
  game.obey(:switch_off(raven_pass_to_havnby))
  for _ in 0..57 {
    expect advice(game) != :switch_on(raven_pass_to_havnby)
    _ = game.tick()
  }

  expect advice(game) == :switch_on(raven_pass_to_havnby)
}

test "a bypass that's too hot to reel in doesn't keep her from another saving" {
  var game = with_hot_bypass()
  game.obey(:switch_on(highfell_to_elk_ford))
  game.obey(:set_target(:gas, 65))
  expect saving(game.grid, game.grid, game.limits) == :set_target(:gas, 60)
}

// Her claim would allow an engineer who never dares to move.
test "she takes over from careless play, and gets the lines back on and the repairs going" {
  set_time_limit(120s)
  careless = copy drawn_games(each(0..12), 30)[29]
  game = let_her_play(ControlRoom(careless), 1800).room.game
  expect game.score.mended > careless.score.mended
  expect game.grid.lines.count(line => line.breaker == :off) <= 1
}

test "the game can be played well, right into the depth of winter" {
  set_time_limit(120s)
  played = let_her_play(ControlRoom(Game(seed: each(1, 2, 3))), 8 * ticks_per_day)
  expect played.room.game.score.mended >= 80 and played.trips == 0
}

test "she wins each shift that she plays from the start, and none of her moves is refused" {
  shift = each(Shift.all)
  room = let_her_play(ControlRoom.of_shift(shift), shift.ticks()).room
  expect room.attempt?.ending == :won and room.attempt?.was_helped == true
}

test "when only a bypass stands in the way of a win, she says to reel it in" {
  var game = Game.of_shift(:big_three)
  for order in [
    Order.string_bypass(:highfell, :havnby, :on),
    :set_target(:gas, 90),
    :set_target(:wood, 60),
  ] {
    game.obey(order)
  }

  for id in [elk_ford_to_havnby, highfell_to_raven_pass, highfell_to_elk_ford] {
    game.obey(:switch_off(id))
    while game.wear.is_worn(id) { _ = game.tick() }
    game.obey(:switch_on(id))
  }

  // Without the bypass, this leaves a line fuller than she'd like in free play.
  game.obey(:set_target(:gas, 15))
  game.obey(:set_target(:wood, 40))
  expect strain(forecast(game.grid, [:reel_in(first_bypass)], game.limits), comfortable_percent) > 0
  expect advice(game) == :reel_in(first_bypass)
}
