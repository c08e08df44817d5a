import ./orders { Refusal, cable_left }

const trunk = 1
const spur_to_ensom = 16
const first_bypass = 17

fn run(edit game: Game, seconds: Int) -> List<News> {
  var news = List<News>()
  for _ in 0..seconds * 10 { news.append(game.tick()) }
  news
}

fn names(news: [News], what: Happening) -> List<Text> {
  news.filter(item => item.what == what).map(item => map.name_of(item.line))
}

test "switching off the dam's trunk in the evening starts a cascade that blacks out districts" {
  var game = Game(time: 18 * ticks_per_hour)
  game.obey(:switch_off(trunk))
  expect names(run(edit game, 2), :tripped) == []
  expect game.grid.dark_count() == 0

  tripped = names(run(edit game, 12), :tripped)
  expect tripped.first() == "Raven Pass–Havnby" and tripped.size >= 3
  expect game.grid.island_count() > 1 and game.grid.dark_count() > 0
}

test "a bypass keeps a town lit while its only line is off, until it's reeled in" {
  var game = Game()
  game.obey(:string_bypass(:raven_pass, :ensom))
  game.obey(:switch_off(spur_to_ensom))
  expect (game.grid.dark_count(), cable_left(game.grid.lines)) == (0, 72)

  game.obey(:reel_in(first_bypass))
  expect (game.grid.dark_count(), cable_left(game.grid.lines)) == (2, 100)
}

test "raising one station lowers the dam by as much" {
  var game = Game()
  before = game.grid.stations[0].output
  game.obey(:set_target(:gas, Plant.gas.usual_target + 70))
  expect game.grid.stations[0].output == before - 70
}

test "orders that make no sense are refused" {
  var game = Game()
  game.obey(:string_bypass(:raven_pass, :ensom))
  expect game.obey(:string_bypass(:ensom, :raven_pass)) fails Refusal.already_strung
  expect game.obey(:string_bypass(:ensom, :ensom)) fails Refusal.same_place
  expect game.obey(:string_bypass(:highfell, :skarvik)) fails Refusal.not_enough_cable
  expect game.obey(:reel_in(spur_to_ensom)) fails Refusal.permanent_line
  expect game.obey(:switch_off(first_bypass + 1)) fails Refusal.no_such_line
}
