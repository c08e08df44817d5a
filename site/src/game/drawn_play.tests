// Careless play on the fjord, for tests that need games in all sorts of states.
import random
import ./game { Game }
import ./map { Place, Plant }
import ./orders { Order, Refusal }
import ./weather { ticks_per_day }

// The game after each of `count` moves, from a start at any time in the first week.
pub fn drawn_games(seed: Int, count: Size) -> List<Game> {
  var dice = random.new(seed), games = List<Game>()
  var game = Game(seed, time: dice.below(7 * ticks_per_day))
  while games.size < count {
    for _ in 0..dice.below(25) { _ = game.tick() }
    game.obey(drawn_order(edit dice, game)) catch Refusal(_) { continue }
    games.push(game)
  }

  games
}

// It names a line that exists, but it may be refused for another reason.
pub fn drawn_order(edit dice: random.Rng, game: Game) -> Order {
  lines = game.grid.lines
  id = dice.below(lines.size)
  match dice.below(8) {
    0 | 1 => :switch_off(id)
    2 => :switch_on(lines.find_where(line => not line.is_closed()) else id)
    3 | 4 => :string_bypass(drawn_place(edit dice), drawn_place(edit dice), :on)
    5 => :reel_in(lines.size - 1 - dice.below(3))
    else => :set_target(Plant.all[dice.below(Plant.all.size)], u16(dice.below(221)))
  }
}

fn drawn_place(edit dice: random.Rng) -> Place { Place.all[dice.below(Place.all.size)] }

test "drawn play reaches calm grids, trips, blackouts, several islands and several bypasses" {
  grids = [1, 2, 3, 4].flat_map(seed => drawn_games(seed, 30).map(game => game.grid))
  expect grids.count(grid => grid.island_count() == 1 and grid.dark_count() == 0) >= 10
  expect grids.count(grid => grid.lines.any(line => line.breaker == :tripped)) >= 10
  expect grids.count(grid => grid.island_count() >= 3 and grid.dark_count() > 0) >= 10
  expect grids.count(grid => grid.lines.size >= map.lines.size + 2) >= 10
}
