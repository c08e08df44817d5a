// The moves that tests of free play have in common.
import ./game { Game, News }
import ./line_numbers { highfell_to_elk_ford }

pub fn run_ticks(edit game: Game, ticks: Int) -> List<News> {
  var news = List<News>()
  for _ in 0..ticks { news.append(game.tick()) }
  news
}

pub fn run_seconds(edit game: Game, seconds: Int) -> List<News> {
  run_ticks(edit game, seconds * 10)
}

// A bypass has taken the load of Highfell–Elk Ford, which is off, and has been heating for 5
// seconds.
pub fn with_hot_bypass() -> Game {
  var game = Game()
  game.obey(:string_bypass(:highfell, :elk_ford, :on))
  game.obey(:switch_off(highfell_to_elk_ford))
  _ = run_seconds(edit game, 5)
  game
}

// Raven Pass–Havnby is hot from 2 seconds without Highfell–Elk Ford, which is now back on.
pub fn with_hot_line() -> Game {
  var game = Game()
  game.obey(:switch_off(highfell_to_elk_ford))
  _ = run_seconds(edit game, 2)
  game.obey(:switch_on(highfell_to_elk_ford))
  game
}
