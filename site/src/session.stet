// The game that's being played. It's kept apart from the picture, so it outlives a lost GPU.
import widgets/toasts
import ./controls/captions
import ./game/game { Game, News }
import ./game/orders { Order }
import ./grid/line { ticks_per_second }

pub var game = Game(seed: Random.below(1_000_000))
var unspent_ticks = 0.0

// Ticks are all the same length, whatever the screen's frame rate.
pub fn advance(seconds: F64) -> List<News> {
  var news = List<News>()
  @unspent_ticks += seconds * ticks_per_second
  while @unspent_ticks >= 1.0 {
    @unspent_ticks -= 1.0
    news.append(@game.tick())
  }

  news
}

pub fn give(order: Order) {
  @game.obey(order) catch refusal { toasts.show(captions.explain(refusal)) }
}
