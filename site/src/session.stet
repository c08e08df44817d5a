// The game that's being played. It's kept apart from the picture, so it outlives a lost GPU.
import widgets/toasts
import ./controls/captions
import ./game/game { Game, News }
import ./game/map { name_of }
import ./game/orders { Order }
import ./grid/line { ticks_per_second }

pub var game = Game(seed: Random.below(1_000_000))
pub var is_paused = false
var unspent_ticks = 0.0

// Ticks are all the same length, whatever the screen's frame rate.
pub fn advance(seconds: F64) -> List<News> {
  var news = List<News>()
  @unspent_ticks += seconds * ticks_per_second
  while @unspent_ticks >= 1.0 {
    @unspent_ticks -= 1.0
    news.append(@game.tick())
  }

  for item in news { announce(item) }
  news
}

fn announce(news: News) {
  name = name_of(news.line)
  match news.what {
    :tripped => toasts.show("{name} has tripped.")
    :worn => toasts.show("{name} is wearing out.")
    :mended(fee) => toasts.show("{name} is mended, for {fee.with_commas()} crowns.", kind: :success)
    :reclosed => {}
  }
}

pub fn toggle_pause() { @is_paused = not @is_paused }

pub fn give(order: Order) {
  @game.obey(order) catch refusal { toasts.show(captions.explain(refusal)) }
}
