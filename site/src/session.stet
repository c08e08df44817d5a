// The game that's being played. It's kept apart from the picture, so it outlives a lost GPU.
import storage
import widgets/toasts
import ./controls/captions
import ./game/attempt { Attempt }
import ./game/bests { Bests }
import ./game/control_room { ControlRoom }
import ./game/engineer { ticks_per_move }
import ./game/game { Game, News }
import ./game/orders { Order, Refusal }
import ./game/shifts { Shift }
import ./game/trips { TripLog }
import ./grid/line { ticks_per_second }

var room = free_play()
pub var games_started = 1
pub var is_paused = false
pub var is_engineer_on_duty = false
var unspent_ticks = 0.0

live saved = storage.slot("bests", Bests(), shows_notice: false)
pub live bests: Bests = @saved.value
pub live are_bests_unsaved = @saved.has_failed

// Whether the game in play has set a best.
pub var is_new_best = false

pub live game: Game = @room.game
pub live attempt: Attempt? = @room.attempt
pub live trips: TripLog = @room.trips
pub live is_over = @room.is_over()

// It's none when there's nothing to undo.
pub live undo_tip: Text? = @room.undoing.map(order => captions.undo_tip(order, @room.game))

pub live engineer_says: Text = match @room.remark {
  :greeting => "I'm here if you need me."
  :hint(order) => "I'd {captions.describe(order, @room.game.grid)}."
  :no_hint if @is_over => "The shift is over."
  :no_hint => "I'd wait for now."
  :own_move(words) => "Let's {words}."
}

fn free_play() -> ControlRoom { ControlRoom(Game(seed: Random.below(1_000_000))) }

// With no shift, it's free play.
pub fn start(shift: Shift?) {
  @room = if shift is some(chosen) { ControlRoom.of_shift(chosen) } else { free_play() }
  (@is_paused, @is_engineer_on_duty, @unspent_ticks) = (shift is not none, false, 0.0)
  @is_new_best = false
  @games_started += 1
}

pub fn give_up() { @room.give_up() }

// Ticks are all the same length, whatever the screen's frame rate.
pub fn advance(seconds: F64) -> List<News> {
  var news = List<News>()
  @unspent_ticks += seconds * ticks_per_second
  while @unspent_ticks >= 1.0 and not @is_over {
    @unspent_ticks -= 1.0
    news.append(@room.tick())
    if @attempt is some(attempt) and attempt.is_over() { keep_if_best(attempt) }
    if @is_engineer_on_duty and @game.time % ticks_per_move == 0 { let_engineer_move() }
  }

  for item in news { announce(item) }
  news
}

fn keep_if_best(attempt: Attempt) {
  // Nothing is saved without a new best, so what's unreadable is left as it is until then.
  var known = copy @bests
  if known.record(attempt) {
    @is_new_best = @saved.change(newest => newest.record(attempt))
  }
}

fn announce(news: News) {
  name = news.line.name()
  match news.what {
    :tripped => toasts.show("{name} has tripped.")
    :worn => toasts.show("{name} is wearing out.")
    :mended(fee) => toasts.show("{name} is mended, for {fee.with_commas()} crowns.", kind: :success)
    :reclosed => {}
  }
}

pub fn toggle_pause() { @is_paused = not @is_paused }

pub fn give(order: Order) {
  @room.obey(order) catch refusal { toasts.show(captions.explain(refusal, @game.grid)) }
}

pub fn undo() {
  @room.undo() catch refusal { toasts.show(captions.explain(refusal, @game.grid)) }
}

pub fn toggle_engineer() { @is_engineer_on_duty = not @is_engineer_on_duty }

pub fn ask_for_hint() { @room.ask_for_hint() }

fn let_engineer_move() {
  order = engineer.advice(@game) else return
  words = captions.describe(order, @game.grid)
  @room.obey_engineer(order, words) catch Refusal(_) { panic("her moves are never refused") }
}
