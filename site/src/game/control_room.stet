// A game, how its shift is going if it has one, what can be undone, and what the engineer says.
import ./attempt { Attempt, follows_tick }
import ./chores { is_all_done }
import ./engineer { is_good_advice }
import ./game { Game, News }
import ./history
import ./orders { Limits, Order }
import ./settings { are_alike, settings_of }
import ./shifts { Shift }
import ./trips { TripLog }
import ./undo { Obeyed, can_only_be_too_hot_or_late, latest, reversal, takes_back }

// A move that she has made is kept as words, since the line that it named may have gone.
pub type Remark = greeting | hint(Order) | no_hint | own_move(words: Text)

// In free play there's no attempt, and the log of trips stays empty.
pub type ControlRoom {
  pub readonly game: Game,
  pub readonly attempt: Attempt? = none,
  pub readonly trips: TripLog,
  pub readonly remark: Remark = :greeting,
  // The order that an undo would give.
  pub readonly undoing: Order? = none,
  // The last order, unless it has been undone. The running game doesn't store this.
  last: ProofOnly<Obeyed?> = proof_only(none),
}
  claim (@undoing is none) == (@last is none)
  claim if @undoing is some(order) and @last is some(obeyed) {
    takes_back(order, obeyed, settings_of(@game.grid))
  }
  claim if @undoing is some(order) {
    can_only_be_too_hot_or_late(order, @game.grid.lines, @game.limits)
  }
  // Only an order moves a switch, a bypass or a lever, or changes what an undo takes back.
  claim every method except [obey, obey_engineer, undo] {
    identical(@last, old @last) and settings_of(@game.grid) == settings_of(old @game.grid)
  }
  // A hint that's showing would be obeyed, and would do no harm, on the grid as it stands.
  claim if @remark is :hint(order) { is_good_advice(order, @game.grid, @game.limits) }
  // One that has gone stays gone until it's asked for.
  claim every method except [ask_for_hint] { @remark is not :hint(_) or @remark == old @remark }
  claim if @attempt is some(attempt) { is_game_of(attempt, @game) }
  // Only a tick wins a shift or costs a star, and no move of the engineer's is ever forgotten.
  claim every method except [tick] {
    if old @attempt is some(before) { @attempt is some(after) and is_no_further(before, after) }
  }
  // Nothing changes a shift once it has ended.
  claim every method {
    not (old self).is_over()
      or (identical(@game, old @game)
        and identical(@attempt, old @attempt)
        and identical(@trips, old @trips))
  }

// The game keeps to the shift's limits and its clock, and one that's been won has nothing undone.
spec fn is_game_of(attempt: Attempt, game: Game) -> Bool {
  shift = attempt.shift
  game.limits == Limits { cable: shift.cable, keeps_air_clear: true, is_over: attempt.is_over() }
    and game.time == shift.start() + attempt.ticks
    and not game.wear.is_endless
    and (attempt.ending != :won or is_all_done(game))
}

spec fn is_no_further(before: Attempt, after: Attempt) -> Bool {
  after.shift == before.shift
    and after.seen == before.seen
    and (after.ending == before.ending or after.ending == :gave_up)
    and (after.was_helped or not before.was_helped)
}

pub fn ControlRoom.new(take game: Game) -> ControlRoom {
  claim result.undoing is none

  ControlRoom { trips: TripLog(game.grid), game }
}

pub fn ControlRoom.of_shift(shift: Shift) -> ControlRoom {
  claim result.attempt is some(attempt) and attempt.shift == shift and attempt.ticks == 0
  claim not result.is_over() and result.attempt?.was_helped == false
  claim result.undoing is none

  game = Game.of_shift(shift)
  ControlRoom { trips: TripLog(game.grid), game, attempt: Attempt(shift) }
}

pub fn ControlRoom.is_over(self) -> Bool { @attempt is some(attempt) and attempt.is_over() }

pub fn ControlRoom.tick(edit self) -> List<News> {
  claim if old @attempt is some(before) and not before.is_over() {
    @attempt is some(after) and follows_tick(before, after, @game)
  }

  // A hint stays until the first tick when it has gone bad, and no tick brings one back.
  claim if old @remark is :hint(order) and not is_good_advice(order, @game.grid, @game.limits) {
    @remark == :greeting
  } else {
    @remark == old @remark
  }

  if @is_over() { return [] }
  news = @game.tick()
  proof if @undoing is some(order) {
    undo.ticks_keep_it_allowed(order, old @game.grid.lines, @game.grid.lines, @game.limits)
  }

  if edit @attempt is some(attempt) {
    attempt.note_tick(@game)
    @trips.note_tick(@game, news)
    if attempt.is_over() { @game.end() }
  }

  if @remark is :hint(order) and not engineer.is_advisable(order, @game.grid, @game.limits) {
    @remark = :greeting
  }

  news
}

// Fails with an `orders.Refusal` if the order can't be carried out.
pub fn ControlRoom.obey(edit self, order: Order) {
  claim if fails { identical(self, old self) } else { @remark == :greeting }
  claim fails == (orders.objection(order, old @game.grid.lines, old @game.limits) is not none)
  claim if (old self).is_over() { fails }
  claim if succeeds {
    identical(@last, some(latest(order, old @game.grid, old @last)))
  }

  // The player's order neither ends a shift nor counts as help.
  claim identical(@attempt, old @attempt)

  before = copy @game.grid
  @game.obey(order)
  proof undo.reversals_take_back(order, before, @game.grid, @undoing, @last)
  proof undo.reversals_are_allowed(order, before, @game.grid.lines, @undoing, @game.limits)
  @undoing = reversal(order, before, @undoing)
  @last = proof_only(latest(order, before, @last))
  if @attempt is not none { @trips.note_order(order, before.lines, @game.grid) }

  // Any hint was about the grid as it was before.
  @remark = :greeting
}

// Does nothing if there's nothing to undo. Fails with an `orders.Refusal` if a line is too hot or
// the shift is over, and then the order is still there to be undone.
pub fn ControlRoom.undo(edit self) {
  // It sets everything as it was before the last order, and does so only once.
  claim if old @last is some(obeyed) and succeeds {
    are_alike(settings_of(@game.grid), settings_of(obeyed.before)) and @last is none
  } else {
    identical(self, old self)
  }

  // It's one order, which is only ever refused for heat or because the shift is over.
  claim if old @undoing is some(order) {
    fails == (orders.objection(order, old @game.grid.lines, old @game.limits) is not none)
      and (fails or orders.is_obeyed(order, old @game.grid, @game.grid))
  } else {
    succeeds
  }

  // It cheats no relay, and takes back no time, crowns, repair or help.
  claim history.hot_lines_stay(old @game.grid.lines, @game.grid.lines)
  claim @game.time == old @game.time and @game.score == old @game.score
  claim identical(@game.wear, old @game.wear) and identical(@attempt, old @attempt)

  // Like any order, it takes a hint away.
  claim if old @undoing is not none and succeeds { @remark == :greeting }

  order = @undoing else return
  @obey(order)
  proof settings.orders_set_what_they_say(order, old @game.grid, @game.grid)
  @undoing = none
  @last = proof_only(none)
}

// The engineer's own move, which she tells of in these words.
pub fn ControlRoom.obey_engineer(edit self, order: Order, take words: Text) {
  claim if fails { identical(self, old self) }
  claim if succeeds { @remark is not :hint(_) }
  claim if succeeds and @attempt is some(attempt) { attempt.was_helped }
  claim if succeeds {
    identical(@last, some(latest(order, old @game.grid, old @last)))
  }

  @obey(order)
  if edit @attempt is some(attempt) { attempt.note_help() }
  @remark = :own_move(words)
}

pub fn ControlRoom.give_up(edit self) {
  claim if old @attempt is some(before) and not before.is_over() { @attempt?.ending == :gave_up }

  if edit @attempt is some(attempt) and not attempt.is_over() {
    attempt.give_up()
    @game.end()
    @remark = :greeting
  }
}

pub fn ControlRoom.ask_for_hint(edit self) {
  claim identical(@attempt, old @attempt)

  @remark = if engineer.advice(@game) is some(order) { :hint(order) } else { :no_hint }
}
