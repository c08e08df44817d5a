// One try at a shift: what has gone wrong so far, and how it ended.
import ../grid/grid { Grid }
import ./chores { Chores, is_all_done }
import ./game { Game }
import ./shifts { Shift }

pub type Ending = won | out_of_time | gave_up
pub type Stars = Int where 1 <= it <= 3

pub type Attempt {
  pub readonly shift: Shift,
  pub readonly ticks: Size = 0,
  pub readonly ending: Ending? = none,
  pub readonly got_hot: Bool = false,
  pub readonly has_tripped: Bool = false,
  pub readonly went_dark: Bool = false,
  // Whether the engineer has made a move.
  pub readonly was_helped: Bool = false,
  // The grid as each tick left it. The running game doesn't store this.
  pub readonly seen: ProofOnly<List<Grid>> = proof_only([]),
}
  claim @seen.size == @ticks
  claim @got_hot == ever_hot(@seen)
  claim @has_tripped == ever_tripped(@seen)
  claim @went_dark == ever_dark(@seen)
  // No shift runs past its deadline, and none is won without a tick.
  claim @ticks < @shift.ticks() or (@ticks == @shift.ticks() and @ending is not none)
  claim @ticks > 0 or @ending != :won

spec fn ever_hot(seen: [Grid]) -> Bool {
  any grid in seen {
    any line in grid.lines { line.heat > 0 }
  }
}

spec fn ever_tripped(seen: [Grid]) -> Bool {
  any grid in seen {
    any line in grid.lines { line.breaker == :tripped }
  }
}

spec fn ever_dark(seen: [Grid]) -> Bool {
  any grid in seen {
    any district in grid.districts { not district.is_lit }
  }
}

pub fn Attempt.new(shift: Shift) -> Attempt { Attempt { shift } }

pub fn Attempt.is_over(self) -> Bool { @ending is not none }

// `game` is as the tick has left it.
pub fn Attempt.note_tick(edit self, game: Game) {
  proved require not @is_over()
  claim follows_tick(old self, self, game)

  grid = game.grid
  @ticks += 1
  @seen = proof_only(@seen + [grid])
  if grid.lines.any(line => line.is_hot()) { @got_hot = true }
  if grid.lines.any(line => line.breaker == :tripped) { @has_tripped = true }
  if grid.dark_count() > 0 { @went_dark = true }

  if Chores.of(game).are_done() {
    @ending = :won
  } else if @ticks == @shift.ticks() {
    @ending = :out_of_time
  }
}

// The first tick that leaves all done wins, even if it's the one that reaches the deadline.
pub spec fn follows_tick(before: Attempt, after: Attempt, game: Game) -> Bool {
  after.shift == before.shift
    and after.was_helped == before.was_helped
    and after.ticks == before.ticks + 1
    and after.seen == before.seen + [game.grid]
    and (after.ending == :won) == is_all_done(game)
    and (after.ending == :out_of_time)
      == (after.ticks == after.shift.ticks() and not is_all_done(game))
    and after.ending != :gave_up
}

pub fn Attempt.note_help(edit self) { @was_helped = true }

pub fn Attempt.give_up(edit self) {
  proved require not @is_over()

  @ending = :gave_up
}

pub fn Attempt.stars(self) -> Stars? {
  claim (result is not none) == (@ending == :won)
  claim if result is some(stars) {
    (stars == 3) == (not ever_hot(@seen) and not ever_dark(@seen))
      and (stars == 2) == (ever_hot(@seen) and not ever_tripped(@seen) and not ever_dark(@seen))
  }

  if @ending != :won { return none }
  if @went_dark { 1 } else if not @got_hot { 3 } else if not @has_tripped { 2 } else { 1 }
}
