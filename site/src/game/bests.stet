// The player's best win at each shift.
import json { Json }
import ./attempt { Attempt, Stars }
import ./shifts { Shift }

pub data Best is Json { stars: Stars, ticks: Size }

// More stars are better, and then fewer ticks.
spec fn is_as_good(a: Best, b: Best) -> Bool {
  a.stars > b.stars or (a.stars == b.stars and a.ticks <= b.ticks)
}

pub type Bests { by_shift: Map<Shift, Best> = Map() }
  // What's saved counts as unreadable if no win could have given it.
  claim every shift, best in @by_shift { 1 <= best.ticks <= shift.ticks() }
  // A best never gets worse.
  claim every method {
    every shift, was in old @by_shift { @by_shift.get(shift) is some(now) and is_as_good(now, was) }
  }

pub Bests is Json

pub fn Bests.new() -> Bests { Bests {} }

pub fn Bests.at(self, shift: Shift) -> Best? { @by_shift.get(shift) }

// Returns true if the attempt sets a new best.
pub fn Bests.record(edit self, attempt: Attempt) -> Bool {
  // Only the player's own win counts, and it does unless there's already one as good.
  claim if attempt.stars() is some(stars) and not attempt.was_helped {
    win = Best { stars, ticks: attempt.ticks }
    result == not (old @at(attempt.shift) is some(was) and is_as_good(was, win))
      and (not result or @at(attempt.shift) == win)
  } else {
    not result
  }

  claim every shift: Shift {
    (result and shift == attempt.shift) or @at(shift) == old @at(shift)
  }

  stars = attempt.stars() else return false
  if attempt.was_helped { return false }
  if @at(attempt.shift) is some(best) and (-best.stars, best.ticks) <= (-stars, attempt.ticks) {
    return false
  }

  @by_shift[attempt.shift] = Best { stars, ticks: attempt.ticks }
  true
}
