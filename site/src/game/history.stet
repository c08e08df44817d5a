// The rules that look back over a game, whatever orders came between its ticks. `past` has the grid
// as it stood during each tick so far, with the latest last. Only proofs use this.
import ../grid/grid { Grid }
import ../grid/line { Line, is_over, obeys_relay, ticks_per_second }
import ./map
import ./orders { Order, lines_obey }

// A bypass's number changes when an earlier one is reeled in, so it's known by its ends, which no
// other bypass has (layout.stet). This is kept apart from `LineKey`, so that a slip there can't
// change what the claims say.
pub spec type Identity = permanent(id: Int) | bypass(from: Int, to: Int)

pub spec fn identity(id: Int, line: Line) -> Identity {
  if id < map.lines.size { :permanent(id) } else { :bypass(line.from, line.to) }
}

spec fn is_overloaded_in(grid: Grid, wanted: Identity) -> Bool {
  any id, line in grid.lines {
    identity(id, line) == wanted and line.breaker == :on and is_over(line, grid.flows[id])
  }
}

pub spec fn was_overloaded_for(ticks: Int, line: Identity, past: [Grid]) -> Bool {
  opaque
  ticks <= past.size
    and (every tick in past.size - ticks..past.size { is_overloaded_in(past[tick], line) })
}

pub spec fn was_off_for(ticks: Int, id: Size, past: [Grid]) -> Bool {
  ticks <= past.size
    and (every tick in past.size - ticks..past.size {
      id < past[tick].lines.size and past[tick].lines[id].breaker == :off
    })
}

// A line that has just tripped was over its rating at every tick of the last three seconds.
pub spec fn trips_are_deserved(before: [Line], after: [Line], past: [Grid]) -> Bool {
  every id, line in after {
    if line.breaker == :tripped and before.get(id)?.breaker != :tripped {
      was_overloaded_for(3 * ticks_per_second, identity(id, line), past)
    }
  }
}

// Each hot line is still there and just as hot, and if it was open, it still is.
pub spec fn hot_lines_stay(before: [Line], after: [Line]) -> Bool {
  every id, was in before {
    was.heat == 0
      or (any at, line in after {
        identity(at, line) == identity(id, was)
          and line.heat == was.heat
          and (line.breaker != :on or was.breaker == :on)
      })
  }
}

// No relay has counted an overload that its own line didn't have.
pub spec fn counts_are_true(lines: [Line], past: [Grid]) -> Bool {
  every id, line in lines {
    was_overloaded_for(line.overloaded_ticks, identity(id, line), past)
  }
}

pub proof fn ticks_keep_counts_true(grid: Grid, after: [Line], past: [Grid]) {
  require counts_are_true(grid.lines, past) and after.size == grid.lines.size
  require every id, line in grid.lines { obeys_relay(line, grid.flows[id], after[id]) }
  claim counts_are_true(after, past + [grid])
  claim trips_are_deserved(grid.lines, after, past + [grid])
}

pub proof fn orders_keep_counts_true(order: Order, before: [Line], after: [Line], past: [Grid]) {
  require counts_are_true(before, past) and lines_obey(order, before, after)
  claim counts_are_true(after, past)
}
