// What stands between a game and the winning of a shift.
import ../grid/grid { all_holds, lines_hold }
import ./game { Game }
import ./map

// Every job is mended, every permanent line is on, no bypass is strung, no line is overloaded and
// no district is dark.
pub spec fn is_all_done(game: Game) -> Bool {
  game.wear.jobs.is_empty()
    and game.grid.lines.size == map.lines.size
    and (every line in game.grid.lines { line.breaker == :on })
    and all_holds(game.grid)
}

// The lists hold lines' numbers. `open` has the permanent lines that are off or tripped.
pub data Chores {
  worn: List<Size>,
  open: List<Size> = [],
  bypasses: List<Size> = [],
  overloaded: List<Size> = [],
  dark: Int,
}

pub fn Chores.of(game: Game) -> Chores {
  claim result.are_done() == is_all_done(game)

  grid = game.grid
  var chores = Chores { worn: game.wear.jobs.map(job => job.line), dark: grid.dark_count() }
  for id, line in grid.lines {
    invariant chores.bypasses.is_empty() == (id <= map.lines.size)
    invariant chores.open.is_empty()
      == (every at in 0..min(id, map.lines.size) { grid.lines[at].breaker == :on })
    invariant chores.overloaded.is_empty() == lines_hold(grid, id)

    if map.is_bypass(id) {
      chores.bypasses.push(id)
    } else if not line.is_closed() {
      chores.open.push(id)
    }

    if grid.load_percent(id) > 100 { chores.overloaded.push(id) }
  }

  chores
}

pub fn Chores.are_done(self) -> Bool {
  @worn.is_empty()
    and @open.is_empty()
    and @bypasses.is_empty()
    and @overloaded.is_empty()
    and @dark == 0
}
