// A shift's trips, each with what last took its line over 100%.
import ../grid/grid { Grid }
import ../grid/line { Line }
import ./game { Game, News }
import ./orders { Order }
import ./map

const most_listed = 10

// An order names its line by number, so it's kept with the lines as they were when it was given.
// `breakers` has all that tripped or closed by themselves at one tick. `drift` is demand, wind or
// wear.
pub type Cause = order(Order, lines: List<Line>) | breakers(List<News>) | drift

// A line's load going over 100%. One that was open, or not yet strung, was at 0.
pub data Surge { cause: Cause, before: Int, after: Int }

pub data Trip { time: Size, line: Line, is_bypass: Bool, surge: Surge }

// A line's number changes when an earlier bypass is reeled in, so it's known by its ends.
data Wire { from: Size, to: Size, is_bypass: Bool }

fn Wire.new(line: Line, is_bypass: Bool) -> Wire {
  Wire { from: line.from, to: line.to, is_bypass }
}

pub type TripLog {
  pub readonly first: List<Trip> = [],
  pub readonly more: Size = 0,
  loads: Map<Wire, Int> = Map(),
  surges: Map<Wire, Surge> = Map(),
}

pub fn TripLog.new(grid: Grid) -> TripLog {
  var log = TripLog {}
  log.note_loads(grid, :drift)
  log
}

pub fn TripLog.note_order(edit self, order: Order, take before: List<Line>, after: Grid) {
  @note_loads(after, :order(order, before))
}

// `game` is as the tick has left it.
pub fn TripLog.note_tick(edit self, game: Game, news: [News]) {
  for item in news {
    if item.what != :tripped { continue }
    surge = @surges.get(Wire(item.line, item.is_bypass)) else panic("only an overload trips a line")
    if @first.size < most_listed {
      @first.push(Trip { time: game.time, line: item.line, is_bypass: item.is_bypass, surge })
    } else {
      @more += 1
    }
  }

  moved = news.filter(item => item.what is :tripped | :reclosed)
  @note_loads(game.grid, if moved.is_empty() { :drift } else { :breakers(moved) })
}

fn TripLog.note_loads(edit self, grid: Grid, cause: Cause) {
  earlier = replace(edit @loads, Map())
  for id, line in grid.lines {
    wire = Wire(line, map.is_bypass(id))
    (before, after) = (earlier.get(wire) else 0, grid.load_percent(id))
    if before <= 100 < after { @surges[wire] = Surge { cause, before, after } }
    @loads[wire] = after
  }
}
