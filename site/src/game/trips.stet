// A shift's trips, each with what last took its line over 100%.
import ../grid/grid { Grid }
import ../grid/line { Line }
import ./game { Game, News }
import ./line_key { LineKey }
import ./map { Plant }
import ./orders { Order }

const most_listed = 10

// `breakers` has all that tripped or closed by themselves at one tick. `drift` is demand, wind or
// wear. The rest are orders.
pub type Cause =
  | switched_off(LineKey)
  | switched_on(LineKey)
  | strung(LineKey)
  | reeled_in(LineKey)
  | lever(Plant, megawatts: u16)
  | breakers(List<News>)
  | drift

// `lines` are as they were when the order was given.
fn Cause.of(order: Order, lines: [Line]) -> Cause {
  match order {
    :switch_off(id) => :switched_off(LineKey.of(id, lines))
    :switch_on(id) => :switched_on(LineKey.of(id, lines))
    :string_bypass(from, to, _) => :strung(LineKey.of_bypass(from, to))
    :reel_in(id) => :reeled_in(LineKey.of(id, lines))
    :set_target(plant, megawatts) => :lever(plant, megawatts)
  }
}

// A line's load going over 100%. One that was open, or not yet strung, was at 0.
pub data Surge { cause: Cause, before: Int, after: Int }

pub data Trip { time: Size, line: LineKey, surge: Surge }

pub type TripLog {
  pub readonly first: List<Trip> = [],
  pub readonly more: Size = 0,
  loads: Map<LineKey, Int> = Map(),
  surges: Map<LineKey, Surge> = Map(),
}

pub fn TripLog.new(grid: Grid) -> TripLog {
  var log = TripLog {}
  log.note_loads(grid, :drift)
  log
}

pub fn TripLog.note_order(edit self, order: Order, before: [Line], after: Grid) {
  @note_loads(after, Cause.of(order, before))
}

// `game` is as the tick has left it.
pub fn TripLog.note_tick(edit self, game: Game, news: [News]) {
  for item in news {
    if item.what != :tripped { continue }
    surge = @surges.get(item.line) else panic("only an overload trips a line")
    if @first.size < most_listed {
      @first.push(Trip { time: game.time, line: item.line, surge })
    } else {
      @more += 1
    }
  }

  moved = news.filter(item => item.what is :tripped | :reclosed)
  @note_loads(game.grid, if moved.is_empty() { :drift } else { :breakers(moved) })
}

fn TripLog.note_loads(edit self, grid: Grid, cause: Cause) {
  earlier = replace(edit @loads, Map())
  for id in 0..grid.lines.size {
    line = LineKey.of(id, grid.lines)
    (before, after) = (earlier.get(line) else 0, grid.load_percent(id))
    if before <= 100 < after { @surges[line] = Surge { cause, before, after } }
    @loads[line] = after
  }
}
