// What the player can ask for. No order says where power should go, since nothing could obey it.
import ../grid/grid { Grid }
import ../grid/line { Line }
import ./map { Place, Plant, place_at }

// All the bypasses share one reel of this many kilometers.
pub const reel_length = 100

pub type Order =
  | switch_off(line: Size)
  | switch_on(line: Size)
  | string_bypass(from: Place, to: Place)
  | reel_in(line: Size)
  | set_target(plant: Plant, megawatts: u16)

pub type Refusal = same_place | already_strung | not_enough_cable | permanent_line | no_such_line

pub fn cable_left(lines: [Line]) -> Int {
  reel_length - bypasses(lines).sum(line => map.distance(place_at(line.from), place_at(line.to)))
}

fn bypasses(lines: [Line]) -> [Line] { lines[map.lines.size..] }

// Each line is either new and cold, or is no nearer to tripping than it was before.
pub spec fn trips_nothing(before: [Line], after: [Line]) -> Bool {
  every line in after {
    (line.breaker == :on and line.heat == 0 and line.overloaded_ticks == 0)
      or (any was in before {
        line == was or (line == Line { ..was, breaker: line.breaker } and line.breaker != :tripped)
      })
  }
}

// The grid as it would be after this order.
pub fn Order.carried_out(self, grid: Grid) -> Grid {
  claim if succeeds { trips_nothing(grid.lines, result.lines) }

  var lines = copy grid.lines
  match self {
    :switch_off(id) | :switch_on(id) | :reel_in(id) if id >= lines.size => fail Refusal.no_such_line
    :switch_off(id) => lines[id].breaker = :off
    :switch_on(id) => lines[id].breaker = :on
    :reel_in(id) if not map.is_bypass(id) => fail Refusal.permanent_line
    :reel_in(id) => _ = lines.remove(id)
    :string_bypass(from, to) => lines.push(new_bypass(from, to, grid.lines))
    :set_target(plant, megawatts) => return grid.with_target(Int(plant), megawatts)
  }

  grid.with_lines(lines)
}

// The grid as it would be after these orders, leaving out any that would be refused.
pub fn forecast(take grid: Grid, orders: [Order]) -> Grid {
  for order in orders {
    grid = order.carried_out(grid) catch Refusal(_) { continue }
  }

  grid
}

// The order that throws a line's switch the other way.
pub fn flip(id: Size, grid: Grid) -> Order {
  if grid.lines[id].breaker == :off { :switch_on(id) } else { :switch_off(id) }
}

fn new_bypass(from: Place, to: Place, lines: [Line]) -> Line {
  if from == to { fail Refusal.same_place }
  if bypasses(lines).any(line => line.joins(from.site(), to.site())) { fail Refusal.already_strung }
  if map.distance(from, to) > cable_left(lines) { fail Refusal.not_enough_cable }
  map.bypass(from, to)
}
