// What the player can ask for. No order says where power should go, since nothing could obey it.
import ../grid/dispatch { Station, same_demands }
import ../grid/grid { Grid }
import ../grid/line { Breaker, Line }
import ./layout { cable_used, has_line }
import ./map { Place, Plant, place_at }

// What a game allows. All the bypasses share one reel, which has `cable` kilometers. If the air is
// kept clear for the helicopter, no bypass may run beside a permanent line.
pub data Limits { cable: Size, keeps_air_clear: Bool, is_over: Bool = false }

pub const free_play = Limits { cable: 100, keeps_air_clear: false }

// An order can leave a line on or off, but only its relay can trip it.
pub type OnOrOff = Breaker where it != :tripped

// Only an undo strings a bypass that's switched off.
pub type Order =
  | switch_off(line: Size)
  | switch_on(line: Size)
  | string_bypass(from: Place, to: Place, breaker: OnOrOff)
  | reel_in(line: Size)
  | set_target(plant: Plant, megawatts: u16)

pub type Refusal =
  | shift_is_over
  | same_place
  | helicopter_needs_air
  | already_strung
  | not_enough_cable
  | permanent_line
  | no_such_line
  | too_hot_to_switch_on(line: Size)
  | too_hot_to_reel_in(line: Size)

pub fn cable_left(lines: [Line], limits: Limits) -> Int {
  claim result == limits.cable - cable_used(lines)

  limits.cable - bypasses(lines).sum(line => map.distance(place_at(line.from), place_at(line.to)))
}

fn bypasses(lines: [Line]) -> [Line] { lines[map.lines.size..] }

// Each line is either new and cold, or is no nearer to tripping than it was before.
pub spec fn trips_nothing(before: [Line], after: [Line]) -> Bool {
  every line in after {
    (line.breaker != :tripped and line.heat == 0 and line.overloaded_ticks == 0)
      or (any was in before {
        line == was or (line == Line { ..was, breaker: line.breaker } and line.breaker != :tripped)
      })
  }
}

// An order does what it says, and nothing else. The rest of a grid follows from these three parts.
pub spec fn is_obeyed(order: Order, before: Grid, after: Grid) -> Bool {
  lines_obey(order, before.lines, after.lines)
    and levers_obey(order, before.stations, after.stations)
    and same_demands(before.districts, after.districts)
}

pub spec fn lines_obey(order: Order, before: [Line], after: [Line]) -> Bool {
  match order {
    :switch_off(id) => is_switched(id, :off, before, after)
    :switch_on(id) => is_switched(id, :on, before, after)
    :string_bypass(from, to, breaker) => is_strung(from, to, breaker, before, after)
    :reel_in(id) => map.lines.size <= id < before.size and after == before[..id] + before[id + 1..]
    :set_target(_, _) => after == before
  }
}

// Only the breaker moves, so flicking a switch neither cools a line nor restarts its relay's count.
spec fn is_switched(chosen: Int, breaker: Breaker, before: [Line], after: [Line]) -> Bool {
  chosen < before.size == after.size
    and (every id, was in before {
      after[id] == (if id == chosen { Line { ..was, breaker } } else { was })
    })
}

spec fn is_strung(from: Place, to: Place, breaker: Breaker, before: [Line], after: [Line]) -> Bool {
  after.size == before.size + 1
    and after[..before.size] == before
    and is_new_bypass(after[before.size], from, to, breaker)
}

// It starts cold, and conducts as an ordinary line of its length does.
spec fn is_new_bypass(line: Line, from: Place, to: Place, breaker: Breaker) -> Bool {
  (length, conductance) = (map.distance(from, to), line.conductance)
  line == Line { from: from.site(), to: to.site(), conductance, rating: 100, breaker }
    and length > 0
    and conductance == 3000 / length
}

spec fn levers_obey(order: Order, before: [Station], after: [Station]) -> Bool {
  after.size == before.size
    and (every id, was in before {
      target = match order {
        :set_target(plant, megawatts) if Int(plant) == id => megawatts
        else => was.target
      }

      after[id] == Station { ..was, target, output: after[id].output }
    })
}

// These are the only reasons to refuse an order.
pub spec fn objection(order: Order, lines: [Line], limits: Limits) -> Refusal? {
  if limits.is_over { return :shift_is_over }
  match order {
    :switch_off(id) | :switch_on(id) | :reel_in(id) if id >= lines.size => :no_such_line
    :reel_in(id) if id < map.lines.size => :permanent_line
    :reel_in(id) if lines[id].heat > 0 => :too_hot_to_reel_in(id)
    :switch_on(id) if lines[id].heat > 0 and lines[id].breaker != :on => :too_hot_to_switch_on(id)
    :string_bypass(from, to, _) => objection_to_bypass(from, to, lines, limits)
    else => none
  }
}

spec fn objection_to_bypass(from: Place, to: Place, lines: [Line], limits: Limits) -> Refusal? {
  if from == to { return :same_place }
  if limits.keeps_air_clear and has_line(from.site(), to.site()) { return :helicopter_needs_air }
  if has_bypass(from.site(), to.site(), lines) { return :already_strung }
  if cable_used(lines) + map.distance(from, to) > limits.cable { :not_enough_cable } else { none }
}

spec fn has_bypass(a: Int, b: Int, lines: [Line]) -> Bool {
  any id in map.lines.size..lines.size { lines[id].joins(a, b) }
}

// The grid as it would be after this order.
pub fn Order.carried_out(self, grid: Grid, limits: Limits) -> Grid {
  claim if objection(self, grid.lines, limits) is some(reason) { fails reason } else { succeeds }
  claim if succeeds { is_obeyed(self, grid, result) }
  claim if succeeds { trips_nothing(grid.lines, result.lines) }

  if limits.is_over { fail Refusal.shift_is_over }
  var lines = copy grid.lines
  match self {
    :switch_off(id) | :switch_on(id) | :reel_in(id) if id >= lines.size => fail Refusal.no_such_line
    :switch_off(id) => lines[id].breaker = :off
    :switch_on(id) if lines[id].is_hot() and not lines[id].is_closed() => {
      fail Refusal.too_hot_to_switch_on(id)
    }
    :switch_on(id) => lines[id].breaker = :on
    :reel_in(id) if not map.is_bypass(id) => fail Refusal.permanent_line
    :reel_in(id) if lines[id].is_hot() => fail Refusal.too_hot_to_reel_in(id)
    :reel_in(id) => _ = lines.remove(id)
    :string_bypass(from, to, breaker) =>
      lines.push(Line { ..new_bypass(from, to, grid.lines, limits), breaker })
    :set_target(plant, megawatts) => return grid.with_target(Int(plant), megawatts)
  }

  grid.with_lines(lines)
}

// What comes of giving these orders in turn. `forecast` and `Game.obey` both agree with this.
pub spec fn outcome(grid: Grid, orders: [Order], limits: Limits) -> Grid {
  last = orders.last() else return grid
  before = outcome(grid, orders[..orders.size - 1], limits)
  if last.carried_out(before, limits) returns after { after } else { before }
}

// The grid as it would be after these orders, leaving out any that would be refused.
pub fn forecast(take grid: Grid, orders: [Order], limits: Limits) -> Grid {
  claim result == outcome(old grid, orders, limits)

  for order in orders {
    grid = order.carried_out(grid, limits) catch Refusal(_) { continue }
  }

  grid
}

// The order that throws a line's switch the other way.
pub fn flip(id: Size, grid: Grid) -> Order {
  if grid.lines[id].breaker == :off { :switch_on(id) } else { :switch_off(id) }
}

fn new_bypass(from: Place, to: Place, lines: [Line], limits: Limits) -> Line {
  if from == to { fail Refusal.same_place }
  if limits.keeps_air_clear and map.lines.any(line => line.joins(from.site(), to.site())) {
    fail Refusal.helicopter_needs_air
  }

  if bypasses(lines).any(line => line.joins(from.site(), to.site())) { fail Refusal.already_strung }
  if map.distance(from, to) > cable_left(lines, limits) { fail Refusal.not_enough_cable }
  map.bypass(from, to)
}
