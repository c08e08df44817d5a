// An engineer who can suggest a move, or play by herself. She can't steer the power any more than
// the player can, so she tries each move in a forecast and takes the one that looks best.
import ../grid/grid { Grid, all_holds }
import ../grid/line { ticks_per_second }
import ./game { Game }
import ./map { Place, Plant }
import ./orders { Limits, Order, Refusal, forecast, objection, outcome }

// On duty she takes her time, so that someone who's watching can follow her.
pub const ticks_per_move = 2 * ticks_per_second

// She acts on any load above the first of these, and only undoes a precaution if all stay below the
// second. The gap keeps her from going back and forth.
const worrying_percent = 93
const comfortable_percent = 86

const lever_step = 10
const dark_district_strain = 2000
const overload_weight = 200

// The move leaves no more districts dark, and doesn't overload a line when all was well.
spec fn does_no_harm(order: Order, grid: Grid, limits: Limits) -> Bool {
  after = outcome(grid, [order], limits)
  after.dark_count() <= grid.dark_count() and (all_holds(after) or not all_holds(grid))
}

pub spec fn is_good_advice(order: Order, grid: Grid, limits: Limits) -> Bool {
  objection(order, grid.lines, limits) is none and does_no_harm(order, grid, limits)
}

pub fn advice(game: Game) -> Order? {
  claim if result is some(order) { is_good_advice(order, game.grid, game.limits) }

  ideas(game).first_where(order => is_advisable(order, game.grid, game.limits))
}

pub fn is_advisable(order: Order, grid: Grid, limits: Limits) -> Bool {
  claim result == is_good_advice(order, grid, limits)

  after = order.carried_out(grid, limits) catch Refusal(_) { return false }
  if grid.is_well() { after.is_well() } else { after.dark_count() <= grid.dark_count() }
}

// The moves that would bring a repair nearer or save something, with the most pressing first.
fn ideas(game: Game) -> List<Order> {
  (grid, job) = (game.grid, game.crew.next_job(game.wear.jobs, game.grid.lines))
  var moves = List<Order>()
  for id, line in grid.lines {
    if line.breaker == :off and job != id { moves.push(:switch_on(id)) }
  }

  // Once a shift's jobs are done, its bypasses have to come in, however much they help.
  if job is none and not game.wear.is_endless and grid.is_well() {
    for id in map.lines.size..grid.lines.size { moves.push(:reel_in(id)) }
  }

  goal = grid_for_repair(grid, job)
  if remedy(grid, goal, game.limits) is some(order) { moves.push(order) }
  if job is some(id) and grid.lines[id].breaker != :off and strain(goal, 100) == 0 {
    moves.push(:switch_off(id))
  }

  if saving(grid, goal, game.limits) is some(order) { moves.push(order) }
  moves
}

// The grid as it will be with the job's line off, once any tripped lines have closed again.
fn grid_for_repair(grid: Grid, job: Size?) -> Grid {
  var lines = copy grid.lines
  for id in 0..lines.size {
    lines[id].breaker = if job == id { :off } else { :on }
  }

  grid.with_lines(lines)
}

fn strain(grid: Grid, percent: Int) -> Int {
  var total = grid.dark_count() * dark_district_strain
  for id in 0..grid.lines.size { total += max(grid.load_percent(id) - percent, 0).pow(2) }
  total
}

// The move that takes away most strain. Cable is scarce, so a bypass has to do clearly better than
// a lever.
fn remedy(now: Grid, goal: Grid, limits: Limits) -> Order? {
  var best: Order? = none, least = worry(now, goal, [], worrying_percent, limits)
  for order in lever_moves(now) + bypass_moves() {
    if least == 0 { break }
    left = worry(now, goal, [order], worrying_percent, limits)
    cost = if order is :string_bypass(_, _, _) { left * 5 / 4 + 10 } else { left }
    if cost < least { (best, least) = (order, cost) }
  }

  best
}

// Getting ready for a repair mustn't overload the grid in the meantime, so both grids count.
fn worry(now: Grid, goal: Grid, moves: [Order], percent: Int, limits: Limits) -> Int {
  meantime = forecast(copy now, moves, limits)
  strain(meantime, 99) * overload_weight
    + strain(meantime, percent)
    + strain(forecast(copy goal, moves, limits), percent)
}

// The smallest changes come first.
fn lever_moves(grid: Grid) -> List<Order> {
  var moves = List<(Int, Order)>()
  for id, plant in Plant.all {
    if plant == :dam { continue }
    for target in 0..=Int(plant.capacity) by lever_step {
      moves.push(((target - grid.stations[id].target).abs(), :set_target(plant, u16(target))))
    }
  }

  moves.sorted_by(move => move.0).map(move => move.1)
}

// The shortest come first.
fn bypass_moves() -> List<Order> {
  var moves = List<(Int, Order)>()
  for site, from in Place.all {
    for to in Place.all[site + 1..] {
      moves.push((map.distance(from, to), :string_bypass(from, to, :on)))
    }
  }

  moves.sorted_by(move => move.0).map(move => move.1)
}

// A bypass or a lever that's no longer doing any good.
fn saving(grid: Grid, goal: Grid, limits: Limits) -> Order? {
  var moves = List<Order>()
  for id in map.lines.size..grid.lines.size {
    if not grid.lines[id].is_hot() { moves.push(:reel_in(id)) }
  }

  for id, plant in Plant.all {
    if grid.stations[id].target != plant.usual_target {
      moves.push(:set_target(plant, plant.usual_target))
    }
  }

  before = worry(grid, goal, [], comfortable_percent, limits)
  moves.first_where(order => worry(grid, goal, [order], comfortable_percent, limits) <= before)
}
