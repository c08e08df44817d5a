import ../game/drawn_play { drawn_games }
import ../game/game { Game }
import ./line { Breaker }

const site_count = 6

type SiteNumber = Int where 0 <= it < site_count
data Wire { from: SiteNumber, to: SiteNumber, ease: u8, is_closed: Bool }

fn build(wires: [Wire], offers: [(SiteNumber, u16)], demands: [(SiteNumber, u8)]) -> Grid {
  lines = wires.map(wire => {
    breaker: Breaker = if wire.is_closed { :on } else { :off }
    Line { from: wire.from, to: wire.to, conductance: Int(wire.ease) % 9 + 1, rating: 99, breaker }
  })

  stations = offers.map(((site, available)) => Station { site, available })
  districts = demands.map(((site, demand)) => District { site, demand: u16(demand) * 20 })
  Grid(site_count, lines, stations, districts)
}

// A slow model of the physics, which lets power seep from site to site until it has settled.
fn settled_flows(grid: Grid) -> List<F64> {
  var surplus = List.filled(grid.routes.size, 0.0), levels = List.filled(grid.routes.size, 0.0)
  for station in grid.stations { surplus[station.site] += F64(station.output) }
  for district in grid.districts { surplus[district.site] -= F64(district.use()) }

  while surplus.any(amount => amount.abs() > 1e-6) {
    for site in 0..levels.size {
      outlets =
        grid.lines.filter(line => line.is_closed() and (line.from == site) != (line.to == site))
      if outlets.is_empty() { continue }
      rise = replace(edit surplus[site], 0.0) / F64(outlets.sum(line => Int(line.conductance)))
      levels[site] += rise
      for line in outlets {
        surplus[line.from + line.to - site] += rise * F64(line.conductance)
      }
    }
  }

  grid.lines.map(line => if line.is_closed() {
    (levels[line.from] - levels[line.to]) * F64(line.conductance)
  } else {
    0.0
  })
}

// A flow is its share, rounded up or down. So it never runs the wrong way, and it's only over a
// rating if its share is. The slack is for the model's own error.
fn expect_fair_shares(grid: Grid) {
  for id, share in settled_flows(grid) {
    expect (share + 0.001).floor() <= F64(grid.flows[id]) <= (share - 0.001).ceil()
  }
}

test "flows match a slow model, to within their rounding" (
  wires: [Wire; 9],
  offers: [(SiteNumber, u16); 3],
  demands: [(SiteNumber, u8); 5],
) {
  expect_fair_shares(build(wires, offers, demands))
}

test "the fjord's flows match the slow model, through trips, islands and bypasses" (seed: u32) {
  set_time_limit(120s)
  for game in drawn_games(seed, 20) { expect_fair_shares(game.grid) }
}

test "in twenty longer games, no line is ever a megawatt off its share" {
  set_time_limit(120s)
  for seed in 0..20 {
    for game in drawn_games(seed, 30) { expect_fair_shares(game.grid) }
  }
}

test "five equal lines carry 102 MW for ever, since each bears 21" {
  lines = List.filled(5, Line { from: 0, to: 1, conductance: 1, rating: 21 })
  var grid =
    Grid(2, lines, [Station { site: 0, available: 500 }], [District { site: 1, demand: 102 }])
  for _ in 0..200 { grid = grid.with_lines(grid.lines_after_tick()) }
  expect grid.lines == lines and grid.flows.sorted() == [20, 20, 20, 21, 21]
}

test "on the fjord, a line whose share is just within its rating doesn't heat up" {
  (time, off, id) = each((3740, 2, 6), (7020, 14, 4), (8780, 0, 9))
  var game = Game(time: time)
  game.obey(:switch_off(off))
  expect 0.0 < F64(game.grid.lines[id].rating) - settled_flows(game.grid)[id] < 1.0
  _ = game.tick()
  expect game.grid.lines[id].heat == 0
}

test "losing one of three lines trips the others in turn, and the town is left with its own station" {
  lines: List<Line> = [
    Line { from: 0, to: 1, conductance: 1, rating: 60, breaker: :off },
    Line { from: 0, to: 1, conductance: 1, rating: 60 },
    Line { from: 0, to: 1, conductance: 1, rating: 80 },
  ]
  stations = [Station { site: 0, available: 500 }, Station { site: 1, available: 70 }]
  var grid = Grid(2, lines, stations, List.filled(3, District { site: 1, demand: 50 }))
  var stages: List<List<Int>> = [grid.flows]
  for _ in 0..130 {
    grid = grid.with_lines(grid.lines_after_tick())
    if stages.last() != grid.flows { stages.push(grid.flows) }
  }

  expect stages == [[0, 75, 75], [0, 0, 150], [0, 0, 0]]
  expect (grid.island_count(), grid.dark_count()) == (2, 2)
  expect grid.stations.map(station => station.output) == [0, 50]
}
