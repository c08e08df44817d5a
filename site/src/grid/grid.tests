import ./line { Breaker }

const site_count = 6

type SiteNumber = Int where 0 <= it < site_count
data Wire { from: SiteNumber, to: SiteNumber, ease: u8, is_closed: Bool }

fn build(wires: [Wire], offers: [(SiteNumber, u16)], demands: [(SiteNumber, u8)]) -> Grid {
  lines = wires.map(wire => {
    breaker: Breaker = if wire.is_closed { :on } else { :off }
    Line { from: wire.from, to: wire.to, conductance: Int(wire.ease) % 9 + 1, rating: 99, breaker }
  })

  stations = offers.map(((site, available)) => Station { site, available })
  districts = demands.map(((site, demand)) => District { site, demand: u16(demand) * 20 })
  Grid(site_count, lines, stations, districts)
}

// A slow model of the physics, which lets power seep from site to site until it has settled.
fn settled_flows(grid: Grid) -> List<F64> {
  var levels = List.filled(site_count, 0.0), seeping = List<F64>()
  pace = 0.5 / F64(1 + grid.lines.sum(line => Int(line.conductance)))
  for _ in 0..6000 {
    seeping = grid.lines.map(line => {
      if line.is_closed() {
        (levels[line.from] - levels[line.to]) * F64(line.conductance)
      } else {
        0.0
      }
    })

    for station in grid.stations { levels[station.site] += F64(station.output) * pace }
    for district in grid.districts { levels[district.site] -= F64(district.use()) * pace }
    for id, line in grid.lines {
      levels[line.from] -= seeping[id] * pace
      levels[line.to] += seeping[id] * pace
    }
  }

  seeping
}

// Each line's flow is rounded by up to half a megawatt, and one line may have to carry all of
// those.
test "flows match a slow model, to within their rounding" (
  wires: [Wire; 9],
  offers: [(SiteNumber, u16); 3],
  demands: [(SiteNumber, u8); 5],
) {
  grid = build(wires, offers, demands)
  for id, expected in settled_flows(grid) {
    expect (F64(grid.flows[id]) - expected).abs() <= 0.5 * F64(wires.size)
  }
}

test "losing one of three lines trips the others in turn, and the town is left with its own station" {
  lines: List<Line> = [
    Line { from: 0, to: 1, conductance: 1, rating: 60, breaker: :off },
    Line { from: 0, to: 1, conductance: 1, rating: 60 },
    Line { from: 0, to: 1, conductance: 1, rating: 80 },
  ]
  stations = [Station { site: 0, available: 500 }, Station { site: 1, available: 70 }]
  var grid = Grid(2, lines, stations, List.filled(3, District { site: 1, demand: 50 }))
  var stages: List<List<Int>> = [grid.flows]
  for _ in 0..130 {
    grid = grid.with_lines(grid.lines_after_tick())
    if stages.last() != grid.flows { stages.push(grid.flows) }
  }

  expect stages == [[0, 75, 75], [0, 0, 150], [0, 0, 0]]
  expect (grid.island_count(), grid.dark_count()) == (2, 2)
  expect grid.stations.map(station => station.output) == [0, 50]
}
